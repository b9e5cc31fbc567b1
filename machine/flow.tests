import random

import ../testing/generate { random_function }
import ../testing/layouts { random_layout }

fn expect_true_flow(function: Function) {
  flow = Flow.of(function)
  successors = Graph.of(flow.places, (edit edges, place) => {
    Route.of(function.code[place.end]).each_target(target => edges.add(Int(target)))
  })

  for block, is_reached in successors.reached([0]) {
    expect flow.order.count(each => Int(each) == block) == Int(is_reached)
  }

  for rank, block in flow.order {
    place = flow.places[Int(block)]
    expect place.rank == rank and function.code[place.label] == :label(block)

    // A block dominates those that no path leads to without it.
    without = successors.reached_along([0], (_, target) => target != Int(block))
    for other in flow.order {
      expect place.dominates(flow.places[Int(other)]) == (rank == 0 or not without[Int(other)])
    }

    expect place.ways_in
      == flow.places.count(other => other.leads_to(block) and not place.dominates(other))

    // Only a loop goes back.
    for target in successors.successors(Int(block)) {
      expect flow.places[target].rank > rank or successors.reached([Int(target)])[Int(block)]
    }
  }
}

test "each block is ranked before those that can only be reached through it" (seed: u32) {
  var rng = random.new(seed)
  expect_true_flow(random_function(edit rng, rng.between(1, 16), 1))
  for _ in 0..10 { expect_true_flow(random_layout(edit rng)) }
}
