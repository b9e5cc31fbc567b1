// Works out which blocks can only be reached through which, and an order to visit them in.

import graph { Graph }

import ./ssa { Block, Function, Inputs, Instruction, entry }

// The blocks that a block may go on to. A jump only has a `yes`, and so does a branch that names
// one block twice.
pub data Route { yes: Block? = none, no: Block? = none }

pub fn Route.of(end: Instruction) -> Route {
  match end {
    :branch(_, yes, no) if yes != no => Route { yes, no }
    :jump(target) | :branch(_, target, _) => Route { yes: target }
    else => Route {}
  }
}

pub fn Route.is_fork(self) -> Bool { @yes is not none and @no is not none }

pub inline fn Route.each_target(self, visit: fn(Block)) {
  if @yes is some(target) { visit(target) }
  if @no is some(target) { visit(target) }
}

// `order` has the blocks that a path leads to. Each is followed at once by those that it dominates,
// and comes after those that lead to it, except around a loop.
pub data Flow { places: List<Place>, order: List<Block>, phis: List<(Block, Inputs)> }

pub data Place {
  label: u32 = 0,  // The positions of the block's first and last instructions.
  end: u32 = 0,
  has_branch: Bool = false,
  route: Route = Route {},
  is_reached: Bool = false,
  rank: u32 = 0,       // Its position in `order`.
  last_rank: u32 = 0,  // That of the last block that it dominates.
  ways_in: u32 = 0,    // How many jumps and sides can reach it for the first time.
  late_rank: u32 = 0,  // Where the last of those comes from, or 0 if none is ranked after it.
}

pub fn Place.dominates(self, other: Place) -> Bool { @rank <= other.rank <= @last_rank }

pub fn Place.leads_to(self, block: Block) -> Bool {
  @is_reached and (@route.yes == block or @route.no == block)
}

pub inline fn Place.each_phi(self, code: [Instruction], visit: fn(Size, Inputs)) {
  for at in Int(@label) + 1..@end {
    if code[at] is :phi(phi) { visit(at, phi) } else if not code[at].is_preset() { return }
  }
}

pub fn Flow.of(function: Function) -> Flow {
  var flow = Flow { places: List.filled(function.block_count, Place {}), order: [], phis: [] }
  flow.order.reserve(function.block_count)
  flow.phis.reserve(function.block_count)
  code = function.code[..]
  var at = 0
  while at < code.size {
    if code[at] is :label(block) {
      label = u32(at)
      at += 1
      while code[at] is :phi(_) | :parameter | :constant(_) {
        if code[at] is :phi(phi) { flow.phis.push((block, phi)) }
        at += 1
      }

      at += (code[at..].find_where(next => next is :label(_)) else (code.size - at)) - 1
      while code[at].is_preset() { at -= 1 }
      flow.places[Int(block)] = Place {
        label,
        end: u32(at),
        has_branch: code[at] is :branch(_, _, _),
        route: Route.of(code[at]),
      }

      flow.order.push(block)
    }

    at += 1
  }

  if flow.rank_as_laid_out() { flow } else { flow.rerouted(block => flow.places[Int(block)].route) }
}

// The ranks of the first and last of the blocks above that lead to a block.
type Sources { first: u32 = u32.max_value(), last: u32 = 0 }

// Ranks the blocks in the order that they have, if that's sure to be right, as it usually is.
fn Flow.rank_as_laid_out(edit self) -> Bool {
  var sources = List.filled(@places.size, Sources {}), dominators = List<u32>()
  dominators.reserve(@order.size)
  for rank, block in @order {
    Sources { first, last } = sources[Int(block)]
    if rank > 0 and first >= rank { return false }

    // What's left on the stack dominates every source. If a later source is under the last block
    // that's popped, no other block does.
    var popped = u32(0)
    while dominators.last() is some(top) and top > first {
      (popped, @places[Int(@order[top])].last_rank) = (top, u32(rank - 1))
      dominators.pop()
    }

    if dominators.last() != first and last < popped { return false }
    dominators.push(u32(rank))
    edit place = @places[Int(block)]
    (place.is_reached, place.rank, place.last_rank) = (true, u32(rank), u32(@order.size - 1))

    var is_usual = true
    route = place.route
    route.each_target(to => {
      edit target = @places[Int(to)]
      if target.is_reached {
        is_usual &= target.last_rank >= rank  // A loop has to go back to a dominator.
      } else {
        sources[Int(to)] = Sources {
          first: min(sources[Int(to)].first, u32(rank)),
          last: u32(rank),
        }

        target.ways_in += 1
      }
    })

    if not is_usual { return false }
  }

  true
}

// The flow that's left if each block only takes the sides that `route_of` keeps.
pub inline fn Flow.along(self, route_of: fn(Block) -> Route) -> Flow {
  if @order.all(block => route_of(block) == @places[Int(block)].route) { return self }
  @rerouted(route_of)
}

inline fn Flow.rerouted(self, route_of: fn(Block) -> Route) -> Flow {
  ranked(
    List.filled_by(@places.size, block => Place {
      label: @places[block].label,
      end: @places[block].end,
      has_branch: @places[block].has_branch,
      route: route_of(Block(block)),
    }),
    @phis,
  )
}

// Visits each jump and side by which a block can be reached for the first time.
pub inline fn Flow.each_way_in(self, visit: fn(Block, Block)) {
  for from in @order {
    place = @places[Int(from)]
    place.route.each_target(to => if not @places[Int(to)].dominates(place) { visit(from, to) })
  }
}

// Whether a block that's still reached has fewer ways in than it had.
pub fn Flow.has_lost_a_way_in(self, before: Flow) -> Bool {
  var has_lost = false
  before.each_way_in((from, to) => {
    has_lost |= @places[Int(to)].is_reached and not @places[Int(from)].leads_to(to)
  })

  has_lost
}

fn ranked(take places: List<Place>, take phis: List<(Block, Inputs)>) -> Flow {
  // The search takes the lower block first, so that the order stays close to the code's.
  successors = Graph
    .of(places, (edit edges, place) => place.route.each_target(target => edges.add(Int(target))))
    .with_sorted_edges((a, b) => places[a].label > places[b].label)

  // allow(slow-guard): it only looks at the entry.
  (finished, dominators) = (successors.postorder([Int(entry)]), successors.dominators(Int(entry)))

  var sizes = List.filled(places.size, u32(1))
  for block in finished {
    if dominators.immediate_dominator(block) is some(above) { sizes[above] += sizes[block] }
  }

  var order = List.filled(finished.size, entry)
  for block in reverse finished {
    var rank = u32(0)
    if dominators.immediate_dominator(block) is some(above) {
      rank = places[above].last_rank + 1
      places[above].last_rank += sizes[block]
    }

    (places[block].rank, places[block].last_rank, order[rank]) = (rank, rank, Block(block))
    places[block].is_reached = true
  }

  flow = Flow { places, order, phis }
  var counted = copy flow.places
  flow.each_way_in((from, to) => {
    edit target = counted[Int(to)]
    target.ways_in += 1
    if flow.places[Int(from)].rank > target.rank { target.late_rank = flow.places[Int(from)].rank }
  })

  Flow { ..flow, places: counted }
}
