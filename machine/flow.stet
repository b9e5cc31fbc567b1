// Works out which blocks can only be reached through which, and an order to visit them in.

import graph { Graph }

import ./ssa { Block, Function, Inputs, Instruction, entry }

// The blocks that a block may go on to. A jump only has a `yes`, and so does a branch that names
// one block twice.
pub data Route { yes: Block? = none, no: Block? = none }

pub fn Route.of(end: Instruction) -> Route {
  match end {
    :branch(_, yes, no) if yes != no => Route { yes, no }
    :jump(target) | :branch(_, target, _) => Route { yes: target }
    else => Route {}
  }
}

pub fn Route.is_fork(self) -> Bool { @yes is not none and @no is not none }

pub inline fn Route.each_target(self, visit: fn(Block)) {
  if @yes is some(target) { visit(target) }
  if @no is some(target) { visit(target) }
}

// `order` has the blocks that a path leads to. Each is followed at once by those that it dominates,
// and comes after those that lead to it, except around a loop.
pub data Flow { places: List<Place>, order: List<Block> }

pub data Place {
  label: u32 = 0,  // The positions of the block's first and last instructions.
  end: u32 = 0,
  route: Route = Route {},
  is_reached: Bool = false,
  rank: u32 = 0,       // Its position in `order`.
  last_rank: u32 = 0,  // That of the last block that it dominates.
}

pub fn Place.dominates(self, other: Place) -> Bool { @rank <= other.rank <= @last_rank }

pub fn Place.leads_to(self, block: Block) -> Bool {
  @is_reached and (@route.yes == block or @route.no == block)
}

pub inline fn Place.each_phi(self, code: [Instruction], visit: fn(Size, Inputs)) {
  for at in Int(@label) + 1..@end {
    if code[at] is :phi(phi) { visit(at, phi) } else if not code[at].is_preset() { return }
  }
}

pub fn Flow.of(function: Function) -> Flow {
  var places = List.filled(function.block_count, Place {}), block = entry, label = u32(0)
  for at, instruction in function.code {
    if instruction is :label(next) {
      (block, label) = (next, u32(at))
    } else if instruction.ends_block() {
      places[Int(block)] = Place { label, end: u32(at), route: Route.of(instruction) }
    }
  }

  ranked(places)
}

// The flow that's left if each block only takes the sides that `route_of` keeps.
pub inline fn Flow.along(self, route_of: fn(Block) -> Route) -> Flow {
  if @order.all(block => route_of(block) == @places[Int(block)].route) { return self }
  ranked(List.filled_by(@places.size, block => Place {
    label: @places[block].label,
    end: @places[block].end,
    route: route_of(Block(block)),
  }))
}

// Visits each jump and side by which a block can be reached for the first time.
pub inline fn Flow.each_way_in(self, visit: fn(Block, Block)) {
  for from in @order {
    place = @places[Int(from)]
    place.route.each_target(to => if not @places[Int(to)].dominates(place) { visit(from, to) })
  }
}

// Whether a block that's still reached has fewer ways in than it had.
pub fn Flow.has_lost_a_way_in(self, before: Flow) -> Bool {
  var has_lost = false
  before.each_way_in((from, to) => {
    has_lost |= @places[Int(to)].is_reached and not @places[Int(from)].leads_to(to)
  })

  has_lost
}

fn ranked(take places: List<Place>) -> Flow {
  // The search takes the lower block first, so that the order stays close to the code's.
  successors = Graph
    .of(places, (edit edges, place) => place.route.each_target(target => edges.add(Int(target))))
    .with_sorted_edges((a, b) => places[a].label > places[b].label)
  (finished, dominators) = (successors.postorder([Int(entry)]), successors.dominators(Int(entry)))

  var sizes = List.filled(places.size, u32(1))
  for block in finished {
    if dominators.immediate_dominator(block) is some(above) { sizes[above] += sizes[block] }
  }

  var order = List.filled(finished.size, entry)
  for block in reverse finished {
    var rank = u32(0)
    if dominators.immediate_dominator(block) is some(above) {
      rank = places[above].last_rank + 1
      places[above].last_rank += sizes[block]
    }

    (places[block].rank, places[block].last_rank, order[rank]) = (rank, rank, Block(block))
    places[block].is_reached = true
  }

  Flow { places, order }
}
