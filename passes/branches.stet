// Adds a function's jumps and branches to its circuit, as the forward pass comes to them.

import ./circuit { Circuit, Input, anything }
import ../machine/flow { Flow, Place, Route }
import ../machine/ssa { Block, Function, Inputs, Instruction, Value }

const no_input = u32.max_value()

// One way out of a block.
type Side {
  guard: Value = anything,
  first_input: u32 = no_input,  // Of those that phis and labels take from it.
}

pub type Branches {
  code: [Instruction],
  places: [Place],
  sides: List<Side>,            // Each block's "no", and then its "yes".
  next_inputs: List<u32> = [],  // Links the inputs that come from the same side.
}

inline fn side_of(block: Block, is_yes: Bool) -> Size { 2 * Int(block) + Int(is_yes) }

// Also gives the circuit's labels and phis their inputs.
pub fn Branches.new(function: Function, flow: Flow, edit circuit: Circuit) -> Branches {
  sides = List.filled(2 * flow.places.size, Side {})
  var branches = Branches { code: function.code, places: flow.places, sides }
  branches.connect_labels(flow, edit circuit)
  for block in flow.order {
    flow.places[Int(block)].each_phi(function.code, (at, phi) => {
      first = circuit.inputs.size
      for input in function.inputs(phi) {
        if not flow.places[Int(input.from)].leads_to(block) { continue }
        branches.next_inputs.push(no_input)
        circuit.inputs.push(branches.connect(circuit.inputs.size, input.from, block, input.value))
      }

      circuit.code[at] = :phi(Inputs { first: u32(first), count: u32(circuit.inputs.size - first) })
    })
  }

  branches
}

fn Branches.connect_labels(edit self, flow: Flow, edit circuit: Circuit) {
  var ends = List.filled(@places.size, u32(0)), total = u32(0)
  flow.each_way_in((_, to) => ends[Int(to)] += 1)
  for block in flow.order[1..] {
    circuit.code[@places[Int(block)].label] = :phi(Inputs { first: total, count: ends[Int(block)] })
    total += ends[Int(block)]
    ends[Int(block)] = total
  }

  circuit.inputs.grow_to(total, Input { value: anything, late_rank: 0 })
  @next_inputs.grow_to(total, no_input)
  flow.each_way_in((from, to) => {
    ends[Int(to)] -= 1
    circuit.inputs[ends[Int(to)]] = @connect(ends[Int(to)], from, to, anything)
  })
}

inline fn Branches.connect(edit self, input: Size, from: Block, to: Block, value: Value) -> Input {
  source = @places[Int(from)]
  edit side = @sides[side_of(from, source.route.yes == to)]
  @next_inputs[input] = replace(edit side.first_input, u32(input))
  Input { value, late_rank: if source.rank >= @places[Int(to)].rank { source.rank } else { 0 } }
}

// Adds the ways out of a block, once its instructions have their facts.
pub simd fn Branches.leave(edit self, block: Block, edit circuit: Circuit) {
  place = @places[Int(block)]
  for is_yes in [true, false] {
    if (if is_yes { place.route.yes } else { place.route.no }) is none { continue }
    var guard = Value(place.label)
    if @code[place.end] is :branch(condition, yes, no) and yes != no {
      lesson = circuit.add(:tested(is_yes, condition))
      guard = circuit.add(:view(condition, lesson, guard))
    }

    @sides[side_of(block, is_yes)].guard = guard
    @send_inputs(@sides[side_of(block, is_yes)], edit circuit)
  }
}

inline fn Branches.send_inputs(self, side: Side, edit circuit: Circuit) {
  var input = side.first_input
  for _ in @next_inputs {
    if input == no_input { return }
    var value = circuit.inputs[input].value

    // A guard that's open stays open.
    if circuit.fact(side.guard).is_unreached() {
      value = circuit.add(:view(value, anything, side.guard))
    }

    circuit.inputs[input].value = value
    input = @next_inputs[input]
  }
}

// The sides that a block may take, once the circuit has settled.
pub inline fn Branches.route(self, block: Block, circuit: Circuit) -> Route {
  var route = @places[Int(block)].route
  if circuit.fact(@sides[side_of(block, true)].guard).is_unreached() { route.yes = none }
  if circuit.fact(@sides[side_of(block, false)].guard).is_unreached() { route.no = none }
  route
}
