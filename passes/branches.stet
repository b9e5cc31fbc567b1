// Adds a function's jumps and branches to its circuit, as the forward pass comes to them.

import ./circuit { Circuit, Input, Step, anything }
import ./views { Span, Views }
import ../machine/flow { Flow, Place, Route }
import ../machine/ssa { Block, Function, Inputs, Instruction, Value, input_count }
import ../rules/known { exactly, unknown, unreached }
import ../rules/lessons { left_relation, right_relation }

const no_input = u32.max_value()

// Without a limit, many branches on one long chain of negations would take quadratic time.
const max_negations = 4

// One way out of a block.
type Side {
  guard: Value = anything,
  first_input: u32 = no_input,  // Of those that phis take from it.
}

// The ways into a block that have been added so far. `span` has the views of its only one.
type Entrance { guard: Value? = none, span: Span = Span {}, late_input: u32 = no_input }

// A node whose fact is true of a value, on the side that's being added.
type Lesson { value: Value, node: Value }

pub type Branches {
  code: [Instruction],
  places: [Place],
  sides: List<Side>,            // Each block's "no", and then its "yes".
  next_inputs: List<u32> = [],  // Links the inputs that come from the same side.
  entrances: List<Entrance>,
  outcomes: [Value; 2],  // The lessons that a comparison is false, and that it's true.
  lessons: List<Lesson> = [],
}

inline fn side_of(block: Block, is_yes: Bool) -> Size { 2 * Int(block) + Int(is_yes) }

// Also gives the circuit's phis their inputs.
pub fn Branches.new(function: Function, flow: Flow, edit circuit: Circuit) -> Branches {
  sides = List.filled(2 * flow.places.size, Side {})
  entrances = List.filled(flow.places.size, Entrance {})
  outcomes = [circuit.add_settled(exactly(0)), circuit.add_settled(exactly(1))]
  var branches = Branches { code: function.code, places: flow.places, sides, entrances, outcomes }
  branches.next_inputs = List.filled(input_count(function), no_input)
  unused = Input { value: circuit.add_settled(unreached), late_rank: 0 }
  circuit.inputs = List.filled(input_count(function), unused)
  for (block, phi) in flow.phis {
    rank = flow.places[Int(block)].rank
    for i, input in function.inputs(phi) {
      (at, source) = (phi.first + u32(i), flow.places[Int(input.from)])
      if not source.leads_to(block) { continue }
      edit side = branches.sides[side_of(input.from, source.route.yes == block)]
      branches.next_inputs[at] = replace(edit side.first_input, at)
      circuit.inputs[at] = Input {
        value: input.value,
        late_rank: source.rank * u32(source.rank >= rank),
      }
    }
  }

  branches
}

// Starts a block, and returns the guard of the ways in that come before it.
pub inline fn Branches.enter(self, block: Block, edit views: Views) -> Value {
  entrance = @entrances[Int(block)]
  views.enter(@places[Int(block)], entrance.span)
  entrance.guard else anything  // Nothing comes before the entry.
}

// The inputs of a phi that's the guard of a block, which has a way in that's still to come.
pub fn Branches.await_ways_in(
  edit self,
  block: Block,
  guard: Value,
  edit circuit: Circuit,
) -> Inputs {
  first = u32(circuit.inputs.size)
  @entrances[Int(block)].late_input = first
  for late_rank in [@places[Int(block)].late_rank, 0] {
    circuit.inputs.push(Input { value: guard, late_rank })
  }

  Inputs { first, count: 2 }
}

// Adds the ways out of a block, once its instructions have their facts.
pub simd fn Branches.leave(
  edit self,
  block: Block,
  guard: Value,
  edit circuit: Circuit,
  edit views: Views,
) {
  Place { route, end, .. } = @places[Int(block)]
  condition: Value? = if @code[end] is :branch(tested, yes, no) and yes != no {
    tested
  } else {
    none
  }

  if route.yes is some(target) {
    if condition is some(tested) { @find_lessons(tested, true, edit circuit, views) }
    @add_side(side_of(block, true), target, guard, edit circuit, edit views)
  }

  if route.no is some(target) {
    if condition is some(tested) { @find_lessons(tested, false, edit circuit, views) }
    @add_side(side_of(block, false), target, guard, edit circuit, edit views)
  }
}

inline fn Branches.add_side(
  edit self,
  side: Size,
  target: Block,
  block_guard: Value,
  edit circuit: Circuit,
  edit views: Views,
) {
  // Each view guards the next, so the last is closed if any lesson is false.
  first = views.count()
  var guard = circuit.unless_open(block_guard)
  for lesson in @lessons {
    node = circuit.add(:view(views.node(lesson.value), lesson.node, guard))
    views.add(lesson.value, node)
    guard = circuit.unless_open(node)
  }

  @lessons.clear()
  @sides[side].guard = guard
  @send_inputs(@sides[side], edit circuit, views)
  span = Span { first, end: views.count() }
  views.withdraw(span)

  place = @places[Int(target)]
  edit entrance = @entrances[Int(target)]
  if place.ways_in == 1 and entrance.guard is none { entrance.span = span }
  if guard != anything and entrance.guard is some(other) {
    guard = if other == anything { other } else { circuit.add(:either(guard, other)) }
  }

  entrance.guard = guard
  if entrance.late_input != no_input { circuit.inputs[entrance.late_input].value = guard }
}

inline fn Branches.find_lessons(
  edit self,
  condition: Value,
  is_yes: Bool,
  edit circuit: Circuit,
  views: Views,
) {
  if @code[Int(condition)] is not :binary(:equal | :less | :less_signed, _, _, _) {
    return @learn(condition, :tested(is_yes, views.node(condition)), edit circuit, views)
  }

  @lessons.push(Lesson { value: condition, node: @outcomes[Int(is_yes)] })
  @learn_from_comparison(condition, is_yes, edit circuit, views)
  var test = condition, is_true = is_yes
  for _ in 0..max_negations {
    :binary(:equal, _, negated, zero) = @code[Int(test)] else return
    if @code[Int(zero)] is not :constant(0) { return }
    (test, is_true) = (negated, not is_true)
    @learn_from_comparison(test, is_true, edit circuit, views)
  }
}

inline fn Branches.learn_from_comparison(
  edit self,
  test: Value,
  is_true: Bool,
  edit circuit: Circuit,
  views: Views,
) {
  :binary(operator, width, a, b) = @code[Int(test)] else return
  if left_relation(operator, is_true) is some(relation) and @may_vary(a) {
    @learn(a, :compared(relation, width, views.node(a), views.node(b)), edit circuit, views)
  }

  if right_relation(operator, is_true) is some(relation) and @may_vary(b) {
    @learn(b, :compared(relation, width, views.node(b), views.node(a)), edit circuit, views)
  }
}

// Adds a lesson about a value, and takes it one step back.
inline fn Branches.learn(edit self, value: Value, step: Step, edit circuit: Circuit, views: Views) {
  lesson = @add_lesson(value, step, edit circuit) else return
  match @code[Int(value)] {
    :binary(:bit_and, width, a, b) => {
      if @may_vary(a) {
        @add_lesson(a, :unmasked(width, lesson, views.node(b)), edit circuit)
      }

      if @may_vary(b) {
        @add_lesson(b, :unmasked(width, lesson, views.node(a)), edit circuit)
      }
    }
    :binary(:shift_right, width, a, b) if @may_vary(a) =>
      @add_lesson(a, :unshifted(width, lesson, views.node(b)), edit circuit)
    :extract(field, a) if @may_vary(a) => @add_lesson(a, :unextracted(field, lesson), edit circuit)
    else => {}
  }
}

inline fn Branches.may_vary(self, value: Value) -> Bool { @code[Int(value)] is not :constant(_) }

// A step that teaches nothing now never will, so it's left out.
inline fn Branches.add_lesson(
  edit self,
  value: Value,
  step: Step,
  edit circuit: Circuit,
) -> ignorable Value? {
  if circuit.outcome(step) == unknown { return none }
  node = circuit.add(step)
  @lessons.push(Lesson { value, node })
  node
}

inline fn Branches.send_inputs(self, side: Side, edit circuit: Circuit, views: Views) {
  var input = side.first_input
  for _ in @next_inputs {
    if input == no_input { return }

    // A constant belongs to no block, so the sweep may not have come to it.
    source = circuit.inputs[input].value
    if @code[Int(source)] is :constant(word) { circuit.facts[Int(source)] = exactly(word) }
    var value = views.node(source)
    if side.guard != anything { value = circuit.add(:view(value, anything, side.guard)) }
    circuit.inputs[input].value = value
    input = @next_inputs[input]
  }
}

// The sides that a block may take, once the circuit has settled.
pub inline fn Branches.route(self, block: Block, circuit: Circuit) -> Route {
  var route = @places[Int(block)].route
  if circuit.fact(@sides[side_of(block, true)].guard).is_unreached() { route.yes = none }
  if circuit.fact(@sides[side_of(block, false)].guard).is_unreached() { route.no = none }
  route
}
