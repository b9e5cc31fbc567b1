// What the forward pass works on: a node for each instruction of a function, and after those, a
// node for each step that a branch adds. Each node has a fact, which follows from other nodes'.
//
// A guard is a node whose fact is `unreached` for as long as control can't get to some place.

part proofs/evaluation

import ./runs { Run, operands_fit, word_of }
import ../machine/operations { Field, Operator }
import ../machine/ssa { Inputs, Instruction, Value }
import ../machine/word { Width }
import ../rules/known { Known, exactly, unknown, unreached }
import ../rules/lessons {
  Relation, before_extraction, before_mask, before_shift, condition_lesson, relation_lesson,
}
import ../rules/proved { Operands, known_bits_are_right, known_bits_of_a_select_are_right }
import ../rules/results { extraction_is_monotone, known_choice, known_result, results_are_monotone }

// Has a bit for each open phi that a node depends on. Phis share the bits if there are many.
pub type Tag = u8

// The entry's label. Nothing is known of it, and as a guard it's always open.
pub const anything = Value(0)

pub type Step =
  | fixed(u8)
  | tested(Bool, Value)  // What the "yes" or the "no" side teaches of its condition.
  | compared(Relation, Width, Value, Value)  // What that teaches of the first of the two.

  // What a lesson about a result teaches of an operand. The last node is the other operand.
  | unmasked(Width, Value, Value)
  | unshifted(Width, Value, Value)
  | unextracted(Field, Value)

  // A value, a lesson about it and a guard. It's a guard too, which a false lesson closes.
  | view(Value, Value, Value)
  | either(Value, Value)  // A guard that's open if one of two is.

// `late_rank` is that of the block that it comes from, or 0 if that's before the phi's.
pub data Input { value: Value, late_rank: u32 }

pub data Circuit {
  code: List<Instruction>,
  inputs: List<Input> = [],
  steps: List<Step> = [],
  facts: List<Known>,
  tags: List<Tag>,
  unsettled: List<u32> = [],  // The nodes that have a tag, each after its operands.
}

pub simd fn Circuit.new(code: [Instruction], step_count: Size) -> Circuit {
  var circuit = Circuit { code, facts: [], tags: [] }
  circuit.steps.reserve(step_count)
  circuit.facts.reserve(code.size + step_count)
  circuit.tags.reserve(code.size + step_count)
  circuit.facts.grow_to(code.size, unknown)
  circuit.tags.grow_to(code.size, 0)
  circuit
}

// A constant belongs to no block, so it may be used before the sweep has come to it.
pub inline fn Circuit.set_if_constant(edit self, at: Int) {
  if @code[at] is :constant(word) { @facts[at] = exactly(word) }
}

pub inline fn Circuit.fact(self, node: Value) -> Known { @facts[Int(node)] }

pub inline fn Circuit.tag(self, node: Value) -> Tag { @tags[Int(node)] }

// A guard that's open stays open, so nothing has to depend on it.
pub inline fn Circuit.unless_open(self, guard: Value) -> Value {
  if @fact(guard).is_unreached() { guard } else { anything }
}

pub inline fn Circuit.inputs_of(self, phi: Inputs) -> [Input] {
  @inputs[phi.first..Int(phi.first) + phi.count]
}

pub inline fn Circuit.phi_at(self, at: Size) -> Inputs? {
  if @code.get(at) is some(:phi(phi)) { phi } else { none }
}

pub inline fn Circuit.add(edit self, step: Step) -> Value {
  at = u32(@facts.size)
  var tag = Tag(0)
  step.each_operand(operand => tag |= @tag(operand))
  if tag != 0 { @unsettled.push(at) }
  @facts.push(step.fact(@facts))
  @tags.push(tag)
  @steps.push(step)
  Value(at)
}

pub inline fn Circuit.each_operand(self, at: Size, visit: fn(Value)) {
  if at >= @code.size { return @steps[at - @code.size].each_operand(visit) }
  match @code[at] {
    :move(a) | :extract(_, a) => visit(a)
    :binary(_, _, a, b) => for operand in [a, b] { visit(operand) }
    :select(condition, a, b) => for operand in [condition, a, b] { visit(operand) }
    :phi(phi) => for input in @inputs_of(phi) { visit(input.value) }
    else => {}  // No other instruction depends on its operands' facts.
  }
}

// A node's fact, worked out again from its operands'.
pub inline fn Circuit.latest_fact(self, at: Size) -> Known {
  if at >= @code.size { return @steps[at - @code.size].fact(@facts) }
  :phi(phi) = @code[at] else return evaluate(@code[at], @facts)
  var known = @facts[at]
  for input in @inputs_of(phi) { known = known.merge(@fact(input.value)) }
  known
}

inline fn Step.each_operand(self, visit: fn(Value)) {
  match self {
    :fixed(_) => {}
    :tested(_, a) | :unextracted(_, a) => visit(a)
    :compared(_, _, a, b)
      | :unmasked(_, a, b)
      | :unshifted(_, a, b)
      | :either(a, b) => for operand in [a, b] { visit(operand) }
    :view(a, lesson, guard) => for operand in [a, lesson, guard] { visit(operand) }
  }
}

pub inline fn Step.fact(self, facts: [Known]) -> Known {
  var is_unreached = false
  @each_operand(operand => is_unreached |= facts[Int(operand)].is_unreached())
  if is_unreached and self is not :either(_, _) { return unreached }
  match self {
    :fixed(number) => exactly(number)
    :tested(is_yes, a) => condition_lesson(is_yes, facts[Int(a)])
    :compared(relation, width, a, b) =>
      relation_lesson(relation, width, facts[Int(a)], facts[Int(b)])
    :unmasked(width, lesson, mask) => before_mask(width, facts[Int(lesson)], facts[Int(mask)])
    :unshifted(width, lesson, amount) => before_shift(width, facts[Int(lesson)], facts[Int(amount)])
    :unextracted(field, lesson) => before_extraction(field, facts[Int(lesson)])
    :view(a, lesson, _) => facts[Int(a)].refine(facts[Int(lesson)])
    :either(a, b) => facts[Int(a)].merge(facts[Int(b)])
  }
}

inline fn evaluate(instruction: Instruction, facts: [Known]) -> Known {
  match instruction {
    :binary(operator, width, a, b) => binary_fact(operator, width, facts[Int(a)], facts[Int(b)])
    :extract(field, a) => field_fact(field, facts[Int(a)])
    :move(a) => facts[Int(a)]
    :select(condition, a, b) => known_choice(facts[Int(condition)], facts[Int(a)], facts[Int(b)])
    else => panic("no other instruction but a phi depends on its operands' facts")
  }
}

pub inline fn binary_fact(operator: Operator, width: Width, a: Known, b: Known) -> Known {
  if a.is_unreached() or b.is_unreached() { return unreached }
  known_result(operator, width, a, b)
}

pub inline fn field_fact(field: Field, a: Known) -> Known {
  if a.is_unreached() { unreached } else { a.extract(field) }
}
