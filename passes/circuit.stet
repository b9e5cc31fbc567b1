// What the forward pass works on: a node for each instruction of a function, and after those, a
// node for each step that a branch adds. Each node has a fact, which follows from other nodes'.
//
// A guard is a node whose fact is `unreached` for as long as control can't get to some place.

part proofs/evaluation

import ./runs { Run, operands_fit, word_of }
import ../machine/operations { Field, Operator }
import ../machine/ssa { Inputs, Instruction, Value }
import ../machine/word { Width }
import ../rules/known { Known, unknown, unreached }
import ../rules/lessons {
  Relation, before_extraction, before_mask, before_shift, condition_lesson, relation_lesson,
}
import ../rules/proved { Operands, known_bits_are_right, known_bits_of_a_select_are_right }
import ../rules/results { extraction_is_monotone, known_choice, known_result, results_are_monotone }

// Has a bit for each open phi that a node depends on. Phis share the bits if there are many.
pub type Tag = u8

// The entry's label. Nothing is known of it, and as a guard it's always open.
pub const anything = Value(0)

pub type Step =
  | computed(Instruction)  // Its operands are nodes.
  | merged(Inputs)
  | tested(Bool, Value)  // What the "yes" or the "no" side teaches of its condition.
  | compared(Relation, Width, Value, Value)  // What that teaches of the first of the two.

  // What a lesson about a result teaches of an operand. The last node is the other operand.
  | unmasked(Width, Value, Value)
  | unshifted(Width, Value, Value)
  | unextracted(Field, Value)

  // A value, a lesson about it and a guard. It's a guard too, which a false lesson closes.
  | view(Value, Value, Value)
  | either(Value, Value)  // A guard that's open if one of two is.

// `late_rank` is that of the block that it comes from, or 0 if that's before the phi's.
pub data Input { value: Value, late_rank: u32 }

// A node that has a tag, and how to work out its fact again.
pub data Unsettled { node: Value, step: Step }

pub data Circuit {
  facts: List<Known>,
  tags: List<Tag>,
  inputs: List<Input> = [],
  unsettled: List<Unsettled> = [],  // Each comes after its operands, except for a phi.
  turns: List<u32>,                 // Where each node that has a tag is in that list.
}

pub fn Circuit.new(value_count: Size, capacity: Size) -> Circuit {
  var circuit = Circuit {
    facts: List.filled(capacity, unknown),
    tags: List.filled(capacity, Tag(0)),
    turns: List.filled(capacity, u32(0)),
  }

  circuit.facts.truncate(value_count)
  circuit.tags.truncate(value_count)
  circuit.unsettled.reserve(usual_unsettled_count)
  circuit
}

const usual_unsettled_count = 64

pub inline fn Circuit.fact(self, node: Value) -> Known { @facts[Int(node)] }

pub inline fn Circuit.tag(self, node: Value) -> Tag { @tags[Int(node)] }

// A guard that's open stays open, so nothing has to depend on it.
pub inline fn Circuit.unless_open(self, guard: Value) -> Value {
  if @fact(guard).is_unreached() { guard } else { anything }
}

pub inline fn Circuit.inputs_of(self, phi: Inputs) -> [Input] {
  @inputs[phi.first..Int(phi.first) + phi.count]
}

// The step of a node that has a tag.
pub inline fn Circuit.step(self, node: Value) -> Step { @unsettled[@turns[Int(node)]].step }

pub inline fn Circuit.add_settled(edit self, known: Known) -> Value {
  @facts.push(known)
  @tags.push(0)
  Value(@facts.size - 1)
}

pub inline fn Circuit.add(edit self, step: Step) -> Value {
  node = @add_settled(@outcome(step))
  var tag = Tag(0)
  @each_operand(step, operand => tag |= @tag(operand))
  if tag != 0 { @unsettle(node, step, tag) }
  node
}

pub inline fn Circuit.unsettle(edit self, node: Value, step: Step, tag: Tag) {
  if Int(node) >= @turns.size { @turns.grow_to(Int(node) + 1, 0) }
  (@tags[Int(node)], @turns[Int(node)]) = (tag, u32(@unsettled.size))
  @unsettled.push(Unsettled { node, step })
}

// Gives a node its final fact, ahead of the others.
pub inline fn Circuit.settle(edit self, node: Value, known: Known) {
  (@facts[Int(node)], @tags[Int(node)]) = (known, 0)
}

pub inline fn Circuit.each_operand(self, step: Step, visit: fn(Value)) {
  match step {
    :computed(instruction) => match instruction {
      :move(a) | :extract(_, a) => visit(a)
      :binary(_, _, a, b) => for operand in [a, b] { visit(operand) }
      :select(condition, a, b) => for operand in [condition, a, b] { visit(operand) }
      else => {}
    }
    :merged(phi) => for input in @inputs_of(phi) { visit(input.value) }
    :tested(_, a) | :unextracted(_, a) => visit(a)
    :compared(_, _, a, b)
      | :unmasked(_, a, b)
      | :unshifted(_, a, b)
      | :either(a, b) => for operand in [a, b] { visit(operand) }
    :view(a, lesson, guard) => for operand in [a, lesson, guard] { visit(operand) }
  }
}

// What a step makes of its operands' facts.
pub inline fn Circuit.outcome(self, step: Step) -> Known {
  match step {
    :computed(instruction) => evaluate(instruction, @facts)
    :merged(phi) => {
      var known = unreached
      for input in @inputs_of(phi) { known = known.merge(@fact(input.value)) }
      known
    }
    :tested(is_yes, a) => @if_reached(a, a, condition_lesson(is_yes, @fact(a)))
    :compared(relation, width, a, b) =>
      @if_reached(a, b, relation_lesson(relation, width, @fact(a), @fact(b)))
    :unmasked(width, a, b) => @if_reached(a, b, before_mask(width, @fact(a), @fact(b)))
    :unshifted(width, a, b) => @if_reached(a, b, before_shift(width, @fact(a), @fact(b)))
    :unextracted(field, a) => @if_reached(a, a, before_extraction(field, @fact(a)))
    :view(a, lesson, guard) => @if_reached(guard, guard, @fact(a).refine(@fact(lesson)))
    :either(a, b) => @fact(a).merge(@fact(b))
  }
}

inline fn Circuit.if_reached(self, a: Value, b: Value, known: Known) -> Known {
  if @fact(a).is_unreached() or @fact(b).is_unreached() { unreached } else { known }
}

pub inline fn evaluate(instruction: Instruction, facts: [Known]) -> Known {
  match instruction {
    :binary(operator, width, a, b) => binary_fact(operator, width, facts[Int(a)], facts[Int(b)])
    :extract(field, a) => field_fact(field, facts[Int(a)])
    :move(a) => facts[Int(a)]
    :select(condition, a, b) => known_choice(facts[Int(condition)], facts[Int(a)], facts[Int(b)])
    else => panic("no other instruction but a phi depends on its operands' facts")
  }
}

inline fn binary_fact(operator: Operator, width: Width, a: Known, b: Known) -> Known {
  if a.is_unreached() or b.is_unreached() { return unreached }
  known_result(operator, width, a, b)
}

inline fn field_fact(field: Field, a: Known) -> Known {
  if a.is_unreached() { unreached } else { a.extract(field) }
}
