// Makes random loops whose values feed themselves, and stay partly known. A random function's loops
// seldom do, since most of its values come from parameters.

import random { Rng }

import ./generate { pick, random_field, random_word }
import ../machine/builder { Builder }
import ../machine/operations { Operator }
import ../machine/ssa { Block, Function, Incoming, Value, entry }
import ../machine/word { Width }

const carried_count = 3
const shifts = [Operator.shift_left, :shift_right, :shift_right_signed]

type Writer {
  builder: Builder,
  block: Block,
  x: Value,
  carried: [Value; carried_count],
  has_limits: Bool,
}

// Returns a function with one loop, and up to `depth` more levels of them inside it. With
// `has_limits`, each loop tests one of the values that it carries.
pub fn random_loops(edit rng: Rng, depth: Size, has_limits: Bool = false) -> Function {
  var builder = Builder.new()
  x = builder.add(:parameter)
  var writer = Writer { builder, block: entry, x, carried: [x; carried_count], has_limits }
  for i in 0..carried_count { writer.carried[i] = writer.fresh(edit rng) }
  writer.add_loop(edit rng, depth)
  writer.builder.add(:store(:w64, writer.carried[1], writer.carried[2]))
  writer.builder.add(:ret(writer.carried[0]))
  (take writer.builder).finish()
}

fn Writer.add_loop(edit self, edit rng: Rng, depth: Size) {
  (before, top, first) = (@block, @builder.new_block(), @carried)
  @builder.add(:jump(top))
  @builder.add(:label(top))
  @block = top
  for i in 0..carried_count { @carried[i] = @builder.add_phi() }
  phis = @carried
  for _ in 0..rng.between(1, 8) {
    // allow(may-not-terminate): depth counts down to 0.
    if depth > 0 and rng.chance(0.2) { @add_loop(edit rng, depth - 1) }
    i = rng.below(carried_count)
    @carried[i] = @step(edit rng, @carried[i])
  }

  for i, phi in phis {
    next = if rng.chance(0.9) { @carried[i] } else { pick(edit rng, @carried) }
    inputs = [Incoming { from: before, value: first[i] }, Incoming { from: @block, value: next }]
    @builder.set_inputs(phi, inputs)
  }

  @block = @builder.new_block()
  condition = if @has_limits { @limit(edit rng, phis) } else { @x }
  (yes, no) = if @has_limits and rng.chance(0.4) { (@block, top) } else { (top, @block) }
  @builder.add(:branch(condition, yes, no))
  @builder.add(:label(@block))
}

fn Writer.limit(edit self, edit rng: Rng, phis: [Value]) -> Value {
  tested = if rng.chance(0.8) { pick(edit rng, @carried) } else { pick(edit rng, phis) }
  other = @fresh(edit rng)
  (a, b) = if rng.chance(0.7) { (tested, other) } else { (other, tested) }
  operator = pick(edit rng, [Operator.less, :less, :equal, :less_signed, :bit_and, :shift_right])
  if rng.chance(0.1) { return tested }
  @builder.add(
    :binary(operator, if rng.chance(0.6) { :w64 } else { pick(edit rng, Width.all) }, a, b)
  )
}

fn Writer.step(edit self, edit rng: Rng, value: Value) -> Value {
  width = if rng.chance(0.6) { Width.w64 } else { pick(edit rng, Width.all) }
  other = if rng.chance(0.2) { pick(edit rng, @carried) } else { @fresh(edit rng) }
  (a, b) = if rng.chance(0.7) { (value, other) } else { (other, value) }
  @builder.add(match rng.below(14) {
    0..=4 => :binary(pick(edit rng, [Operator.add, :add, :subtract]), width, a, b)
    5 | 6 => :binary(pick(edit rng, [Operator.bit_and, :bit_or, :bit_xor]), width, a, b)
    7 => :binary(pick(edit rng, Operator.all), width, a, b)
    8 => :extract(random_field(edit rng, width), value)
    9 => :select(pick(edit rng, [@x, other]), a, b)
    10 => :binary(:multiply, width, a, b)
    11 => :binary(pick(edit rng, shifts), width, value, @builder.add(:constant(u64(rng.below(9)))))
    else => {
      amount = @builder.add(:constant(u64(rng.below(64))))
      moved = @builder.add(:binary(pick(edit rng, shifts), width, value, amount))

      // allow(may-not-terminate): each further level is less likely.
      inner = if rng.chance(0.3) { @step(edit rng, moved) } else { moved }
      :binary(pick(edit rng, shifts), width, inner, amount)
    }
  })
}

// A constant, or a field of the parameter that may be moved up.
fn Writer.fresh(edit self, edit rng: Rng) -> Value {
  if rng.chance(0.6) { return @builder.add(:constant(random_word(edit rng))) }
  width = pick(edit rng, Width.all)
  field = @builder.add(:extract(random_field(edit rng, width), @x))
  amount = @builder.add(:constant(u64(rng.below(2) * rng.below(64))))
  @builder.add(:binary(:shift_left, :w64, field, amount))
}
