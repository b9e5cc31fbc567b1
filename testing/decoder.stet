// Makes functions like those of a generated decoder: a run of counted loops, some nested, that load
// words, unpack their fields, do arithmetic on them and store the results.

import knownbits { Block, Builder, Field, Function, Incoming, Operator, Value, Width }
import random { Rng }

// Returns a function of about `size` instructions, not counting its constants.
pub fn decoder(seed: u32, size: Size) -> Function {
  var writer = Writer.new(seed)
  var total = writer.constant(0)
  while writer.written + smallest_loop <= max(size, smallest_loop) {
    if writer.rng.below(2) == 0 {
      writer.add(:store(:w64, writer.output, total))
      total = writer.constant(0)
    }

    total = writer.counted_loop(writer.input, total, size, 0)
  }

  writer.builder.add(:ret(total))
  (take writer.builder).finish()
}

const smallest_loop = 16
const max_depth_of_loops = 3

type Writer {
  builder: Builder,
  rng: Rng,
  block: Block,
  input: Value,
  output: Value,
  count: Value,
  written: Size = 0,
}

fn Writer.new(seed: u32) -> Writer {
  var builder = Builder.new()
  (input, output, count) =
    (builder.add(:parameter), builder.add(:parameter), builder.add(:parameter))
  block = builder.entry_block()
  Writer { builder, rng: random.new(seed), block, input, output, count }
}

// Writes a loop that adds to a running total, and returns the total after it.
fn Writer.counted_loop(edit self, base: Value, start: Value, size: Size, depth: Size) -> Value {
  zero = @constant(0)
  (before, top) = (@block, @builder.new_block())
  @end_block(:jump(top), top)
  (index, carried) = (@phi(), @phi())
  offset = @with_constant(:shift_left, index, 3)
  source = @binary(:add, base, offset)
  target = @binary(:add, @output, offset)

  var total = carried
  for word in 0..@rng.between(1, 3) {
    if word > 0 and @written + smallest_loop > size { break }
    total = @decode_word(source, target, word, total)
  }

  if depth + 1 < max_depth_of_loops and @written + smallest_loop <= size and @rng.below(4) == 0 {
    // allow(may-not-terminate): it stops at max_depth_of_loops.
    total = @counted_loop(source, total, size, depth + 1)
  }

  next = @with_constant(:add, index, 1)
  limit = if @rng.below(2) == 0 { @count } else { @constant(u64(@rng.between(2, 200))) }
  more = @binary(:less, next, limit)
  @set_inputs(index, before, zero, @block, next)
  @set_inputs(carried, before, start, @block, total)
  after = @builder.new_block()
  @end_block(:branch(more, top, after), after)
  total
}

fn Writer.decode_word(edit self, source: Value, target: Value, at: Size, total: Value) -> Value {
  width = if @rng.below(3) == 0 { Width.w32 } else { Width.w64 }
  address = if at == 0 { source } else { @with_constant(:add, source, u64(8 * at)) }
  word = @add(:load(width, address))
  var result = @field(word, width)
  for _ in 0..@rng.below(3) { result = @arithmetic(result, @field(word, width)) }
  if @rng.below(4) == 0 { result = @either(word, result) }

  stored = Width.all[@rng.below(4)]
  masked = if @rng.below(2) == 0 { @with_constant(:bit_and, result, stored.mask) } else { result }
  @add(:store(stored, @with_constant(:add, target, u64(8 * at + 8)), masked))
  match @rng.below(8) {
    0..=2 => @binary(:add, total, result)
    3 => @binary(:bit_xor, total, result)
    4 => @with_constant(:bit_and, @binary(:add, total, result), 0xffff_ffff)
    else => total
  }
}

fn Writer.field(edit self, word: Value, width: Width) -> Value {
  length = @rng.between(1, 16)
  offset = @rng.between(0, width.bits - length)
  mask = (u64(1) << length) - 1
  match @rng.below(6) {
    0 | 1 => @with_constant(:bit_and, @with_constant(:shift_right, word, u64(offset)), mask)
    2 => @with_constant(:shift_right, @with_constant(:bit_and, word, mask << offset), u64(offset))
    3 => @extend(word, offset + length, length)
    4 => {
      raw = @with_constant(:bit_and, @with_constant(:shift_right, word, u64(offset)), mask)
      @extend(raw, length, length)
    }
    else => {
      shifted = @with_constant(:shift_right, word, u64(offset))
      @add(:extract(Field.signed(0, length, :w64), shifted))
    }
  }
}

// Extends the sign of the field that ends at `end`, with a pair of shifts.
fn Writer.extend(edit self, word: Value, end: Int, length: Int) -> Value {
  at_top = @with_constant(:shift_left, word, u64(64 - end))
  @with_constant(:shift_right_signed, at_top, u64(64 - length))
}

fn Writer.arithmetic(edit self, a: Value, b: Value) -> Value {
  match @rng.below(8) {
    0..=2 => @binary(:add, a, b)
    3 => @binary(:subtract, a, b)
    4 => @binary(:multiply, a, b)
    5 => @binary(:bit_xor, a, b)
    6 => @binary(:bit_or, @with_constant(:shift_left, a, 16), b)
    else => @binary(:add, @with_constant(:multiply, a, u64(@rng.between(3, 100))), b)
  }
}

// Branches on a flag in the word, and merges the two sides with a phi.
fn Writer.either(edit self, word: Value, value: Value) -> Value {
  flag = @with_constant(:bit_and, word, u64(1) << @rng.below(32))
  (yes, no, after) = (@builder.new_block(), @builder.new_block(), @builder.new_block())
  @end_block(:branch(flag, yes, no), yes)
  raised = @with_constant(:add, value, u64(@rng.between(1, 255)))
  @end_block(:jump(after), no)
  cut = @with_constant(:bit_and, value, 0xff)
  @end_block(:jump(after), after)
  merged = @phi()
  @set_inputs(merged, yes, raised, no, cut)
  merged
}

fn Writer.add(edit self, instruction: knownbits.Instruction) -> ignorable Value {
  @written += 1
  @builder.add(instruction)
}

fn Writer.constant(edit self, number: u64) -> Value { @builder.add(:constant(number)) }

fn Writer.binary(edit self, operator: Operator, a: Value, b: Value) -> Value {
  @add(:binary(operator, :w64, a, b))
}

fn Writer.with_constant(edit self, operator: Operator, a: Value, number: u64) -> Value {
  @binary(operator, a, @constant(number))
}

fn Writer.phi(edit self) -> Value {
  @written += 1
  @builder.add_phi()
}

fn Writer.set_inputs(edit self, phi: Value, from: Block, a: Value, other: Block, b: Value) {
  @builder.set_inputs(phi, [Incoming { from, value: a }, Incoming { from: other, value: b }])
}

fn Writer.end_block(edit self, end: knownbits.Instruction, next: Block) {
  @add(end)
  @builder.add(:label(next))
  @block = next
}
