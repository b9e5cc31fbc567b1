// Large functions, in the shapes that could make a pass slow.

import random

import ./generate { random_function, random_function_with }
import ../machine/builder { Builder }
import ../machine/operations { Operator }
import ../machine/ssa { Block, Function, Incoming, Value, entry }

pub type Shape =
  | unpacking      // One block of fields that are loaded, unpacked and stored.
  | small_loops    // The same code, with a counted loop around each field.
  | one_loop       // One loop, whose whole body depends on its counter.
  | shifting_loop  // One loop, in which each trip makes one more bit needed.
  | nested_loops
  | wide_phi    // One phi, with an input from every other block.
  | phi_chain   // Each phi takes the next one's value, so a fact moves one phi per trip.
  | mask_chain  // Each mask reads the last, and a field is taken from each.
  | random
  | parameters       // Each is used once.
  | early_exits      // Every block may leave for the last, so all their scopes end at once.
  | backward_blocks  // Each block jumps to the one above, so every phi's input comes after it.
  | ladder           // Two chains of blocks that cross over, so each loop has two ways in.
  | nested_tests     // Each block tests a new word, and the last masks and stores them all.
  | falling_limits   // Each block tests the same word, against a lower limit.
  | tests_in_a_loop  // The same inside a loop, where each trip makes one more of its bits unknown.
  | lost_ways        // Each branch is decided by a lesson that holds once the one before has been.
  | tangle           // Like `random`, but no branch can be decided, so little of it is dead.
  | lookups          // Each field is an index for the next load, whose address is a narrow sum.
  | many_fields      // Two loads take turns to give all the fields.

// Returns a function of about `size` instructions, not counting its constants.
pub fn Shape.build(self, size: Size) -> Function {
  var writer = Writer.new()
  match self {
    :unpacking => for i in 0..size / 8 { writer.unpack(writer.x, i) }
    :small_loops => for i in 0..size / 13 {
      counter = writer.open_loop()
      writer.unpack(counter.phi, i)
      writer.close_counted_loop(counter)
    }
    :one_loop => {
      counter = writer.open_loop()
      writer.store(writer.chain(counter.phi, :add, size))
      writer.close_counted_loop(counter)
    }
    :shifting_loop => {
      rest = writer.open_loop()
      writer.store(writer.apply(:bit_and, rest.phi, 1))
      next = writer.apply(:shift_right, writer.chain(rest.phi, :bit_xor, size), 1)
      writer.close_loop(rest, writer.x, next, writer.y)
    }
    :nested_loops => {
      counters = List.filled_by(size / 5, _ => writer.open_loop())
      for counter in reverse counters { writer.close_counted_loop(counter) }
    }
    :wide_phi => writer.wide_phi(size / 2)
    :phi_chain => writer.phi_chain(size)
    :mask_chain => {
      var masked = writer.x
      for i in 0..size / 3 {
        masked = writer.apply(:bit_and, masked, ~(u64(1) << (i % 32)))
        writer.store(writer.apply(:shift_right, masked, 40))
      }
    }
    :parameters => for _ in 0..size { writer.store(writer.builder.add(:parameter)) }
    :early_exits => writer.early_exits(size / 2)
    :backward_blocks => writer.backward_blocks(size / 3 + 1)
    :ladder => writer.ladder(size / 6 + 2)
    :nested_tests => writer.nested_tests(size / 6)
    :falling_limits => writer.falling_limits(writer.x, size / 2)
    :tests_in_a_loop => {
      word = writer.open_loop()
      writer.falling_limits(word.phi, size / 2)
      one = writer.builder.add(:constant(1))
      next = writer.apply(:shift_left, word.phi, 1)
      writer.close_loop(word, one, next, writer.y)
    }
    :lost_ways => writer.lost_ways(size / 5)
    :lookups => writer.lookups(size / 3)
    :many_fields => writer.many_fields(size / 2)
    :tangle => {
      var rng = random.new(1)
      return random_function_with(
        edit rng,
        size / 20 + 1,
        14,
        (edit _, edit builder, edit registers) => builder.add(:load(:w8, registers[0])),
      )
    }
    :random => {
      var rng = random.new(1)
      return random_function(edit rng, size / 20 + 1, 14)
    }
  }

  writer.builder.add(:ret(writer.x))
  (take writer.builder).finish()
}

type Writer { builder: Builder, block: Block, x: Value, y: Value }
type Loop { before: Block, top: Block, phi: Value }

fn Writer.new() -> Writer {
  var builder = Builder.new()
  (x, y) = (builder.add(:parameter), builder.add(:parameter))
  Writer { builder, block: entry, x, y }
}

fn Writer.apply(edit self, operator: Operator, a: Value, constant: u64) -> Value {
  b = @builder.add(:constant(constant))
  @builder.add(:binary(operator, :w64, a, b))
}

fn Writer.store(edit self, value: Value) { @builder.add(:store(:w64, @y, value)) }

fn Writer.start(edit self, block: Block) {
  @builder.add(:label(block))
  @block = block
}

fn Writer.unpack(edit self, base: Value, index: Size) {
  address = @apply(:add, base, u64(index))
  word = @builder.add(:load(:w64, address))
  field = @apply(:bit_and, @apply(:shift_right, word, u64(index % 50)), 0xfff)
  @store(@apply(:bit_and, @apply(:shift_right_signed, @apply(:shift_left, field, 52), 52), 0xffff))
}

fn Writer.chain(edit self, first: Value, operator: Operator, size: Size) -> Value {
  var last = first
  for i in 0..size { last = @apply(operator, last, u64(i % 2)) }
  last
}

fn Writer.open_loop(edit self) -> Loop {
  (before, top) = (@block, @builder.new_block())
  @builder.add(:jump(top))
  @start(top)
  Loop { before, top, phi: @builder.add_phi() }
}

fn Writer.branch_to(edit self, condition: Value, target: Block) {
  after = @builder.new_block()
  @builder.add(:branch(condition, target, after))
  @start(after)
}

fn Writer.set_inputs(edit self, open: Loop, first: Value, next: Value) {
  inputs = [Incoming { from: open.before, value: first }, Incoming { from: @block, value: next }]
  @builder.set_inputs(open.phi, inputs)
}

fn Writer.close_loop(edit self, open: Loop, first: Value, next: Value, condition: Value) {
  @set_inputs(open, first, next)
  @branch_to(condition, open.top)
}

fn Writer.close_counted_loop(edit self, counter: Loop) {
  zero = @builder.add(:constant(0))
  next = @apply(:add, counter.phi, 1)
  more = @builder.add(:binary(:less, :w64, next, @x))
  @close_loop(counter, zero, next, more)
}

fn Writer.wide_phi(edit self, input_count: Size) {
  open = @open_loop()
  var inputs: List<Incoming> = [Incoming { from: open.before, value: @builder.add(:constant(0)) }]
  for i in 0..input_count {
    inputs.push(Incoming { value: @apply(:add, open.phi, u64(i % 4)), from: @block })
    @branch_to(@x, open.top)
  }

  @builder.set_inputs(open.phi, inputs)
  @store(open.phi)
}

fn Writer.phi_chain(edit self, phi_count: Size) {
  zero = @builder.add(:constant(0))
  first = @open_loop()
  var last = copy first
  for _ in 0..phi_count {
    next = @builder.add_phi()
    @set_inputs(last, zero, next)
    last.phi = next
  }

  @store(first.phi)
  @close_counted_loop(last)
}

fn Writer.early_exits(edit self, block_count: Size) {
  exit = @builder.new_block()
  var inputs = List<Incoming>(), total = @x
  for _ in 0..block_count {
    total = @apply(:add, total, 1)
    inputs.push(Incoming { from: @block, value: total })
    @branch_to(total, exit)
  }

  inputs.push(Incoming { from: @block, value: total })
  @builder.add(:jump(exit))
  @start(exit)
  phi = @builder.add_phi()
  @builder.set_inputs(phi, inputs)
  @store(phi)
}

fn Writer.backward_blocks(edit self, block_count: Size) {
  blocks = List.filled_by(block_count + 1, _ => @builder.new_block())
  var phis = List<Value>(), inputs = List<Incoming>()
  @builder.add(:jump(blocks[block_count]))
  for i in 1..=block_count {
    @start(blocks[i])
    phis.push(@builder.add_phi())
    next = @apply(:add, phis[i - 1], 4)
    if i == 1 { @store(next) } else { inputs.push(Incoming { from: @block, value: next }) }
    @builder.add(:jump(blocks[i - 1]))
  }

  inputs.push(Incoming { from: entry, value: @builder.add(:constant(1)) })
  for i, phi in phis { @builder.set_inputs(phi, [inputs[i]]) }
  @start(blocks[0])
}

fn Writer.ladder(edit self, rung_count: Size) {
  blocks = List.filled_by(2 * rung_count + 1, _ => @builder.new_block())
  shared = @apply(:bit_and, @x, 0xff)
  @builder.add(:branch(@x, blocks[0], blocks[rung_count]))
  for i in 0..2 * rung_count {
    @start(blocks[i])
    @store(@apply(:add, shared, u64(i)))
    @builder.add(:branch(@y, blocks[i + 1], blocks[(i + rung_count) % (2 * rung_count)]))
  }

  @start(blocks[2 * rung_count])
}

// Adds a block that just returns, and goes on after it.
fn Writer.add_exit(edit self) -> Block {
  (exit, after) = (@builder.new_block(), @builder.new_block())
  @builder.add(:jump(after))
  @start(exit)
  @builder.add(:ret(@y))
  @start(after)
  exit
}

fn Writer.go_on_if_below(edit self, word: Value, limit: u64, exit: Block) {
  (is_below, after) = (@apply(:less, word, limit), @builder.new_block())
  @builder.add(:branch(is_below, after, exit))
  @start(after)
}

fn Writer.nested_tests(edit self, block_count: Size) {
  exit = @add_exit()
  var words = List<Value>()
  for i in 0..block_count {
    address = @apply(:add, @x, u64(8 * i))
    words.push(@builder.add(:load(:w64, address)))
    @go_on_if_below(words[i], 256, exit)
  }

  for word in words { @store(@apply(:bit_and, word, 255)) }
}

fn Writer.falling_limits(edit self, word: Value, block_count: Size) {
  exit = @add_exit()
  for i in reverse 0..block_count { @go_on_if_below(word, u64(256 + i), exit) }
  @store(@apply(:bit_and, word, 255))
}

fn Writer.lost_ways(edit self, count: Size) {
  var last = @builder.add(:load(:w8, @x))
  for _ in 0..count {
    (word, other, after) =
      (@builder.add(:load(:w64, last)), @builder.new_block(), @builder.new_block())
    is_below = @apply(:less, word, 256)
    @builder.add(:branch(is_below, after, other))
    @start(other)
    high = @apply(:shift_right, last, 8)
    @builder.add(:branch(high, after, other))
    @start(after)
    last = word
  }

  @store(last)
}

fn Writer.lookups(edit self, count: Size) {
  var index = @x
  for i in 0..count {
    address = @apply(:add, index, u64(i))
    index = @apply(:shift_right, @builder.add(:load(:w64, address)), 56)
  }

  @store(index)
}

fn Writer.many_fields(edit self, count: Size) {
  words = [@builder.add(:load(:w64, @x)), @builder.add(:load(:w64, @y))]
  for i in 0..count { @store(@apply(:shift_right, words[i % 2], u64(48 + i % 3))) }
}
