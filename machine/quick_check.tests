import random { Rng }

import ./builder { Builder }
import ./ssa { Incoming }
import ./verify { Malformed, verify }
import ../testing/decoder { decoder }
import ../testing/generate { pick, random_function }
import ../testing/loops { random_loops }
import ../testing/shapes { Shape }

// Builds a function again, with each number and instruction changed at a rate of `risk`.
fn rebuilt(edit rng: Rng, function: Function, risk: F64) -> (Function, Bool) {
  var builder = Builder.new()
  for _ in 1..function.block_count { _ = builder.new_block() }
  for original in function.code[1..] {
    match if rng.chance(risk / 4.0) { pick(edit rng, function.code) } else { original } {
      :phi(phi) => {
        inputs = function.inputs(phi).map(input => Incoming {
          from: block_near(edit rng, input.from, risk),
          value: value_near(edit rng, input.value, risk),
        })

        added = builder.add_phi()
        builder.set_inputs(added, inputs)
      }
      :binary(operator, width, a, b) => builder.add(
        :binary(operator, width, value_near(edit rng, a, risk), value_near(edit rng, b, risk))
      )
      :label(block) => builder.add(:label(block_near(edit rng, block, risk)))
      :jump(target) => builder.add(:jump(block_near(edit rng, target, 4.0 * risk)))
      :branch(a, yes, no) => builder.add(
        :branch(value_near(edit rng, a, risk), yes, block_near(edit rng, no, 4.0 * risk))
      )
      :ret(a) => builder.add(:ret(value_near(edit rng, a, 10.0 * risk)))
      other => builder.add(other)
    }
  }

  builder.assemble()
}

fn value_near(edit rng: Rng, value: Value, risk: F64) -> Value {
  if rng.chance(risk) { Value(max(Int(value) + rng.between(-20, 20), 0)) } else { value }
}

fn block_near(edit rng: Rng, block: Block, risk: F64) -> Block {
  if rng.chance(risk) { Block(max(Int(block) + rng.between(-3, 3), 0)) } else { block }
}

test "it never vouches for a function that verify rejects" (seed: u32) {
  var rng = random.new(seed)
  functions = [random_function(edit rng, rng.between(1, 7), 2), decoder(seed, 40)]
  for function in functions {
    for _ in 0..30 {
      (changed, is_checked) = rebuilt(edit rng, function, 1.0 / F64(function.code.size))
      if is_checked { expect verify(changed) succeeds }
      verify(changed) catch e { expect Int(e.at) < changed.code.size }
    }
  }
}

// Every way for four blocks to jump and branch, with a value from each block used in each.
test "it never vouches for a value that a path avoids" {
  (defined_in, used_in) = each((1, 2), (1, 3), (2, 3))
  first_end = each(0..16)
  for ends in 0..16 * 16 * 16 {
    (function, is_checked) = four_blocks(first_end + 16 * ends, defined_in, used_in)
    if is_checked { expect verify(function) succeeds }
  }
}

test "verify refuses a use just when a path to it avoids the value" {
  (defined_in, used_in) = each((1, 2), (1, 3), (2, 3))
  first_end = each(0..16)
  for later_ends in 0..16 * 16 * 16 by 7 {
    ends = first_end + 16 * later_ends
    function = four_blocks(ends, defined_in, used_in).0
    if reached_without(ends, defined_in).has(used_in) {
      expect verify(function) fails Malformed { flaw: :not_on_every_path, .. }
    } else {
      expect verify(function) succeeds
    }
  }
}

fn reached_without(ends: Int, avoided: Int) -> List<Int> {
  var reached: List<Int> = [0]
  for i in 0..4 {
    block = reached.get(i) else break
    if block == avoided { continue }
    for side in [0, 2] { reached.push_unique((ends >> (4 * block + side)) & 3) }
  }

  reached
}

fn four_blocks(ends: Int, defined_in: Int, used_in: Int) -> (Function, Bool) {
  var builder = Builder.new()
  x = builder.add(:parameter)
  for _ in 1..4 { _ = builder.new_block() }
  var value = x
  for block in 0..4 {
    if block > 0 { builder.add(:label(Block(block))) }
    if block == defined_in { value = builder.add(:move(x)) }
    if block == used_in { builder.add(:move(value)) }
    targets = ends >> (4 * block)
    builder.add(:branch(x, Block(targets & 3), Block((targets >> 2) & 3)))
  }

  builder.assemble()
}

test "it vouches for loops and branches that are laid out in order" (seed: u32) {
  var rng = random.new(seed)
  expect rebuilt(edit rng, decoder(seed, 100), 0.0).1
  loops = random_loops(edit rng, 2)
  expect rebuilt(edit rng, loops, 0.0).1
}

// test/large.stet relies on this to time a `finish` that falls back on the full check.
test "it leaves a ladder to verify" {
  var rng = random.new(1)
  expect not rebuilt(edit rng, Shape.ladder.build(30), 0.0).1
}
