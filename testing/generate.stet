// Makes random functions that are full of masks and shifts, for the tests and the benchmark.
//
// Their control flow is arbitrary: a loop may have two ways in or none out, a block may come
// before all that lead to it, and some blocks can't be reached.

import graph { Graph }
import random { Rng }

import ../machine/builder { Builder }
import ../machine/operations { Field, Operator }
import ../machine/ssa { Block, Function, Incoming, Instruction, Value }
import ../machine/word { Width, low_bits, sign_extend }

pub const parameter_count = 4

// The values that an instruction can choose from. Each result takes the place of one.
pub type Registers = [Value; parameter_count]

type PendingPhi { value: Value, block: Size }

pub fn random_function(edit rng: Rng, block_count: Size, block_size: Size) -> Function {
  random_function_with(
    edit rng,
    block_count,
    block_size,
    (edit same, edit _, edit registers) => pick(edit same, registers),
  )
}

pub fn random_function_with(
  edit rng: Rng,
  block_count: Size,
  block_size: Size,
  add_condition: fn(edit Rng, edit Builder, edit Registers) -> Value,
) -> Function {
  require block_count > 0

  flow = random_flow(edit rng, block_count)
  dominators = flow.dominators(0)
  var builder = Builder.new(), at_end = List<Registers>(), phis = List<PendingPhi>()
  for block in 0..block_count {
    var registers: Registers = [Value(0); parameter_count]
    if block == 0 {
      for edit register in registers { register = builder.add(:parameter) }
    } else {
      builder.add(:label(builder.new_block()))
      above = dominators.immediate_dominator(block) else 0
      registers = at_end[if above < block { above } else { 0 }]
      for register in 0..rng.below(parameter_count + 1) {
        registers[register] = builder.add_phi()
        phis.push(PendingPhi { value: registers[register], block })
      }
    }

    add_body(edit rng, edit builder, edit registers, block_size)
    end: Instruction = match flow.successors(block) {
      [target] => :jump(Block(target))
      [yes, no] =>
        :branch(add_condition(edit rng, edit builder, edit registers), Block(yes), Block(no))
      else => :ret(pick(edit rng, registers))
    }

    builder.add(end)
    at_end.push(registers)
  }

  predecessors = flow.reversed()
  for phi in phis {
    inputs = predecessors.successors(phi.block)
      .map(from => Incoming { from: Block(from), value: pick(edit rng, at_end[from]) })
    builder.set_inputs(phi.value, inputs)
  }

  builder.finish()
}

fn random_flow(edit rng: Rng, block_count: Size) -> Graph {
  Graph.filled_by(block_count, (edit flow, block) => {
    if block == block_count - 1 { return }
    nearby = rng.between(max(block - 3, 0), min(block + 3, block_count - 1))
    if nearby == block + 1 or (nearby > block and rng.chance(0.3)) {
      flow.add(nearby)
    } else {
      flow.add_all(if rng.chance(0.7) { [block + 1, nearby] } else { [nearby, block + 1] })
    }
  })
}

fn add_body(edit rng: Rng, edit builder: Builder, edit registers: Registers, size: Size) {
  var latest = pick(edit rng, registers)
  for _ in 0..size {
    if rng.chance(0.3) { latest = pick(edit rng, registers) }
    instruction = random_instruction(edit rng, edit builder, latest, registers)
    value = builder.add(instruction)
    if instruction.has_result() {
      (latest, registers[rng.below(parameter_count)]) = (value, value)
    }
  }
}

fn random_instruction(
  edit rng: Rng,
  edit builder: Builder,
  a: Value,
  registers: Registers,
) -> Instruction {
  width = if rng.chance(0.6) { Width.w64 } else { pick(edit rng, Width.all) }
  b = pick(edit rng, registers)
  match rng.below(20) {
    0..=2 => :binary(:bit_and, width, a, builder.add(:constant(random_word(edit rng))))
    3..=7 => {
      shift = pick(edit rng, [Operator.shift_left, :shift_right, :shift_right_signed])
      :binary(shift, width, a, builder.add(:constant(u64(random_count(edit rng, 64)))))
    }
    8..=10 => :binary(pick(edit rng, Operator.all), width, a, b)
    11 => :binary(
      pick(edit rng, Operator.all),
      width,
      a,
      builder.add(:constant(random_word(edit rng))),
    )
    12 => :binary(
      pick(edit rng, Operator.all),
      width,
      builder.add(:constant(random_word(edit rng))),
      a,
    )
    13 | 14 => :extract(random_field(edit rng, width), a)
    15 => if rng.chance(0.2) { :move(a) } else { :select(pick(edit rng, registers), a, b) }
    16 => :load(width, builder.add(:extract(Field.unsigned(0, 6), b)))
    else => :store(pick(edit rng, Width.all), builder.add(:extract(Field.unsigned(0, 6), b)), a)
  }
}

pub fn random_width(edit rng: Rng) -> Width {
  if rng.chance(0.5) { :w64 } else { pick(edit rng, Width.all) }
}

pub fn random_field(edit rng: Rng, width: Width) -> Field {
  length = random_count(edit rng, width.bits)
  offset = if rng.chance(0.5) { 0 } else { rng.between(0, 64 - length) }
  if rng.chance(0.6) { Field.signed(offset, length, width) } else { Field.unsigned(offset, length) }
}

// Favors small numbers, single bits and masks, which are the rules' special cases.
pub fn random_word(edit rng: Rng) -> u64 {
  count = random_count(edit rng, 64)
  match rng.below(8) {
    0 => u64(rng.below(3))
    1 => u64(count)
    2 => u64(1) << (count - 1)
    3 => low_bits(count)
    4 => low_bits(count) <<% rng.below(64)
    5 => rng.next() & low_bits(count)
    6 => sign_extend(rng.next(), count)
    else => rng.next()
  }
}

// A number of bits, from 1 to `most`, that's often a whole number of bytes.
fn random_count(edit rng: Rng, most: Int) -> Int {
  if rng.chance(0.3) { 8 * rng.between(1, most / 8) } else { rng.between(1, most) }
}

pub fn pick<T: Copy>(edit rng: Rng, choices: [T]) -> T { choices[rng.below(choices.size)] }
