// Makes random functions that test a few words again and again, and then use them. A random
// function's branches seldom teach anything, since most of its conditions aren't tests.

import random { Rng }

import ./generate { Registers, pick, random_field, random_function_with, random_width, random_word }
import ../machine/builder { Builder }
import ../machine/operations { Field, Operator }
import ../machine/ssa { Function, Value }

pub fn random_conditions(edit rng: Rng, block_count: Size) -> Function {
  random_function_with(edit rng, block_count, rng.below(4), add_condition)
}

// Some of the values are kept, so that a later block may test or use them.
fn add_condition(edit rng: Rng, edit builder: Builder, edit registers: Registers) -> Value {
  if rng.chance(0.1) { return add_sign_test(edit rng, edit builder, edit registers) }

  var tested = add_part(edit rng, edit builder, registers)
  if rng.chance(0.2) { registers[rng.below(registers.size)] = tested }
  if rng.chance(0.3) { return tested }

  other = if rng.chance(0.7) {
    add_number(edit rng, edit builder)
  } else {
    add_part(edit rng, edit builder, registers)
  }

  (a, b) = if rng.chance(0.7) { (tested, other) } else { (other, tested) }
  operator = pick(edit rng, [Operator.equal, :equal, :less, :less, :less_signed])
  tested = builder.add(:binary(operator, random_width(edit rng), a, b))
  if rng.chance(0.25) {
    zero = builder.add(:constant(0))
    for _ in 0..pick(edit rng, [1, 1, 1, 2, 3, 4, 5]) {
      tested = builder.add(:binary(:equal, random_width(edit rng), tested, zero))
    }
  }

  if rng.chance(0.2) { replace(edit registers[rng.below(registers.size)], tested) } else { tested }
}

fn add_sign_test(edit rng: Rng, edit builder: Builder, edit registers: Registers) -> Value {
  (word, width) = (pick(edit rng, registers), random_width(edit rng))
  field = builder.add(:extract(random_field(edit rng, width), word))
  registers[rng.below(registers.size)] = field
  zero = builder.add(:constant(0))
  builder.add(
    :binary(:less_signed, random_width(edit rng), pick(edit rng, [field, field, word]), zero)
  )
}

fn add_part(edit rng: Rng, edit builder: Builder, registers: Registers) -> Value {
  (word, width) = (pick(edit rng, registers), random_width(edit rng))
  other = if rng.chance(0.8) {
    add_number(edit rng, edit builder)
  } else {
    pick(edit rng, registers)
  }

  builder.add(match rng.below(12) {
    0 | 1 => :binary(:bit_and, width, word, other)
    2 => :binary(:bit_and, width, other, word)
    3 => :binary(:shift_right, width, word, other)
    4 => :extract(Field.unsigned(rng.below(8), rng.between(1, 2)), word)
    5 => :extract(random_field(edit rng, width), word)
    else => return word
  })
}

fn add_number(edit rng: Rng, edit builder: Builder) -> Value {
  builder.add(:constant(if rng.chance(0.6) { u64(rng.below(4)) } else { random_word(edit rng) }))
}
