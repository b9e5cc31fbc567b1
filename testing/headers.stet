// Makes random functions that load words and take fields of them, as a header's parser does. A
// random function's loads are seldom used just for fields, and their addresses are all alike.

import random { Rng }

import ./generate { Registers, pick, random_field, random_function_with, random_width, random_word }
import ../machine/builder { Builder }
import ../machine/operations { Field }
import ../machine/ssa { Function, Value }

pub fn random_headers(edit rng: Rng, block_count: Size) -> Function {
  random_function_with(edit rng, block_count, rng.below(2), add_fields)
}

fn add_fields(edit rng: Rng, edit builder: Builder, edit registers: Registers) -> Value {
  // One constant may be an address, an offset and an amount at once.
  shared = builder.add(:constant(u64(8 * rng.below(8))))
  var address = shared
  for _ in 0..rng.between(1, 4) {
    if rng.chance(0.8) {
      address = add_address(edit rng, edit builder, registers, shared)
    }

    word = builder.add(:load(random_width(edit rng), address))
    for _ in 0..pick(edit rng, [1, 1, 2, 3]) {
      field = add_field(edit rng, edit builder, word, shared)
      used = if rng.chance(0.3) {
        builder.add(:binary(:bit_and, :w64, field, builder.add(:constant(random_word(edit rng)))))
      } else {
        field
      }

      builder.add(:store(random_width(edit rng), pick(edit rng, registers), used))
      if rng.chance(0.4) {
        registers[rng.below(registers.size)] = pick(edit rng, [field, field, word, address])
      }
    }
  }

  builder.add(:load(:w8, pick(edit rng, registers)))
}

// Most are near 0, where a trial has its bytes. Some are just below a power of two, or wrap.
fn add_address(edit rng: Rng, edit builder: Builder, registers: Registers, shared: Value) -> Value {
  word = pick(edit rng, registers)
  base = match rng.below(5) {
    0 => word
    1 | 2 => builder.add(:extract(Field.signed(0, 4, :w64), word))
    else => builder.add(:extract(Field.unsigned(0, rng.between(1, 8)), word))
  }

  number = u64.wrap(pick(edit rng, [0, 24, 256]) - rng.below(12))
  offset = if rng.chance(0.2) { shared } else { builder.add(:constant(number)) }
  match rng.below(6) {
    0 => base
    1 => offset
    2 => builder.add(:binary(:add, random_width(edit rng), offset, base))
    else => builder.add(:binary(:add, random_width(edit rng), base, offset))
  }
}

fn add_field(edit rng: Rng, edit builder: Builder, word: Value, shared: Value) -> Value {
  width = random_width(edit rng)
  amount = if rng.chance(0.5) { shared } else { builder.add(:constant(u64(rng.below(80)))) }
  builder.add(match rng.below(5) {
    0 => :binary(:shift_right, width, word, amount)
    1 => :binary(:shift_right_signed, width, word, amount)
    2 => {
      at_top = builder.add(:binary(:shift_left, width, word, shared))
      :binary(:shift_right_signed, width, at_top, amount)
    }
    else => :extract(random_field(edit rng, width), word)
  })
}
