import random

import ./known { exactly, from_masks, unknown }
import ./samples { random_fact }
import ../testing/generate { pick, random_field, random_word }

test "changing the bits that an operator doesn't need changes no needed bit" (seed: u32) {
  var rng = random.new(seed)
  for operator in Operator.all {
    for width in Width.all {
      for _ in 0..20 {
        (x, y, needed) = (random_word(edit rng), random_word(edit rng), random_word(edit rng))
        needs =
          operand_needs(operator, width, random_fact(edit rng, x), random_fact(edit rng, y), needed)
        changed =
          operator.apply(width, x ^ (rng.next() & ~needs.left), y ^ (rng.next() & ~needs.right))
        expect changed & needed == operator.apply(width, x, y) & needed
      }
    }
  }
}

test "an extraction needs just the bits that reach a needed one" (seed: u32) {
  var rng = random.new(seed)
  width = pick(edit rng, Width.all)
  (field, needed) = (random_field(edit rng, width), random_word(edit rng))
  for at in 0..64 {
    bit = u64(1) << at
    expect (field_needs(field, needed) & bit != 0) == (field.extract(bit) & needed != 0)
  }
}

test "a sum needs the bits below, as far as a carry can come from" {
  expect operand_needs(:add, :w64, unknown, unknown, 0x0f00) == both(0x0fff)

  gap = from_masks(0x80, 0)
  expect operand_needs(:add, :w64, gap, gap, 0x0f00) == both(0x0f80)
}

test "a mask hides bits, whichever side it's on" {
  byte = from_masks(~0xff, 0)
  expect operand_needs(:bit_and, :w64, byte, exactly(0x0f), 0xffff).left == 0x0f
  expect operand_needs(:bit_and, :w64, exactly(0x0f), byte, 0xffff).right == 0x0f
  expect operand_needs(:bit_or, :w64, unknown, exactly(0x0f), 0xff).left == 0xf0
}

test "a shift needs what any of its amounts would bring" {
  zero_or_eight = from_masks(~8, 0)
  expect operand_needs(:shift_right, :w32, unknown, zero_or_eight, 0xf)
    == Needs { left: 0xf0f, right: 31 }
  expect operand_needs(:shift_right_signed, :w16, unknown, exactly(8), 0xf000).left == 0x8000
}
