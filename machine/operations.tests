import ./word { all_bits }

test "an operator reads only its width, and clears the rest of its result" {
  expect Operator.add.apply(:w8, 0x1ff, 2) == 1
  expect Operator.subtract.apply(:w16, 0, 1) == 0xffff
  expect Operator.multiply.apply(:w32, 0x1_0001, 0x1_0000) == 0x1_0000
  expect Operator.divide.apply(:w8, 0x107, 0x102) == 3
  expect Operator.remainder.apply(:w8, 0x107, 0x102) == 1
  expect Operator.bit_and.apply(:w8, 0x10c, 0x10a) == 8
  expect Operator.bit_or.apply(:w8, 0x10c, 0x10a) == 14
  expect Operator.bit_xor.apply(:w8, 0x10c, 0x20a) == 6
  expect Operator.equal.apply(:w8, 0x105, 0x205) == 1
}

test "dividing by zero doesn't trap" {
  expect Operator.divide.apply(:w8, 7, 0x100) == 0
  expect Operator.remainder.apply(:w8, 7, 0x100) == 7
}

test "a shift's amount is taken modulo the width" {
  expect Operator.shift_left.apply(:w8, 0x81, 9) == 2
  expect Operator.shift_left.apply(:w64, 5, 64) == 5
  expect Operator.shift_right.apply(:w16, 0x1_8000, 31) == 1
}

test "the sign is the top bit of the width" {
  expect Operator.shift_right_signed.apply(:w8, 0x80, 3) == 0xf0
  expect Operator.shift_right_signed.apply(:w16, 0x80, 3) == 0x10
  expect Operator.less_signed.apply(:w8, 0x80, 1) == 1
  expect Operator.less_signed.apply(:w16, 0x80, 1) == 0
  expect Operator.less.apply(:w8, 0x80, 1) == 0
}

test "a field is moved down and extended" {
  expect Field.unsigned(4, 8).extract(0xabcd) == 0xbc
  expect Field.signed(4, 8, :w32).extract(0xabcd) == 0xffff_ffbc
  expect Field.signed(4, 7, :w32).extract(0xabcd) == 0x3c
  expect Field.signed(63, 1, :w64).extract(all_bits) == all_bits
  expect Field.unsigned(0, 64).extract(all_bits) == all_bits
}

// The proofs take these definitions on trust, so they're compared with ones that share no helper.
test "every field agrees with picking its bits one at a time" (word: u64) {
  length = each(1..=64)
  for extent in [length, 8, 16, 32, 64] {
    if extent < length { continue }
    for offset in 0..=64 - length {
      var expected = u64(0)
      for at in 0..extent {
        expected |= ((word >> (offset + min(at, length - 1))) & 1) << at
      }

      field = Field { offset: u8(offset), length: u8(length), extent: u8(extent) }
      expect field.extract(word) == expected
    }
  }
}

test "signed operators agree with exact arithmetic" (width: Width, x: u64, y: u64) {
  modulus = i128(1) << width.bits
  a = (i128(x) + modulus / 2) % modulus - modulus / 2
  b = (i128(y) + modulus / 2) % modulus - modulus / 2
  shifted = a >> Int(y % u64(width.bits))
  expect Operator.less_signed.apply(width, x, y) == u64(a < b)
  expect Operator.shift_right_signed.apply(width, x, y) == u64((shifted + modulus) % modulus)
  expect Operator.subtract.apply(width, x, y) == u64((a - b + modulus) % modulus)
}
