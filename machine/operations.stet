// What the machine's arithmetic computes. Every rule about bits is judged against this file.

import ./word { Width, low_bits, shift_amount, shift_signed, sign_extend }

pub table Operator   | mnemonic: Str {
  add                | "add"
  subtract           | "sub"
  multiply           | "mul"
  divide             | "udiv"
  remainder          | "urem"
  bit_and            | "and"
  bit_or             | "or"
  bit_xor            | "xor"
  shift_left         | "shl"
  shift_right        | "shr"
  shift_right_signed | "sar"
  equal              | "eq"
  less               | "ult"
  less_signed        | "slt"
}

// No operator traps. Sums and products wrap, a shift's amount is taken modulo the width, and
// dividing by zero gives a quotient of 0 and leaves the whole dividend as the remainder.
pub fn Operator.apply(self, width: Width, left: u64, right: u64) -> u64 {
  a = left & width.mask
  b = right & width.mask
  amount = shift_amount(width, right)
  word: u64 = match self {
    :add => a +% b
    :subtract => a -% b
    :multiply => a *% b
    :divide => if b == 0 { 0 } else { a / b }
    :remainder => if b == 0 { a } else { a % b }
    :bit_and => a & b
    :bit_or => a | b
    :bit_xor => a ^ b
    :shift_left => a <<% amount
    :shift_right => a >> amount
    :shift_right_signed => shift_signed(sign_extend(a, width.bits), amount)
    :equal => u64(a == b)
    :less => u64(a < b)
    :less_signed => u64((a ^ width.sign_bit()) < (b ^ width.sign_bit()))
  }

  word & width.mask
}

// A run of bits to extract from a word. It's moved down to bit 0, its top bit is repeated until the
// result has `extent` bits, and the rest is zero. So an unsigned field's extent is its length.
pub data Field { offset: u8, length: u8, extent: u8 }
  where 1 <= length <= extent
    and Int(offset) + length <= 64
    and (extent == length or extent is 8 | 16 | 32 | 64)

pub fn Field.unsigned(offset: Int, length: Int) -> Field {
  require 1 <= length <= 64, 0 <= offset <= 64 - length

  Field { offset: u8(offset), length: u8(length), extent: u8(length) }
}

pub fn Field.signed(offset: Int, length: Int, width: Width) -> Field {
  require 1 <= length <= width.bits, 0 <= offset <= 64 - length

  Field { offset: u8(offset), length: u8(length), extent: u8(width.bits) }
}

pub fn Field.is_signed(self) -> Bool { @extent > @length }

pub fn Field.extract(self, word: u64) -> u64 {
  sign_extend(word >> @offset, @length) & low_bits(@extent)
}
