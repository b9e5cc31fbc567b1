// Masks and shifts on the machine's 64-bit words.

pub const all_bits: u64 = 0xffff_ffff_ffff_ffff

pub type BitCount = Int where 0 <= it <= 64
pub type Position = Int where 0 <= it < 64

// How many low bits of its operands an instruction reads. The rest of its result is zero.
pub table Width | bits: Int | mask: u64 {
  w8            | 8         | 0xff
  w16           | 16        | 0xffff
  w32           | 32        | 0xffff_ffff
  w64           | 64        | 0xffff_ffff_ffff_ffff
}

pub fn Width.sign_bit(self) -> u64 { u64(1) << (@bits - 1) }

// How far a shift of this width moves, given its second operand.
pub fn shift_amount(width: Width, word: u64) -> Position {
  claim result == Int(word) % width.bits

  Int(word & u64(width.bits - 1))
}

pub fn low_bits(count: BitCount) -> u64 {
  if count == 0 { 0 } else { all_bits >> (64 - count) }
}

// Shifts right, and fills the top with copies of bit 63.
pub fn shift_signed(word: u64, by: Position) -> u64 { u64.wrap(Int.wrap(word) >> by) }

// Copies the highest of a word's low bits into all the bits above them.
pub fn sign_extend(word: u64, count: BitCount) -> u64 {
  require count > 0

  shift_signed(word <<% (64 - count), 64 - count)
}
