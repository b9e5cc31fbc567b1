// Merges an extraction with the instruction that made its operand. Each rule returns the field that
// gives the same `needed` bits from that instruction's own operand, if there is one.

part proofs/merging

must not panic

import ./narrowing { narrowest_field }
import ./proofs/bits {
  bit_of_and, bit_of_field, bit_of_left_shift, bit_of_low_bits, bit_of_right_shift,
  first_difference,
}
import ../machine/operations { Field, Operator }
import ../machine/word {
  BitCount, Position, Width, low_bits, shift_amount, shift_signed, sign_extend,
}

// The field that an operator extracts when its second operand is a constant.
pub inline fn as_field(operator: Operator, width: Width, constant: u64) -> Field? {
  amount = shift_amount(width, constant)
  match operator {
    :shift_left if amount == 0 => Field.unsigned(0, width.bits)
    :shift_right => Field.unsigned(amount, width.bits - amount)
    :shift_right_signed => Field.signed(amount, width.bits - amount, width)
    :bit_and => through_mask(Field.unsigned(0, width.bits), constant)
    else => none
  }
}

pub inline fn through_operator(
  outer: Field,
  operator: Operator,
  width: Width,
  constant: u64,
  needed: u64,
) -> Field? {
  match operator {
    :bit_and => through_mask(outer, constant & width.mask)
    :shift_left =>
      through_left_shift(try through_mask(outer, width.mask), shift_amount(width, constant))
    else => through_field(outer, try as_field(operator, width, constant), needed)
  }
}

pub inline fn through_field(outer: Field, inner: Field, needed: u64) -> Field? {
  field = try through_mask(outer, low_bits(inner.extent))
  start = min(field.offset, inner.length - 1)  // Any higher bit is a copy of the sign.
  if start + field.length <= inner.length { return Field { ..field, offset: inner.offset + start } }

  // The field ends in copies of the inner one's sign, so it's a sign extension itself.
  signed_field(inner.offset + start, inner.length - start, field.extent, needed)
}

// A sign can only be extended to a whole width. One will do if it differs in no needed bit.
inline fn signed_field(
  offset: Position,
  length: BitCount,
  extent: BitCount,
  needed: u64,
) -> Field? {
  require 0 < length < extent, offset + length <= 64

  widest = Field.signed(offset, length, :w64)
  if extent is 8 | 16 | 32 | 64 { return Field { ..widest, extent: u8(extent) } }
  field = narrowest_field(widest, needed & low_bits(extent))
  if needed & low_bits(field.extent) & ~low_bits(extent) == 0 { field } else { none }
}

inline fn through_left_shift(outer: Field, by: Position) -> Field? {
  if outer.offset < by { return none }
  Field { ..outer, offset: outer.offset - u8(by) }
}

// A mask may keep all of the field, or cut off its top, and with it the sign.
inline fn through_mask(outer: Field, mask: u64) -> Field? {
  kept = (mask >> outer.offset) & low_bits(outer.length)
  length = kept.bit_width()
  if length == 0 or kept != low_bits(length) { return none }
  if length == outer.length { outer } else { Field.unsigned(outer.offset, length) }
}
