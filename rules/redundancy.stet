// Says when an instruction leaves all the needed bits just as they are in one of its operands.

must not panic

import ./known { Known }
import ../machine/operations { Field, Operator }
import ../machine/word { Width, low_bits, shift_amount }

pub inline fn keeps_left(
  operator: Operator,
  width: Width,
  left: Known,
  right: Known,
  needed: u64,
) -> Bool {
  if needed & ~width.mask & ~left.zeros != 0 { return false }
  wanted = needed & width.mask
  (a, b) = (left.max() & width.mask, right.max() & width.mask)
  match operator {
    // The largest operands have every carry that any others do.
    :add => wanted & (b | ((a +% b) ^ a)) == 0
    :subtract => low_bits(wanted.bit_width()) & b == 0
    :multiply => right.ones & 1 == 1 and low_bits(wanted.bit_width()) & b == 1
    :divide => right.ones & 1 == 1 and b == 1
    :remainder => a < right.min() & width.mask
    :bit_and => wanted & a & ~right.ones == 0
    :bit_or => wanted & b & ~left.ones == 0
    :bit_xor => wanted & b == 0
    :shift_left | :shift_right | :shift_right_signed => shift_amount(width, b) == 0
    :equal | :less | :less_signed => false
  }
}

pub inline fn keeps_right(
  operator: Operator,
  width: Width,
  left: Known,
  right: Known,
  needed: u64,
) -> Bool {
  is_commutative = operator is :add | :multiply | :bit_and | :bit_or | :bit_xor
  is_commutative and keeps_left(operator, width, right, left, needed)
}

// Whether the operand is already extended as the field would extend it, as far as is needed.
pub inline fn keeps_operand(field: Field, operand: Known, needed: u64) -> Bool {
  cleared = needed & ~low_bits(field.extent)
  extended = low_bits((needed & ~cleared).bit_width()) & ~low_bits(field.length)
  field.offset == 0 and cleared & ~operand.zeros == 0 and extended & ~operand.repeats == 0
}

// Whether shifting a field left puts it back where it was in `source`, which has nothing else in
// the needed bits. `outcome` is what's known of the shift's result.
pub inline fn restores_source(
  field: Field,
  width: Width,
  amount: u64,
  source: Known,
  outcome: Known,
  needed: u64,
) -> Bool {
  restored = (low_bits(field.length) <<% field.offset) & width.mask
  shift_amount(width, amount) == field.offset
    and needed & ~restored & ~(source.zeros & outcome.zeros) == 0
}
