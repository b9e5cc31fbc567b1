// The forward rules with no shortcuts, for the tests to compare with.

import ../../rules/known { Known, exactly, from_masks, unknown }
import ../../machine/operations { Field, Operator }
import ../../machine/word { BitCount, Position, Width, low_bits, shift_amount, shift_signed }

pub fn plain_result(operator: Operator, width: Width, left: Known, right: Known) -> Known {
  a = truncate(left, width.bits)
  b = truncate(right, width.bits)
  whole = match operator {
    :add => sum(a, b, false)
    :subtract => sum(a, invert(b), true)
    :multiply => product(a, b, width)
    :divide => quotient(a, b)
    :remainder => remainder(a, b)
    :bit_and => from_masks(a.zeros | b.zeros, a.ones & b.ones, a.repeats & b.repeats)
    :bit_or => from_masks(a.zeros & b.zeros, a.ones | b.ones, a.repeats & b.repeats)
    :bit_xor => xor(a, b)
    :shift_left => shift(a, b, width, shift_left)
    :shift_right => shift(a, b, width, shift_right)
    :shift_right_signed => shift(sign_extend(a, width.bits), b, width, shift_right_signed)
    :equal => equal(a, b)
    :less => less(a, b)
    :less_signed => less(xor(a, exactly(width.sign_bit())), xor(b, exactly(width.sign_bit())))
  }

  truncate(whole, width.bits)
}

pub fn plain_extract(known: Known, field: Field) -> Known {
  truncate(sign_extend(shift_right(known, field.offset), field.length), field.extent)
}

fn truncate(known: Known, count: BitCount) -> Known {
  kept = low_bits(count)
  from_masks(known.zeros | ~kept, known.ones & kept, known.repeats & kept)
}

fn invert(known: Known) -> Known { from_masks(known.ones, known.zeros, known.repeats & ~1) }

fn shift_left(known: Known, by: Position) -> Known {
  from_masks((known.zeros <<% by) | low_bits(by), known.ones <<% by, known.repeats <<% by)
}

fn shift_right(known: Known, by: Position) -> Known {
  from_masks(~(known.max() >> by), known.ones >> by, (known.repeats >> by) & ~1)
}

fn shift_right_signed(known: Known, by: Position) -> Known {
  repeats = ~(~known.repeats >> by) & ~1
  from_masks(shift_signed(known.zeros, by), shift_signed(known.ones, by), repeats)
}

fn sign_extend(known: Known, count: BitCount) -> Known {
  shift_right_signed(shift_left(known, 64 - count), 64 - count)
}

fn signed_size(known: Known, width: Width) -> BitCount {
  ((~known.repeats & width.mask) | 1).bit_width()
}

// A carry can only grow as the operands do. So it's known wherever it's the same in the sum of the
// smallest operands and in the sum of the largest.
fn sum(a: Known, b: Known, carry: Bool) -> Known {
  least = a.min() +% b.min() +% u64(carry)
  most = a.max() +% b.max() +% u64(carry)
  settled = a.mask() & b.mask() & ~(least ^ most)

  // Where both operands repeat, the carry settles after one bit, and then the sum repeats too.
  // Bit 0 is left out, since the carry into it comes from no bit below.
  repeats = a.repeats & b.repeats & ~1
  from_masks(~least & settled, least & settled, repeats & (repeats <<% 1))
}

fn xor(a: Known, b: Known) -> Known {
  settled = a.mask() & b.mask()
  from_masks(~(a.ones ^ b.ones) & settled, (a.ones ^ b.ones) & settled, a.repeats & b.repeats)
}

fn product(a: Known, b: Known, width: Width) -> Known {
  // An operand's lowest unknown bit is moved up by the zeros at the bottom of the other.
  first_unknown = min(
    (~a.mask()).trailing_zeros() + b.max().trailing_zeros(),
    (~b.mask()).trailing_zeros() + a.max().trailing_zeros(),
  )
  settled = low_bits(min(first_unknown, 64))
  low = a.ones *% b.ones
  high = if a.max().checked_mul(b.max()) is some(most) { at_most(most) } else { unknown }
  signed_size = min(signed_size(a, width) + signed_size(b, width), 64)
  from_masks(high.zeros | (~low & settled), low & settled, width.mask & ~low_bits(signed_size))
}

fn quotient(a: Known, b: Known) -> Known {
  if b.max() == 0 { return exactly(0) }
  if b.min() == 0 { return at_most(a.max()) }
  between(a.min() / b.max(), a.max() / b.min())
}

fn remainder(a: Known, b: Known) -> Known {
  if b.max() == 0 or a.max() < b.min() { return a }
  if a.constant() is some(x) and b.constant() is some(y) { return exactly(x % y) }
  high = at_most(if b.min() == 0 { a.max() } else { min(a.max(), b.max() - 1) })

  // Taking away a multiple of 2^n leaves the low n bits alone.
  untouched = low_bits(b.max().trailing_zeros())
  from_masks(high.zeros | (a.zeros & untouched), a.ones & untouched)
}

fn at_most(most: u64) -> Known { between(0, most) }

// The numbers in a range all start with the bits that its two ends share.
fn between(least: u64, most: u64) -> Known {
  settled = ~low_bits((least ^ most).bit_width())
  from_masks(~least & settled, least & settled)
}

// Follows a barrel shifter, in which each bit of the amount switches on one fixed shift.
inline fn shift(
  value: Known,
  amount: Known,
  width: Width,
  shift_by: fn(Known, Position) -> Known,
) -> Known {
  var known = shift_by(value, shift_amount(width, amount.min()))
  doubtful = shift_amount(width, ~amount.mask())
  if doubtful == 0 { return known }
  for stage in 0..6 {
    if doubtful & (1 << stage) != 0 { known = known.merge(shift_by(known, 1 << stage)) }
  }

  known
}

fn equal(a: Known, b: Known) -> Known {
  if (a.ones & b.zeros) | (a.zeros & b.ones) != 0 { return exactly(0) }
  if ~(a.mask() & b.mask()) == 0 { exactly(1) } else { at_most(1) }
}

fn less(a: Known, b: Known) -> Known {
  if a.max() < b.min() { return exactly(1) }
  if a.min() >= b.max() { exactly(0) } else { at_most(1) }
}
