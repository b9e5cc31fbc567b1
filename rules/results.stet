// The forward rules: what's known of an operator's result, given what's known of its operands.

part proofs/sums
part proofs/shifts
part proofs/quotients
part proofs/products
part proofs/monotone
part proofs/monotone_shifts

must only panic explicitly

import ./known { Known, exactly, from_masks, unknown, unreached, within, within_is_right }
import ./proofs/stages { Stages, applied, one_more_stage, stages_cover_the_amount }
import ../machine/operations { Field, Operator }
import ../machine/word {
  BitCount, Position, Width, low_bits, shift_amount, shift_signed, sign_extend,
}

// The common operators are worked out in line. Their low bits only depend on their operands' low
// bits, so only the result has to be cut to the width.
pub inline fn known_result(operator: Operator, width: Width, a: Known, b: Known) -> Known {
  claim never panics
  claim terminates

  match operator {
    :add => sum(a, b, false, width.mask)
    :subtract => sum(a, Known { ..b, zeros: b.ones, ones: b.zeros }, true, width.mask)
    :bit_and => within(width.mask, a.zeros | b.zeros, a.ones & b.ones, a.repeats & b.repeats)
    :bit_or => within(width.mask, a.zeros & b.zeros, a.ones | b.ones, a.repeats & b.repeats)
    :bit_xor => xor(a, b, width.mask)
    :shift_left if is_fixed(b, width) => {
      by = shift_amount(width, b.ones)
      within(width.mask, ~(a.max() <<% by), a.ones <<% by, a.repeats <<% by)
    }
    :shift_right if is_fixed(b, width) => {
      by = shift_amount(width, b.ones)
      within(width.mask >> by, a.zeros >> by, a.ones >> by, (a.repeats >> by) & ~1)
    }
    :shift_right_signed if is_fixed(b, width) => {
      by = shift_amount(width, b.ones)
      a.extended(by, width.bits - by, width.mask)
    }
    :less => less(a, b, width.mask)
    else => uncommon_result(operator, width, a, b)
  }
}

inline fn is_fixed(amount: Known, width: Width) -> Bool { shift_amount(width, ~amount.mask()) == 0 }

simd fn uncommon_result(operator: Operator, width: Width, left: Known, right: Known) -> Known {
  a = left.truncate(width.bits)
  b = right.truncate(width.bits)
  whole = match operator {
    :multiply => product(a, b, width)
    :divide => quotient(a, b)
    :remainder => remainder(a, b)
    :shift_left => shift(:left, a, b, width)
    :shift_right => shift(:right, a, b, width)
    :shift_right_signed => shift(:right_signed, a.sign_extend(width.bits), b, width)
    :equal => equal(a, b)
    :less_signed => {
      sign = exactly(width.sign_bit())
      less(xor(a, sign, width.mask), xor(b, sign, width.mask), width.mask)
    }
    else => panic("known_result handles the other operators")
  }

  whole.truncate(width.bits)
}

pub inline fn known_load(width: Width) -> Known { from_masks(~width.mask, 0) }

// What's known of a select's result.
pub fn known_choice(condition: Known, a: Known, b: Known) -> Known {
  first = if condition.max() != 0 { a } else { unreached }
  second = if condition.min() == 0 { b } else { unreached }
  first.merge(second)
}

// A carry can only grow as the operands do. So it's known wherever it's the same in the sum of the
// smallest operands and in the sum of the largest.
inline fn sum(a: Known, b: Known, carry: Bool, kept: u64) -> Known {
  least = a.min() +% b.min() +% u64(carry)
  most = a.max() +% b.max() +% u64(carry)
  settled = a.mask() & b.mask() & ~(least ^ most)

  // Where both operands repeat, the carry settles after one bit, and then the sum repeats too.
  // Bit 0 is left out, since the carry into it comes from no bit below.
  repeats = a.repeats & b.repeats & ~1
  within(kept, ~least & settled, least & settled, repeats & (repeats <<% 1))
}

inline fn xor(a: Known, b: Known, kept: u64) -> Known {
  settled = a.mask() & b.mask()
  within(kept, ~(a.ones ^ b.ones) & settled, (a.ones ^ b.ones) & settled, a.repeats & b.repeats)
}

fn product(a: Known, b: Known, width: Width) -> Known {
  // An operand's lowest unknown bit is moved up by the zeros at the bottom of the other.
  first_unknown = min(
    (~a.mask()).trailing_zeros() + b.max().trailing_zeros(),
    (~b.mask()).trailing_zeros() + a.max().trailing_zeros(),
  )
  settled = low_bits(min(first_unknown, 64))
  low = a.ones *% b.ones
  high = if a.max().checked_mul(b.max()) is some(most) { at_most(most) } else { unknown }
  signed_size = min(a.signed_size(width) + b.signed_size(width), 64)
  from_masks(high.zeros | (~low & settled), low & settled, width.mask & ~low_bits(signed_size))
}

fn quotient(a: Known, b: Known) -> Known {
  if b.max() == 0 { return exactly(0) }
  if b.min() == 0 { return at_most(a.max()) }
  between(a.min() / b.max(), a.max() / b.min())
}

fn remainder(a: Known, b: Known) -> Known {
  if b.max() == 0 or a.max() < b.min() { return a }
  if a.constant() is some(x) and b.constant() is some(y) { return exactly(x % y) }
  high = at_most(if b.min() == 0 { a.max() } else { min(a.max(), b.max() - 1) })

  // Taking away a multiple of 2^n leaves the low n bits alone.
  untouched = low_bits(b.max().trailing_zeros())
  from_masks(high.zeros | (a.zeros & untouched), a.ones & untouched)
}

fn at_most(most: u64) -> Known { between(0, most) }

// The numbers in a range all start with the bits that its two ends share.
fn between(least: u64, most: u64) -> Known {
  settled = ~low_bits((least ^ most).bit_width())
  from_masks(~least & settled, least & settled)
}

type Direction = left | right | right_signed

// Follows a barrel shifter, in which each bit of the amount switches on one fixed shift.
inline fn shift(direction: Direction, value: Known, amount: Known, width: Width) -> Known {
  spec least = shift_by(direction, value, shift_amount(width, amount.min()))
  claim result == after_stages(direction, least, shift_amount(width, ~amount.mask()), 6)

  var known = shift_by(direction, value, shift_amount(width, amount.min()))
  doubtful = shift_amount(width, ~amount.mask())
  if doubtful == 0 { return known }
  for stage in 0..6 {
    invariant known == after_stages(direction, least, doubtful, stage)

    if doubtful & (1 << stage) != 0 { known = known.merge(shift_by(direction, known, 1 << stage)) }
  }

  known
}

inline fn shift_by(direction: Direction, known: Known, by: Position) -> Known {
  match direction {
    :left => known.shift_left(by)
    :right => known.shift_right(by)
    :right_signed => known.shift_right_signed(by)
  }
}

fn equal(a: Known, b: Known) -> Known {
  if (a.ones & b.zeros) | (a.zeros & b.ones) != 0 { return exactly(0) }
  if ~(a.mask() & b.mask()) == 0 { exactly(1) } else { at_most(1) }
}

inline fn less(a: Known, b: Known, kept: u64) -> Known {
  claim every x: u64 {
    every y: u64 {
      if a.admits(x) and b.admits(y) { result.admits(u64(x & kept < y & kept)) }
    }
  }

  if a.max() & kept < b.min() & kept { return exactly(1) }
  if a.min() & kept >= b.max() & kept { exactly(0) } else { at_most(1) }
}
