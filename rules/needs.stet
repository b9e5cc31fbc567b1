// The backward rules: which bits of its operands an instruction needs, to get the needed bits of
// its result right. The operands' other bits may then change in any way, all at once.
//
// So wherever a rule relies on a known bit, that bit is needed. Otherwise two masks could each be
// dropped because the other made it redundant.

part proofs/shifted_needs

must not panic

import ./known { Known }
import ./proofs/stages { Stages, applied, one_more_stage, stages_cover_the_amount }
import ../machine/operations { Field, Operator }
import ../machine/word { Position, Width, low_bits, shift_amount, shift_signed, sign_extend }

pub data Needs { left: u64, right: u64 }

pub inline fn operand_needs(
  operator: Operator,
  width: Width,
  left: Known,
  right: Known,
  needed: u64,
) -> Needs {
  wanted = needed & width.mask
  if wanted == 0 { return both(0) }
  match operator {
    :add => both(with_carries(wanted, (left.zeros & right.zeros) | (left.ones & right.ones)))
    :subtract => both(with_carries(wanted, (left.zeros & right.ones) | (left.ones & right.zeros)))
    :multiply => both(low_bits(wanted.bit_width()))
    :divide | :remainder => both(width.mask)
    :bit_and => unless_decided(wanted, left.zeros, right.zeros, left.constant() is not none)
    :bit_or => unless_decided(wanted, left.ones, right.ones, left.constant() is not none)
    :bit_xor => both(wanted)
    :shift_left | :shift_right | :shift_right_signed => Needs {
      left: shifted_needs(operator, width, right, wanted),
      right: u64(width.bits - 1),
    }
    :equal | :less | :less_signed => both(if wanted & 1 != 0 { width.mask } else { 0 })
  }
}

pub inline fn field_needs(field: Field, needed: u64) -> u64 {
  inside = low_bits(field.length)
  uses_sign = needed & low_bits(field.extent) & ~inside != 0
  ((needed & inside) | (u64(uses_sign) << (field.length - 1))) <<% field.offset
}

fn both(bits: u64) -> Needs { Needs { left: bits, right: bits } }

// Adds the bits whose carries can reach a wanted one. They run down to the first bit of `stops`,
// where the carry out doesn't depend on the carry in. Reversed, that run is itself a carry.
inline fn with_carries(wanted: u64, stops: u64) -> u64 {
  claim wanted & ~result == 0
  claim ((wanted | (result & ~stops)) >> 1) & ~result == 0

  // Reversing bits is slow, and most often the carries reach all the way down.
  below = low_bits(wanted.bit_width())
  if stops & below & ~wanted == 0 { return below }
  starts = wanted.reverse_bits()
  passes = (~stops).reverse_bits() | starts
  (((passes +% starts) ^ passes) | starts).reverse_bits()
}

// Where one operand decides a bit of an `and` or an `or`, the other isn't needed. Where both do,
// one has to be kept, and a constant is the one that costs nothing to keep.
inline fn unless_decided(wanted: u64, by_left: u64, by_right: u64, keep_left: Bool) -> Needs {
  if keep_left {
    Needs { left: wanted & (by_left | ~by_right), right: wanted & ~by_left }
  } else {
    Needs { left: wanted & ~by_right, right: wanted & (by_right | ~by_left) }
  }
}

// The bits that any possible amount would move to a wanted one.
internal inline fn shifted_needs(
  operator: Operator,
  width: Width,
  amount: Known,
  wanted: u64,
) -> u64 {
  sources = unshift(operator, width, wanted, shift_amount(width, amount.min()))
  doubtful = shift_amount(width, ~amount.mask())
  if doubtful == 0 { sources } else { unshift_any(operator, width, sources, doubtful) }
}

// Each bit of `doubtful` may or may not switch on one more shift.
fn unshift_any(operator: Operator, width: Width, wanted: u64, doubtful: Position) -> u64 {
  claim result == before_stages(operator, width, wanted, doubtful, 6)

  var sources = wanted
  for stage in 0..6 {
    if doubtful & (1 << stage) != 0 { sources |= unshift(operator, width, sources, 1 << stage) }
  }

  sources
}

inline fn unshift(operator: Operator, width: Width, wanted: u64, by: Position) -> u64 {
  if operator is :shift_left { return wanted >> by }
  uses_sign = operator is :shift_right_signed and wanted & ~(width.mask >> by) != 0
  ((wanted <<% by) & width.mask) | (if uses_sign { width.sign_bit() } else { 0 })
}
