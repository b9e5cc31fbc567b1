// Picks the narrowest instruction that gets the needed bits right.

must not panic

import ./known { Known }
import ./needs { shifted_needs }
import ../machine/operations { Field, Operator }
import ../machine/word { Width, low_bits, shift_amount }

// `live` is the needed bits of the result, less those that are known to be zero. A narrower
// instruction gets those right for free, by clearing the rest of its result.
pub inline fn narrowest_width(
  operator: Operator,
  width: Width,
  left: Known,
  right: Known,
  live: u64,
) -> Width {
  // A narrower shift would take its amount modulo a smaller number.
  farthest = u64(1) << shift_amount(width, right.max())

  // A signed number fits in any width above which its bits all repeat.
  unsigned = (left.max() | right.max()) & width.mask
  signed = ~(left.repeats & right.repeats) & width.mask

  involved = match operator {
    :add | :subtract | :multiply | :bit_and | :bit_or | :bit_xor => live
    :divide | :remainder => unsigned
    :shift_left => live | farthest
    :shift_right => (shifted_needs(operator, width, right, live) & left.max()) | farthest
    :shift_right_signed => live | ~left.repeats | farthest
    :equal | :less => min(unsigned, signed)
    :less_signed => signed
  }

  width_holding(involved & width.mask)
}

// Replaces a signed operator whose sign makes no difference. The unsigned one narrows further, and
// more of its result is known.
pub inline fn without_sign(
  operator: Operator,
  width: Width,
  left: Known,
  right: Known,
  needed: u64,
) -> Operator {
  match operator {
    :shift_right_signed => {
      filled = width.mask & ~(width.mask >> shift_amount(width, right.max()))
      if left.zeros & width.sign_bit() != 0 or needed & filled == 0 {
        :shift_right
      } else {
        operator
      }
    }
    :less_signed if left.zeros & right.zeros & width.sign_bit() != 0 => :less
    else => operator
  }
}

pub inline fn narrowest_field(field: Field, live: u64) -> Field {
  extended = live & low_bits(field.extent) & ~low_bits(field.length)
  if extended == 0 { return Field.unsigned(field.offset, field.length) }
  Field.signed(field.offset, field.length, width_holding(extended))
}

pub inline fn width_holding(bits: u64) -> Width {
  claim bits & ~result.mask == 0
  claim every width: Width {
    if bits & ~width.mask == 0 { result.bits <= width.bits }
  }

  widths_by_size[bits.bit_width()]
}

const widths_by_size: List<Width> =
  List.filled_by(65, size => Width.all.first_where(width => size <= width.bits) else :w64)
