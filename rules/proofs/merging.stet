// Why a merged field gives the needed bits that the instructions that it replaces did.

part of fields

pub proof fn a_shift_or_mask_is_its_field(operator: Operator, width: Width, constant: u64, x: u64) {
  claim if as_field(operator, width, constant) is some(field) {
    field.extract(x) == operator.apply(width, x, constant)
  }

  spec by = shift_amount(width, constant)
  match operator {
    :shift_left | :shift_right => right_shift_is_a_field(width, x, by)
    :shift_right_signed => signed_shift_is_a_field(width, x, by)
    :bit_and => {
      mask_merges(Field.unsigned(0, width.bits), constant, x)
      low_field_is_a_mask(width, x, constant)
    }
    else => {}
  }
}

proof fn right_shift_is_a_field(width: Width, x: u64, by: Position) {
  require by < width.bits
  claim Field.unsigned(by, width.bits - by).extract(x)
    == ((x & width.mask) >> by) & width.mask by bits
}

proof fn signed_shift_is_a_field(width: Width, x: u64, by: Position) {
  require by < width.bits
  claim Field.signed(by, width.bits - by, width).extract(x)
    == shift_signed(sign_extend(x & width.mask, width.bits), by) & width.mask by bits
}

proof fn low_field_is_a_mask(width: Width, x: u64, y: u64) {
  claim Field.unsigned(0, width.bits).extract(x & y) == Operator.bit_and.apply(width, x, y) by bits
  claim x & (y & width.mask) == Operator.bit_and.apply(width, x, y) by bits
}

pub proof fn a_field_merges_with_an_operator(
  outer: Field,
  operator: Operator,
  width: Width,
  constant: u64,
  needed: u64,
  x: u64,
) {
  claim if through_operator(outer, operator, width, constant, needed) is some(field) {
    field.extract(x) & needed == outer.extract(operator.apply(width, x, constant)) & needed
  }

  match operator {
    :bit_and => {
      mask_merges(outer, constant & width.mask, x)
      low_field_is_a_mask(width, x, constant)
    }
    :shift_left => if through_mask(outer, width.mask) is some(inside) {
      spec by = shift_amount(width, constant)
      mask_merges(outer, width.mask, x <<% by)
      left_shift_merges(inside, by, x)
      left_shift_ignores_high_bits(width, x, by)
    }
    else => if as_field(operator, width, constant) is some(inner) {
      a_shift_or_mask_is_its_field(operator, width, constant, x)
      two_fields_merge(outer, inner, needed, x)
    }
  }
}

proof fn left_shift_ignores_high_bits(width: Width, x: u64, by: Position) {
  claim ((x & width.mask) <<% by) & width.mask == (x <<% by) & width.mask by bits
}

pub proof fn two_fields_merge(outer: Field, inner: Field, needed: u64, x: u64) {
  claim if through_field(outer, inner, needed) is some(field) {
    field.extract(x) & needed == outer.extract(inner.extract(x)) & needed
  }

  if through_field(outer, inner, needed) is some(field) {
    a_merged_field_agrees(outer, inner, field, needed, x)
  }
}

proof fn a_merged_field_agrees(outer: Field, inner: Field, merged: Field, needed: u64, x: u64) {
  require through_field(outer, inner, needed) == merged
  claim merged.extract(x) & needed == outer.extract(inner.extract(x)) & needed

  if through_mask(outer, low_bits(inner.extent)) is some(inside) {
    mask_merges(outer, low_bits(inner.extent), inner.extract(x))
    field_ends_in_the_mask(outer, inner.extent)
    spec (new, given) = (merged.extract(x), outer.extract(inner.extract(x)))
    prove given == inside.extract(inner.extract(x))
    spec at = first_difference(new & needed, given & needed)
    both_copy_the_same_bit(outer, inside, inner, merged, needed, at)

    // Each field's bit there is a copy of one bit of its operand.
    bit_of_field(merged, x, at)
    bit_of_field(inside, inner.extract(x), at)
  }
}

spec fn copied_bit(field: Field, at: Int) -> Int { field.offset + min(at, field.length - 1) }

proof fn both_copy_the_same_bit(
  outer: Field,
  inside: Field,
  inner: Field,
  merged: Field,
  needed: u64,
  at: Position,
) {
  require through_mask(outer, low_bits(inner.extent)) == inside
  require through_field(outer, inner, needed) == merged
  claim copied_bit(merged, at) == copied_bit(inner, copied_bit(inside, at))
  claim if has_bit(needed, at) { (at < merged.extent) == (at < inside.extent) }

  spec start = min(inside.offset, inner.length - 1)
  if start + inside.length > inner.length {
    a_needed_bit_stays_filled(inner.offset + start, inner.length - start, inside.extent, needed, at)
  }
}

proof fn a_needed_bit_stays_filled(
  offset: Position,
  length: BitCount,
  extent: BitCount,
  needed: u64,
  at: Position,
) {
  require 0 < length < extent, offset + length <= 64
  claim if signed_field(offset, length, extent, needed) is some(field) and has_bit(needed, at) {
    (at < field.extent) == (at < extent)
  }
}

proof fn field_ends_in_the_mask(outer: Field, count: BitCount) {
  claim if through_mask(outer, low_bits(count)) is some(field) {
    field.offset + field.length <= count
  }

  spec length = ((low_bits(count) >> outer.offset) & low_bits(outer.length)).bit_width()
  prove length == 0 or outer.offset + length <= count by bits
}

proof fn left_shift_merges(outer: Field, by: Position, x: u64) {
  claim if through_left_shift(outer, by) is some(field) {
    field.extract(x) == outer.extract(x <<% by)
  }

  if through_left_shift(outer, by) is some(field) {
    spec at = first_difference(field.extract(x), outer.extract(x <<% by))
    bit_of_field(outer, x <<% by, at)
  }
}

proof fn mask_merges(outer: Field, mask: u64, x: u64) {
  claim if through_mask(outer, mask) is some(field) { field.extract(x) == outer.extract(x & mask) }

  if through_mask(outer, mask) is some(field) {
    spec at = first_difference(field.extract(x), outer.extract(x & mask))
    spec inside = min(at, outer.length - 1)
    prove (mask >> outer.offset) & low_bits(outer.length) == low_bits(field.length)
    masked_word_is_short(mask >> outer.offset, outer.length)
    bit_of_field(field, x, at)
    bit_of_field(outer, x & mask, at)
    bit_of_and(x, mask, outer.offset + inside)
    bit_of_and(mask >> outer.offset, low_bits(outer.length), inside)
    bit_of_right_shift(mask, outer.offset, inside)
    bit_of_low_bits(outer.length, inside)
    bit_of_low_bits(field.length, inside)
  }
}

proof fn masked_word_is_short(word: u64, count: BitCount) {
  claim (word & low_bits(count)).bit_width() <= count by bits
}
