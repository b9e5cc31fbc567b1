// Why each lesson is true on its side of a branch.

part of lessons

proof fn each_relation_teaches(
  relation: Relation,
  width: Width,
  own: Known,
  other: Known,
  x: u64,
  y: u64,
) {
  spec most = other.max() & width.mask

  require own.admits(x), other.admits(y), relation.holds(width, x, y)

  claim if relation is :same { other.only(width.mask).admits(x) } by bits
  claim if relation is :different { difference_lesson(width, own, other).admits(x) }
  claim if relation is :below { most > 0 and limit_lesson(width, most - 1).admits(x) }
  claim if relation is :at_most { limit_lesson(width, most).admits(x) }
  claim if relation is :signed_below and most == 0 { x & width.sign_bit() == width.sign_bit() }
  claim if relation is :signed_at_least and most == 0 { x & width.sign_bit() == 0 }

  prove y & width.mask <= most by bits
  if relation is :below { a_limit_teaches(width, most - 1, x) }
  if relation is :at_most { a_limit_teaches(width, most, x) }
  if relation is :different { a_difference_teaches(width, own, other, x, y) }
}

proof fn a_difference_teaches(width: Width, own: Known, other: Known, x: u64, y: u64) {
  require own.admits(x), other.admits(y), x & width.mask != y & width.mask
  claim difference_lesson(width, own, other).admits(x) by bits
}

proof fn a_limit_teaches(width: Width, most: u64, word: u64) {
  require word & width.mask <= most
  claim limit_lesson(width, most).admits(word) by bits
}

proof fn a_fixed_amount_is_known(width: Width, amount: Known, word: u64) {
  require amount.admits(word)
  claim if shift_amount(width, ~amount.mask()) == 0 {
    shift_amount(width, word) == shift_amount(width, amount.ones)
  } by bits
}

proof fn a_shift_teaches(width: Width, lesson: Known, word: u64, by: Position) {
  require lesson.admits(((word & width.mask) >> by) & width.mask)
  claim moved_up(lesson, by).only(width.mask).admits(word) by bits
}

proof fn a_field_teaches(field: Field, lesson: Known, word: u64) {
  require lesson.admits(field.extract(word))
  claim moved_up(lesson.only(low_bits(field.length)), field.offset).admits(word)

  an_extension_teaches(lesson, word >> field.offset, field.length, field.extent)
  a_move_down_teaches(lesson.only(low_bits(field.length)), word, field.offset)
}

proof fn an_extension_teaches(lesson: Known, word: u64, length: Int, extent: Int) {
  require 1 <= length <= extent <= 64, lesson.admits(sign_extend(word, length) & low_bits(extent))
  claim lesson.only(low_bits(length)).admits(word) by bits
}

proof fn a_move_down_teaches(lesson: Known, word: u64, by: Position) {
  require lesson.admits(word >> by)
  claim moved_up(lesson, by).admits(word) by bits
}
