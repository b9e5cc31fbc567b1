// Why each lesson is true on its side of a branch, and only ever loses bits.

part of lessons

proof fn each_relation_teaches(
  relation: Relation,
  width: Width,
  own: Known,
  other: Known,
  x: u64,
  y: u64,
) {
  spec (most, signs) = (other.max() & width.mask, sign_bits(width, own))

  require own.admits(x), other.admits(y), relation.holds(width, x, y)

  claim if relation is :same { other.only(width.mask).admits(x) } by bits
  claim if relation is :different { difference_lesson(width, own, other).admits(x) }
  claim if relation is :below { most > 0 and limit_lesson(width, most - 1).admits(x) }
  claim if relation is :at_most { limit_lesson(width, most).admits(x) }
  claim if relation is :signed_below and most == 0 { x & signs == signs }
  claim if relation is :signed_at_least and most == 0 { x & signs == 0 }

  prove y & width.mask <= most by bits
  if relation is :below { a_limit_teaches(width, most - 1, x) }
  if relation is :at_most { a_limit_teaches(width, most, x) }
  if relation is :different { a_difference_teaches(width, own, other, x, y) }
  copies_follow_the_sign(width, own, x)
}

proof fn copies_follow_the_sign(width: Width, known: Known, word: u64) {
  spec signs = sign_bits(width, known)

  require known.admits(word)

  claim word & signs == if word & width.sign_bit() == 0 { 0 } else { signs } by bits
}

proof fn a_difference_teaches(width: Width, own: Known, other: Known, x: u64, y: u64) {
  require own.admits(x), other.admits(y), x & width.mask != y & width.mask
  claim difference_lesson(width, own, other).admits(x) by bits
}

proof fn a_limit_teaches(width: Width, most: u64, word: u64) {
  require word & width.mask <= most
  claim limit_lesson(width, most).admits(word) by bits
}

proof fn a_fixed_amount_is_known(width: Width, amount: Known, word: u64) {
  require amount.admits(word)
  claim if shift_amount(width, ~amount.mask()) == 0 {
    shift_amount(width, word) == shift_amount(width, amount.ones)
  } by bits
}

proof fn a_shift_teaches(width: Width, lesson: Known, word: u64, by: Position) {
  require lesson.admits(((word & width.mask) >> by) & width.mask)
  claim moved_up(lesson, by).only(width.mask).admits(word) by bits
}

proof fn a_field_teaches(field: Field, lesson: Known, word: u64) {
  require lesson.admits(field.extract(word))
  claim moved_up(lesson.only(low_bits(field.length)), field.offset).admits(word)

  an_extension_teaches(lesson, word >> field.offset, field.length, field.extent)
  a_move_down_teaches(lesson.only(low_bits(field.length)), word, field.offset)
}

proof fn an_extension_teaches(lesson: Known, word: u64, length: Int, extent: Int) {
  require 1 <= length <= extent <= 64, lesson.admits(sign_extend(word, length) & low_bits(extent))
  claim lesson.only(low_bits(length)).admits(word) by bits
}

proof fn a_move_down_teaches(lesson: Known, word: u64, by: Position) {
  require lesson.admits(word >> by)
  claim moved_up(lesson, by).admits(word) by bits
}

// Knowing less never teaches more. In each lemma, a and b are the facts that say less, and c and d
// are the ones that they cover.
pub proof fn conditions_are_monotone(is_yes: Bool, a: Known, c: Known) {
  require a.covers(c), not c.is_unreached()
  claim condition_lesson(is_yes, a).covers(condition_lesson(is_yes, c)) by bits
}

pub proof fn relations_are_monotone(
  relation: Relation,
  width: Width,
  a: Known,
  b: Known,
  c: Known,
  d: Known,
) {
  require a.covers(c), b.covers(d), not c.is_unreached(), not d.is_unreached()
  claim relation_lesson(relation, width, a, b).covers(relation_lesson(relation, width, c, d))

  spec (loose, tight) = (b.max() & width.mask, d.max() & width.mask)
  prove tight <= loose by bits
  match relation {
    :same => keeping_is_monotone(b, d, width.mask)
    :different => prove difference_lesson(width, a, b).covers(difference_lesson(width, c, d)) by bits
    :below => if tight > 0 { limits_are_monotone(width, loose - 1, tight - 1) }
    :at_most => limits_are_monotone(width, loose, tight)
    :signed_below | :signed_at_least => prove sign_bits(width, a) & ~sign_bits(width, c) == 0 by bits
  }
}

proof fn limits_are_monotone(width: Width, loose: u64, tight: u64) {
  require tight <= loose
  claim limit_lesson(width, loose).covers(limit_lesson(width, tight)) by bits
}

proof fn keeping_is_monotone(a: Known, c: Known, bits: u64) {
  require a.covers(c)
  claim a.only(bits).covers(c.only(bits)) by bits
}

proof fn moving_is_monotone(a: Known, c: Known, by: Position) {
  require a.covers(c)
  claim moved_up(a, by).covers(moved_up(c, by)) by bits
}

pub proof fn steps_back_are_monotone(
  width: Width,
  field: Field,
  a: Known,
  b: Known,
  c: Known,
  d: Known,
) {
  require a.covers(c), b.covers(d), not d.is_unreached()
  claim before_mask(width, a, b).covers(before_mask(width, c, d)) by bits
  claim before_shift(width, a, b).covers(before_shift(width, c, d))
  claim before_extraction(field, a).covers(before_extraction(field, c))

  spec amount = shift_amount(width, b.ones)
  prove if shift_amount(width, ~b.mask()) == 0 {
    shift_amount(width, ~d.mask()) == 0 and shift_amount(width, d.ones) == amount
  } by bits

  moving_is_monotone(a, c, amount)
  keeping_is_monotone(moved_up(a, amount), moved_up(c, amount), width.mask)

  spec inside = low_bits(field.length)

  // What is kept of the lesson then moves up to where the field was.
  moving_is_monotone(a.only(inside), c.only(inside), field.offset)
}

pub proof fn refining_is_monotone(a: Known, b: Known, c: Known, d: Known) {
  require a.covers(c), b.covers(d)
  claim a.refine(b).covers(c.refine(d)) by bits
}

// The harm to rule out: a side that a run takes is never closed, so its block is never deleted.
pub proof fn a_true_lesson_closes_no_side(before: Known, lesson: Known, word: u64) {
  require before.admits(word), lesson.admits(word)
  claim not before.refine(lesson).is_unreached()
}

// And a condition that's known to be 0, or to have a 1, always closes the other side.
pub proof fn a_known_condition_closes_a_side(is_yes: Bool, condition: Known) {
  require not condition.is_unreached()
  claim condition.refine(condition_lesson(is_yes, condition)).is_unreached()
    == if is_yes { condition.max() == 0 } else { condition.min() != 0 } by bits
}
