// What one side of a branch teaches. A lesson is a fact that holds on that side, beside whatever
// was known before. It's `unreached` if the side can't be taken.

part proofs/lesson_laws

must not panic

import ./known { Known, exactly, unknown, unreached }
import ../machine/operations { Field, Operator }
import ../machine/word { Position, Width, low_bits, shift_amount, sign_extend }

// What's learned of the condition itself.
pub inline fn condition_lesson(is_yes: Bool, condition: Known) -> Known {
  claim every word: u64 {
    if condition.admits(word) and (word != 0) == is_yes { result.admits(word) }
  }

  if is_yes { difference_lesson(:w64, condition, exactly(0)) } else { exactly(0) }
}

// How one operand of a comparison stands to the other.
pub type Relation = same | different | below | at_most | signed_below | signed_at_least

pub spec fn Relation.holds(self, width: Width, own: u64, other: u64) -> Bool {
  match self {
    :same => Operator.equal.apply(width, own, other) != 0
    :different => Operator.equal.apply(width, own, other) == 0
    :below => Operator.less.apply(width, own, other) != 0
    :at_most => Operator.less.apply(width, other, own) == 0
    :signed_below => Operator.less_signed.apply(width, own, other) != 0
    :signed_at_least => Operator.less_signed.apply(width, own, other) == 0
  }
}

pub inline fn left_relation(operator: Operator, is_true: Bool) -> Relation? {
  match operator {
    :equal => if is_true { :same } else { :different }
    :less if is_true => :below
    :less_signed => if is_true { :signed_below } else { :signed_at_least }
    else => none
  }
}

pub inline fn right_relation(operator: Operator, is_true: Bool) -> Relation? {
  match operator {
    :equal => if is_true { :same } else { :different }
    :less if not is_true => :at_most
    else => none
  }
}

pub proof fn relations_are_right(operator: Operator, width: Width, x: u64, y: u64) {
  spec is_true = operator.apply(width, x, y) != 0
  claim if left_relation(operator, is_true) is some(relation) { relation.holds(width, x, y) }
  claim if right_relation(operator, is_true) is some(relation) { relation.holds(width, y, x) }
}

// What's learned of an operand of a comparison, given what's known of it and of the other.
pub inline fn relation_lesson(relation: Relation, width: Width, own: Known, other: Known) -> Known {
  claim every x: u64 {
    every y: u64 {
      if own.admits(x) and other.admits(y) and relation.holds(width, x, y) { result.admits(x) }
    }
  } by {
    each_relation_teaches(relation, width, own, other, x, y)
  }

  // A test of the sign teaches each bit that's known to be a copy of it, and no other.
  claim every at: Position {
    if relation is :signed_below | :signed_at_least and other.max() & width.mask == 0 {
      has_bit(result.mask(), at) == is_copy_of_sign(own, width, at)
    }
  } by {
    prove has_bit(sign_bits(width, own), at) == is_copy_of_sign(own, width, at) by bits
  }

  most = other.max() & width.mask
  match relation {
    :same => other.only(width.mask)
    :different => difference_lesson(width, own, other)
    :below => if most == 0 { unreached } else { limit_lesson(width, most - 1) }
    :at_most => limit_lesson(width, most)
    :signed_below if most == 0 => Known { ..unknown, ones: sign_bits(width, own) }
    :signed_at_least if most == 0 => Known { ..unknown, zeros: sign_bits(width, own) }
    :signed_below | :signed_at_least => unknown
  }
}

// Whether each bit above this one repeats the one below it, as far as the width goes.
spec fn is_copy_of_sign(known: Known, width: Width, at: Position) -> Bool {
  at < width.bits and width.mask & ~low_bits(at + 1) & ~known.repeats == 0
}

inline fn sign_bits(width: Width, known: Known) -> u64 {
  width.mask & ~low_bits(known.signed_size(width) - 1)
}

inline fn difference_lesson(width: Width, own: Known, other: Known) -> Known {
  may_differ = width.mask & ~((own.zeros & other.zeros) | (own.ones & other.ones))
  if may_differ == 0 { return unreached }
  if may_differ & (may_differ - 1) != 0 { return unknown }
  Known { ..unknown, zeros: other.ones & may_differ, ones: other.zeros & may_differ }
}

inline fn limit_lesson(width: Width, most: u64) -> Known {
  Known { ..unknown, zeros: width.mask & ~low_bits(most.bit_width()) }
}

// What a lesson about an `and` teaches of one operand, given what's known of the other.
pub inline fn before_mask(width: Width, lesson: Known, mask: Known) -> Known {
  claim every x: u64 {
    every y: u64 {
      if mask.admits(y) and lesson.admits(Operator.bit_and.apply(width, x, y)) { result.admits(x) }
    }
  }

  lesson.only(mask.ones & width.mask)
}

// What a lesson about a `shr` teaches of the value that's shifted.
pub inline fn before_shift(width: Width, lesson: Known, amount: Known) -> Known {
  claim every x: u64 {
    every y: u64 {
      if amount.admits(y) and lesson.admits(Operator.shift_right.apply(width, x, y)) {
        result.admits(x)
      }
    }
  } by {
    a_fixed_amount_is_known(width, amount, y)
    a_shift_teaches(width, lesson, x, shift_amount(width, y))
  }

  if shift_amount(width, ~amount.mask()) != 0 { return unknown }
  moved_up(lesson, shift_amount(width, amount.ones)).only(width.mask)
}

// What a lesson about a field teaches of the value that it's taken from.
pub inline fn before_extraction(field: Field, lesson: Known) -> Known {
  claim every word: u64 {
    if lesson.admits(field.extract(word)) { result.admits(word) }
  } by {
    a_field_teaches(field, lesson, word)
  }

  moved_up(lesson.only(low_bits(field.length)), field.offset)
}

// Unlike a shift, this says nothing of the bits below.
inline fn moved_up(lesson: Known, by: Position) -> Known {
  Known {
    zeros: lesson.zeros <<% by,
    ones: lesson.ones <<% by,
    repeats: (lesson.repeats & ~1) <<% by,
  }
}
