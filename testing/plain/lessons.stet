// What a side of a branch teaches, worked out a bit at a time, for the tests to compare with.

import ../../machine/ssa { Instruction, Value }
import ../../machine/word { Width, low_bits }
import ../../rules/known { Known, exactly, unknown, unreached }

pub data Lesson { value: Value, known: Known }

pub fn plain_lessons(
  code: [Instruction],
  condition: Value,
  is_yes: Bool,
  known: fn(Value) -> Known,
) -> List<Lesson> {
  possible = known(condition).max()
  var lessons: List<Lesson> = [
    Lesson {
      value: condition,
      known: match (is_yes, possible.count_ones()) {
        (false, _) => exactly(0)
        (true, 0) => unreached
        (true, 1) => Known { ..unknown, ones: possible }
        else => unknown
      },
    },
  ]

  lessons.append(from_test(code, condition, is_yes, known))
  earlier = lessons.flat_map(lesson => step_back(code[Int(lesson.value)], lesson.known, known))
  (lessons + earlier).filter(
    lesson => lesson.known != unknown
      and (lesson.value == condition or code[Int(lesson.value)] is not :constant(_))
  )
}

// The test is itself the first of up to five comparisons, each of which negates the next.
fn from_test(
  code: [Instruction],
  test: Value,
  is_true: Bool,
  known: fn(Value) -> Known,
) -> List<Lesson> {
  var chain: List<Instruction> = [code[Int(test)]], lessons = List<Lesson>()
  while chain.size < 5
      and chain.last() is some(:binary(:equal, _, negated, zero))
      and code[Int(zero)] is :constant(0) {
    chain.push(code[Int(negated)])
  }

  for depth, comparison in chain {
    lessons.append(from_comparison(comparison, is_true == (depth % 2 == 0), known))
  }

  lessons
}

fn from_comparison(test: Instruction, is_true: Bool, known: fn(Value) -> Known) -> List<Lesson> {
  :binary(operator, width, x, y) = test else return []
  (a, b) = (known(x), known(y))
  (of_x, of_y) = match (operator, is_true) {
    (:equal, true) => (matching(b, width.mask, 0), matching(a, width.mask, 0))
    (:equal, false) => (differing(width, a, b), differing(width, b, a))
    (:less, true) if b.max() & width.mask == 0 => (unreached, unknown)
    (:less, true) => (at_most(width, (b.max() & width.mask) - 1), unknown)
    (:less, false) => (unknown, at_most(width, a.max() & width.mask))
    (:less_signed, _) if b.max() & width.mask != 0 => (unknown, unknown)
    (:less_signed, true) => (Known { ..unknown, ones: sign_and_copies(width, a) }, unknown)
    (:less_signed, false) => (Known { ..unknown, zeros: sign_and_copies(width, a) }, unknown)
    else => return []
  }

  [Lesson { value: x, known: of_x }, Lesson { value: y, known: of_y }]
}

fn sign_and_copies(width: Width, known: Known) -> u64 {
  var bits = width.sign_bit()
  for at in reverse 1..width.bits {
    if known.repeats & (u64(1) << at) == 0 { break }
    bits |= u64(1) << (at - 1)
  }

  bits
}

fn differing(width: Width, own: Known, other: Known) -> Known {
  bits = ((own.max() & ~other.min()) | (~own.min() & other.max())) & width.mask
  match bits.count_ones() {
    0 => unreached
    1 if other.ones & bits != 0 => Known { ..unknown, zeros: bits }
    1 if other.zeros & bits != 0 => Known { ..unknown, ones: bits }
    else => unknown
  }
}

fn at_most(width: Width, limit: u64) -> Known {
  var known = unknown
  for at in 0..width.bits {
    if u64(1) << at > limit { known.zeros |= u64(1) << at }
  }

  known
}

fn step_back(source: Instruction, lesson: Known, known: fn(Value) -> Known) -> List<Lesson> {
  match source {
    :binary(:bit_and, width, a, b) => [
      Lesson { value: a, known: matching(lesson, known(b).ones & width.mask, 0) },
      Lesson { value: b, known: matching(lesson, known(a).ones & width.mask, 0) },
    ]
    :binary(:shift_right, width, a, b) => {
      (least, most) = (known(b).min() % u64(width.bits), known(b).max() % u64(width.bits))
      if least != most { return [] }
      [Lesson { value: a, known: matching(lesson, width.mask >> least, Int(least)) }]
    }
    :extract(field, a) => [
      Lesson { value: a, known: matching(lesson, low_bits(field.length), field.offset) },
    ]
    else => []
  }
}

// What's known of a word that has these `bits` of another, `offset` places higher.
fn matching(other: Known, bits: u64, offset: Int) -> Known {
  var known = unknown
  for at in 0..64 - offset {
    (from, to) = (u64(1) << at, u64(1) << (at + offset))
    if bits & from == 0 { continue }
    has_same_neighbor = if at == 0 { offset == 0 } else { bits & (from >> 1) != 0 }
    if other.zeros & from != 0 { known.zeros |= to }
    if other.ones & from != 0 { known.ones |= to }
    if other.repeats & from != 0 and has_same_neighbor { known.repeats |= to }
  }

  known
}
