import random

import ./samples { random_fact }
import ../testing/generate { random_field, random_word }
import ../testing/plain/rules { plain_extract, plain_result }

test "a result fits what's known of it" (seed: u32) {
  var rng = random.new(seed)
  for operator in Operator.all {
    for width in Width.all {
      for _ in 0..20 {
        (x, y) = (random_word(edit rng), random_word(edit rng))
        known = known_result(operator, width, random_fact(edit rng, x), random_fact(edit rng, y))
        expect known.admits(operator.apply(width, x, y))
        expect known_result(operator, width, exactly(x), exactly(y))
          == exactly(operator.apply(width, x, y))
      }
    }
  }
}

test "the rules give just what the plain ones do" (seed: u32) {
  var rng = random.new(seed)
  for width in Width.all {
    for _ in 0..20 {
      (x, y) = (random_word(edit rng), random_word(edit rng))
      (a, b) = (random_fact(edit rng, x), random_fact(edit rng, y))
      for operator in Operator.all {
        expect known_result(operator, width, a, b) == plain_result(operator, width, a, b)
      }

      field = random_field(edit rng, width)
      expect a.extract(field) == plain_extract(a, field)
    }
  }
}

test "knowing less of the operands never means knowing more of the result" (seed: u32) {
  var rng = random.new(seed)
  for width in Width.all {
    for _ in 0..20 {
      (x, y) = (random_word(edit rng), random_word(edit rng))
      (a, b) = (random_fact(edit rng, x), random_fact(edit rng, y))
      (vague_a, vague_b) = (a.merge(random_fact(edit rng, x)), b.merge(random_fact(edit rng, y)))
      for operator in Operator.all {
        vague = known_result(operator, width, vague_a, vague_b)
        expect vague.merge(known_result(operator, width, a, b)) == vague
      }
    }
  }
}

// Each of the 81 ways to know four bits at some position, with all the words that fit it.
fn small_facts(position: Position) -> List<(Known, List<u64>)> {
  words = List.filled_by(16, n => u64(n) << position)
  var facts = List<(Known, List<u64>)>()
  for ones in words {
    for possible in words {
      if ones & ~possible != 0 { continue }
      facts.push(
        (
          from_masks(~possible, ones),
          words.filter(word => word & ones == ones and word & ~possible == 0),
        )
      )
    }
  }

  facts
}

// The plain version tries every pair of operands, and sees which bits never change.
test "the rules agree with trying every input" {
  operator = each(Operator.all)
  (position, width) = each((0, Width.w8), (4, Width.w8), (60, Width.w64))
  rights = small_facts(each(0, position))
  for (a, xs) in small_facts(position) {
    for (b, ys) in rights {
      var seen = unreached
      for x in xs {
        for y in ys { seen = seen.merge(exactly(operator.apply(width, x, y))) }
      }

      known = known_result(operator, width, a, b)
      expect known.merge(seen) == known
      if operator is not :multiply | :divide | :remainder { expect known.mask() == seen.mask() }
    }
  }
}

test "products and quotients keep their sizes and their low zeros" {
  byte = unknown.truncate(8)
  expect known_result(:multiply, :w64, byte, exactly(12)).max() == 0xffc
  expect known_result(:divide, :w64, byte, exactly(10)).max() == 31
  expect known_result(:remainder, :w64, unknown.shift_left(1), exactly(10)).max() == 14

  signed_byte = unknown.sign_extend(8)
  expect known_result(:multiply, :w64, signed_byte, signed_byte).signed_size(:w64) == 16
  expect known_result(:subtract, :w64, signed_byte, signed_byte).signed_size(:w64) == 9
}
