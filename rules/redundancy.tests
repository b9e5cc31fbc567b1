import random

import ./samples { random_fact }
import ../testing/generate { random_field, random_word }

test "an operand can stand in for a redundant instruction" (seed: u32) {
  var rng = random.new(seed)
  for width in Width.all {
    for _ in 0..100 {
      (x, y, needed) = (random_word(edit rng), random_word(edit rng), random_word(edit rng))
      (a, b) = (random_fact(edit rng, x), random_fact(edit rng, y))
      for operator in Operator.all {
        answer = operator.apply(width, x, y) & needed
        if keeps_left(operator, width, a, b, needed) { expect x & needed == answer }
        if keeps_right(operator, width, a, b, needed) { expect y & needed == answer }
      }

      field = random_field(edit rng, width)
      if keeps_operand(field, a, needed) { expect x & needed == field.extract(x) & needed }
    }
  }
}

test "a source can stand in for a field that's shifted back" (
  seed: u32,
  width: Width,
  field_width: Width,
) {
  var rng = random.new(seed)
  for _ in 0..500 {
    (field, x, needed) =
      (random_field(edit rng, field_width), random_word(edit rng), random_word(edit rng))
    amount = if rng.chance(0.8) { u64(field.offset) } else { random_word(edit rng) }
    answer = Operator.shift_left.apply(width, field.extract(x), amount)
    (source, outcome) = (random_fact(edit rng, x), random_fact(edit rng, answer))
    if restores_source(field, width, amount, source, outcome, needed) {
      expect x & needed == answer & needed
    }
  }
}
