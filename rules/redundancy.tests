import random

import ./samples { random_fact }
import ../testing/generate { random_field, random_word }

test "an operand can stand in for a redundant instruction" (seed: u32) {
  var rng = random.new(seed)
  for width in Width.all {
    for _ in 0..100 {
      (x, y, needed) = (random_word(edit rng), random_word(edit rng), random_word(edit rng))
      (a, b) = (random_fact(edit rng, x), random_fact(edit rng, y))
      for operator in Operator.all {
        answer = operator.apply(width, x, y) & needed
        if keeps_left(operator, width, a, b, needed) { expect x & needed == answer }
        if keeps_right(operator, width, a, b, needed) { expect y & needed == answer }
      }

      field = random_field(edit rng, width)
      if keeps_operand(field, a, needed) { expect x & needed == field.extract(x) & needed }
    }
  }
}
