import random

import ./samples { random_fact }
import ../testing/generate { random_field, random_word }

test "a narrowed operator gets the needed bits right" (seed: u32) {
  var rng = random.new(seed)
  for width in Width.all {
    for _ in 0..50 {
      (x, y, needed) = (random_word(edit rng), random_word(edit rng), random_word(edit rng))
      (a, b) = (random_fact(edit rng, x), random_fact(edit rng, y))
      for operator in Operator.all {
        answer = operator.apply(width, x, y)
        simpler = without_sign(operator, width, a, b, needed)
        narrower =
          narrowest_width(simpler, width, a, b, needed & random_fact(edit rng, answer).max())
        expect narrower.bits <= width.bits
        expect simpler.apply(narrower, x, y) & needed == answer & needed
      }
    }
  }
}

test "a narrowed field gets the needed bits right" (seed: u32, width: Width) {
  var rng = random.new(seed)
  for _ in 0..50 {
    (field, x, needed) =
      (random_field(edit rng, width), random_word(edit rng), random_word(edit rng))
    live = needed & random_fact(edit rng, field.extract(x)).max()
    expect narrowest_field(field, live).extract(x) & needed == field.extract(x) & needed
  }
}
