import random

import ../testing/generate { pick, random_field, random_word }

// Each bit of these results is zero or a copy of one bit of the input. So two of them that agree on
// these words agree on all.
const single_bits: List<u64> = List.filled_by(64, at => u64(1) << at)

test "a merged field extracts what the two instructions did" (seed: u32, width: Width) {
  var rng = random.new(seed)
  for turn in 0..40 {
    needed = if turn < 20 { u64.max_value() } else { random_word(edit rng) }
    outer_width = pick(edit rng, Width.all)
    (outer, inner) = (random_field(edit rng, outer_width), random_field(edit rng, width))
    if through_field(outer, inner, needed) is some(merged) {
      expect single_bits.all(
        x => merged.extract(x) & needed == outer.extract(inner.extract(x)) & needed
      )
    }

    constant = random_word(edit rng)
    for operator in Operator.all {
      if as_field(operator, width, constant) is some(field) {
        expect single_bits.all(x => field.extract(x) == operator.apply(width, x, constant))
      }

      if through_operator(outer, operator, width, constant, needed) is some(merged) {
        expect single_bits.all(
          x => merged.extract(x) & needed
            == outer.extract(operator.apply(width, x, constant)) & needed
        )
      }
    }
  }
}
