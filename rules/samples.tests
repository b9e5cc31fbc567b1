// Random facts, for the tests of the rules.

import random { Rng }

import ./known { Known, exactly, from_masks }
import ../machine/word { all_bits }
import ../testing/generate { random_word }

// Returns a true fact about a word, which may say anything from nothing to everything.
pub fn random_fact(edit rng: Rng, word: u64) -> Known {
  whole = exactly(word)
  kept = match rng.below(3) {
    0 => all_bits
    1 => random_word(edit rng)
    else => ~random_word(edit rng)
  }

  from_masks(whole.zeros & kept, whole.ones & kept, whole.repeats & ~random_word(edit rng))
}
