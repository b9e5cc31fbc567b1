// Random words and facts, shaped so that the rules' special cases come up often.

import random { Rng }

import ./known { Known, exactly, from_masks }
import /machine/word { all_bits, low_bits, sign_extend }

pub fn some_word(edit rng: Rng) -> u64 {
  count = rng.between(1, 64)
  match rng.below(8) {
    0 => u64(rng.below(3))
    1 => u64(count)
    2 => u64(1) << (count - 1)
    3 => low_bits(count)
    4 => low_bits(count) <<% rng.below(64)
    5 => rng.next() & low_bits(count)
    6 => sign_extend(rng.next(), count)
    else => rng.next()
  }
}

// Returns a true fact about a word, which may say anything from nothing to everything.
pub fn some_fact(edit rng: Rng, word: u64) -> Known {
  whole = exactly(word)
  kept = match rng.below(3) {
    0 => all_bits
    1 => some_word(edit rng)
    else => ~some_word(edit rng)
  }

  from_masks(whole.zeros & kept, whole.ones & kept, whole.repeats & ~some_word(edit rng))
}
