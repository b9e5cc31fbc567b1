// A shift's amount, as the stages of a barrel shifter add it up.

import ../known { Known }
import ../../machine/word { Position, Width, low_bits, shift_amount }

pub type Stages = Int where 0 <= it <= 6

// The part of an amount that's been applied once the stages so far have run.
pub spec fn applied(amount: Position, doubtful: Position, stages: Stages) -> Position {
  Int(u64(amount) & (~u64(doubtful) | low_bits(stages)))
}

pub proof fn one_more_stage(amount: Position, doubtful: Position, stage: Stages) {
  require stage < 6
  claim applied(amount, doubtful, stage + 1) == applied(amount, doubtful, stage)
    or (doubtful & (1 << stage) != 0
      and applied(amount, doubtful, stage + 1)
        == applied(amount, doubtful, stage) + (1 << stage)) by bits
}

pub proof fn stages_cover_the_amount(width: Width, known: Known, word: u64) {
  spec (amount, doubtful) = (shift_amount(width, word), shift_amount(width, ~known.mask()))

  require known.admits(word)

  claim applied(amount, doubtful, 0) == shift_amount(width, known.min()) by bits
  claim applied(amount, doubtful, 6) == amount by bits
}
