// Runs functions on random inputs, and records all that can be seen from outside.

import random { Rng }

import ./generate { random_word }
import ../machine/interpreter { Memory, Store, run_with }
import ../machine/ssa { Function, Value }

// A random function may never return. The passes keep every jump, so two versions of one that are
// stopped after the same number of jumps have to have stored the same.
const max_jumps = 40

pub data Trial { arguments: List<u64>, bytes: List<u8> }

pub data Outcome { stores: List<Store>, returned: u64? }

pub fn random_trial(edit rng: Rng, function: Function) -> Trial {
  arguments = List.filled_by(function.parameter_count(), _ => if rng.chance(0.5) {
    rng.next()
  } else {
    random_word(edit rng)
  })

  Trial { arguments, bytes: rng.bytes(72) }
}

pub fn Trial.outcome(self, function: Function) -> Outcome {
  @outcome_with(function, (_, word) => word)
}

pub fn Trial.outcome_with(self, function: Function, intercept: fn(Value, u64) -> u64) -> Outcome {
  var memory = Memory.new()
  memory.write(0, @bytes)
  returned: u64? = run_with(
    function,
    @arguments,
    edit memory,
    max_jumps,
    intercept,
  ) catch :too_many_jumps {
    none
  }

  Outcome { stores: memory.stores, returned }
}
