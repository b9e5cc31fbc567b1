import random

import knownbits

import ../machine/verify { verify }
import ../testing/generate { random_function }
import ../testing/headers { random_headers }
import ../testing/trials { random_trial }

test "an optimized function stores and returns exactly what it did before" (seed: u32) {
  var rng = random.new(seed)
  for _ in 0..20 {
    before = random_function(edit rng, rng.between(1, 8), rng.between(1, 16))
    after = knownbits.optimize(before)
    for _ in 0..4 {
      trial = random_trial(edit rng, before)
      expect trial.outcome(after) == trial.outcome(before)
    }
  }
}

test "an optimized function is well formed, no longer, and has nothing unused" (seed: u32) {
  var rng = random.new(seed)
  for turn in 0..30 {
    before = if turn < 20 {
      random_function(edit rng, rng.between(1, 8), rng.between(1, 16))
    } else {
      random_headers(edit rng, rng.between(2, 5))
    }

    after = knownbits.optimize(before)
    expect verify(after) succeeds
    expect after.instruction_count() <= before.instruction_count()

    var is_used = List.filled(after.code.size, false)
    for instruction in after.code {
      after.each_operand(instruction, operand => is_used[Int(operand)] = true)
    }

    for at, instruction in after.code {
      expect is_used[at] or instruction is :parameter or not instruction.has_result()
    }
  }
}
