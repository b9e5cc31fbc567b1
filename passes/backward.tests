import random

import ./forward { find_known }
import ../machine/parser { parse }
import ../testing/generate { random_function }
import ../testing/plain/analysis { Listing, needs_of }
import ../testing/plain/knowledge { plain_known }
import ../testing/trials { random_trial }

fn needed_as_written(function: Function) -> List<u64> {
  var findings = find_known(function)
  find_needed(function, edit findings)
}

test "needs go around a loop, and a cycle doesn't keep itself alive" {
  function = parse("""
    function(x, flag)
    entry:
      jump again
    again:
      rest = phi entry: x, again: shifted
      idle = phi entry: 0, again: next_idle
      nibble = and.64 rest, 0xf
      store.8 0, nibble
      shifted = shr.64 rest, 16
      next_idle = add.64 idle, 1
      more = load.8 flag
      branch more, again, done
    done:
      return 0
    """)
  needed = needed_as_written(function)
  expect function.find("rest").map(value => needed[Int(value)]) == 0x000f_000f_000f_000f
  expect function.find("idle").map(value => needed[Int(value)]) == 0
}

test "scrambling every unneeded bit changes nothing that's stored or returned" (seed: u32) {
  var rng = random.new(seed)
  for _ in 0..10 {
    function = random_function(edit rng, rng.between(1, 8), 8)
    needed = needed_as_written(function)
    trial = random_trial(edit rng, function)
    scrambled =
      trial.outcome_with(function, (value, word) => word ^ (rng.next() & ~needed[Int(value)]))
    expect scrambled == trial.outcome(function)
  }
}

// Sweeps the whole function until nothing changes.
fn swept_needed(function: Function) -> List<u64> {
  listing = Listing.of(function)
  knowledge = plain_known(listing)
  var needed = List.filled(function.code.size, u64(0))
  loop {
    before = copy needed
    for at, instruction in function.code {
      for (operand, bits) in needs_of(
        listing,
        value => knowledge.known_at(value, at),
        instruction,
        before[at],
      ) {
        needed[Int(operand)] |= bits
      }
    }

    if needed == before { return needed }
  }
}

test "the worklist finds what repeated sweeps do" (seed: u32) {
  var rng = random.new(seed)
  function = random_function(edit rng, rng.between(1, 12), 8)
  expect needed_as_written(function) == swept_needed(function)
}
