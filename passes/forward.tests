import random

import ../machine/builder { Builder }
import ../machine/parser { parse }
import ../machine/ssa { Incoming }
import ../testing/conditions { random_conditions }
import ../testing/generate { random_function }
import ../testing/loops { random_loops }
import ../testing/plain/analysis { Listing }
import ../testing/plain/knowledge { plain_known, swept_known }
import ../testing/trials { random_trial }

fn known_in(text: Str, name: Str) -> Known {
  function = parse(text)
  find_known(function).known[Int(function.find(name) else panic("no such value"))]
}

test "a carry makes one more bit unknown, but only where there can be one" {
  text = """
    function(x, y)
    entry:
      a = and.64 x, 0x0f
      b = and.64 y, 0x0c
      c = and.64 y, 0xf0
      carries = add.64 a, b
      apart = add.64 a, c
      return 0
    """
  expect known_in(text, "carries").max() == 0x1f
  expect known_in(text, "apart").max() == 0xff
}

test "facts hold around a loop" {
  text = """
    function(n)
    entry:
      jump again
    again:
      offset = phi entry: 3, again: next_offset
      slot = phi entry: 0, again: next_slot
      next_offset = add.64 offset, 8
      after = add.64 slot, 1
      next_slot = and.64 after, 63
      more = ult.64 next_offset, n
      branch more, again, done
    done:
      return slot
    """
  expect known_in(text, "offset").mask() == 7 and known_in(text, "offset").ones == 3
  expect known_in(text, "slot").max() == 63 and known_in(text, "after").max() == 127
}

test "a phi's input may be a parameter that's added after the last block" {
  var builder = Builder.new()
  (zero, top) = (builder.add(:constant(0)), builder.new_block())
  builder.add(:jump(top))
  builder.add(:label(top))
  phi = builder.add_phi()
  builder.add(:jump(top))
  late = builder.add(:parameter)
  builder.set_inputs(phi, [Incoming { from: 0, value: zero }, Incoming { from: top, value: late }])
  expect find_known(builder.finish()).known[Int(phi)] == unknown
}

test "every word that a run computes fits what's known of it" (seed: u32) {
  var rng = random.new(seed)
  for _ in 0..10 {
    function = random_function(edit rng, rng.between(1, 8), 8)
    facts = find_known(function).known
    for _ in 0..4 {
      _ = random_trial(edit rng, function).outcome_with(function, (value, word) => {
        expect facts[Int(value)].admits(word)
        word
      })
    }
  }
}

test "it finds what repeated sweeps do" (seed: u32) {
  var rng = random.new(seed)
  function = random_function(edit rng, rng.between(1, 12), 8)
  expect find_known(function).known[..function.code.size] == swept_known(Listing.of(function))
}

// Only a large loop outlasts the sweeps, and is left to the worklist.
test "large tangles of tests get the plain facts" (seed: u32) {
  var rng = random.new(seed)
  function = if rng.chance(0.5) {
    random_conditions(edit rng, 150)
  } else {
    random_loops(edit rng, 7, has_limits: true)
  }

  expect find_known(function).known[..function.code.size] == plain_known(Listing.of(function)).facts
}

test "nothing is known of a label, even in a loop with two ways in that's reached late" {
  function = parse("""
    function(x)
    entry:
      jump top
    top:
      flag = phi entry: 0, top: 1, b: 1
      branch flag, fork, top
    fork:
      c = slt.64 x, 5
      branch c, a, b
    a:
      jump b
    b:
      branch c, a, top
    """)
  known = find_known(function).known
  for at, instruction in function.code { expect instruction.has_result() or known[at] == unknown }
}
