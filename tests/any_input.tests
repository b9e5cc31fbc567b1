// Takes whatever the package accepts through every step, and checks each rule on it.

import random { Rng }

import knownbits { Function }

import ../machine/verify { verify }
import ../testing/conditions { random_conditions }
import ../testing/headers { random_headers }
import ../testing/layouts { random_layout }
import ../testing/loops { random_loops }
import ../testing/texts { damaged, renamed }
import ../testing/trials { random_trial }

fn expect_every_rule(edit rng: Rng, function: Function) {
  analysis = knownbits.analyze(function)
  better = knownbits.optimize(function)
  expect verify(function) succeeds
  expect verify(better) succeeds
  expect better.instruction_count() <= function.instruction_count()

  reread = knownbits.parse(better.text())
  for _ in 0..3 {
    trial = random_trial(edit rng, function)
    outcome = trial.outcome_with(function, (value, word) => {
      expect analysis.known(value).admits(word)
      word
    })

    trial.each_block(function, (block, words) => {
      expect analysis.may_reach(block)
      expect words.all((value, word) => analysis.known_in(value, block).admits(word))
    })

    expect trial.outcome(better) == outcome and trial.outcome(reread) == outcome
    scrambled =
      trial.outcome_with(function, (value, word) => word ^ (rng.next() & ~analysis.needed(value)))
    expect scrambled == outcome

    old_reads = trial.reads(function)
    for load, turns in trial.reads(better) {
      old_turns = old_reads.get(load) else panic("no load is new")
      for turn, addresses in turns { expect addresses.all(each => old_turns[turn].has(each)) }
    }
  }
}

test "the rules hold however a function is laid out" (seed: u32) {
  var rng = random.new(seed)
  for _ in 0..10 {
    function = random_layout(edit rng)
    expect_every_rule(edit rng, function)
  }
}

test "the rules hold of loops that feed themselves" (seed: u32) {
  var rng = random.new(seed)
  function = random_loops(edit rng, rng.below(3))
  expect_every_rule(edit rng, function)
}

test "the rules hold of loops with limits, and of nested tests" (seed: u32) {
  var rng = random.new(seed)
  loops = random_loops(edit rng, rng.below(3), has_limits: true)
  expect_every_rule(edit rng, loops)
  for _ in 0..5 {
    function = random_conditions(edit rng, rng.between(2, 12))
    expect_every_rule(edit rng, function)
  }
}

test "the rules hold of loads that are moved, and moved again" (seed: u32) {
  var rng = random.new(seed)
  for _ in 0..3 {
    function = random_headers(edit rng, rng.between(2, 5))
    expect_every_rule(edit rng, function)
    expect_every_rule(edit rng, knownbits.optimize(knownbits.parse(function.text())))
  }
}

test "damaged text is refused at one of its lines, or else the rules hold of it" (seed: u32) {
  var rng = random.new(seed)
  built = random_layout(edit rng).text()
  good = if rng.chance(0.5) { built } else { renamed(edit rng, built) }
  for _ in 0..20 {
    text = damaged(edit rng, good)
    function = knownbits.parse(text) catch e {
      expect 1 <= e.line <= text.count("\n") + 1
      continue
    }

    expect_every_rule(edit rng, function)
  }
}
