// Compares the package with the plain versions in testing/plain.

import random

import knownbits { Block, Function, Value }

import ./helpers { function_of }
import ../testing/conditions { random_conditions }
import ../testing/decoder { decoder }
import ../testing/generate { pick, random_function, random_word }
import ../testing/headers { random_headers }
import ../testing/layouts { random_layout }
import ../testing/loops { random_loops }
import ../testing/plain/analysis { Listing, plain_needed }
import ../testing/plain/knowledge { plain_known }
import ../testing/plain/optimizer { plain_optimize }
import ../testing/plain/printer { plain_text }
import ../testing/shapes { Shape }

fn expect_plain_answers(function: Function) {
  listing = Listing.of(function)
  knowledge = plain_known(listing)
  facts = knowledge.facts
  needs =
    plain_needed(listing, (value, at) => knowledge.known_at(value, at), (at, _) => listing.code[at])
  analysis = knownbits.analyze(function)
  for at, fact in facts {
    expect analysis.known(Value(at)) == fact
    expect analysis.needed(Value(at)) == needs[at]
  }

  for number in 0..function.block_count {
    block = Block(number)
    expect analysis.may_reach(block) == knowledge.reached.has(block)
    for at in 0..facts.size {
      expect analysis.known_in(Value(at), block) == knowledge.known_in(Value(at), block)
    }
  }

  expect Listing.of(knownbits.optimize(function)) == plain_optimize(listing)
  expect function.text() == plain_text(function)
}

// The parser puts constants in other places, and an optimized function has narrow instructions.
fn expect_plain_answers_in_each_form(function: Function) {
  expect_plain_answers(function)
  expect_plain_answers(knownbits.parse(function.text()))
  expect_plain_answers(knownbits.optimize(function))
}

test "random functions get the plain answers" (seed: u32) {
  var rng = random.new(seed)
  expect_plain_answers_in_each_form(
    random_function(edit rng, rng.between(1, 16), rng.between(1, 16))
  )
}

test "loops that feed themselves get the plain answers" (seed: u32) {
  var rng = random.new(seed)
  expect_plain_answers_in_each_form(random_loops(edit rng, rng.below(4)))
}

test "loops with limits get the plain answers" (seed: u32) {
  var rng = random.new(seed)
  expect_plain_answers_in_each_form(random_loops(edit rng, rng.below(4), has_limits: true))
}

test "nested tests get the plain answers" (seed: u32) {
  var rng = random.new(seed)
  expect_plain_answers_in_each_form(random_conditions(edit rng, rng.between(2, 16)))
}

test "headers' parsers get the plain answers" (seed: u32) {
  var rng = random.new(seed)
  for _ in 0..3 {
    expect_plain_answers_in_each_form(random_headers(edit rng, rng.between(2, 6)))
  }
}

test "oddly laid out functions get the plain answers" (seed: u32) {
  var rng = random.new(seed)
  for _ in 0..5 { expect_plain_answers_in_each_form(random_layout(edit rng)) }
}

test "decoders get the plain answers" (seed: u32) {
  expect_plain_answers_in_each_form(decoder(seed, 20 + Int(seed % 200)))
}

test "each shape gets the plain answers" {
  expect_plain_answers_in_each_form(each(Shape.all).build(each(20, 300)))
}

test "counted loops get the plain answers" (seed: u32) {
  var rng = random.new(seed)
  [first, step, limit] = List.filled_by(3, _ => random_word(edit rng)) else panic("there are three")
  [add, test] =
    List.filled_by(2, _ => pick(edit rng, [8, 16, 32, 64, 64])) else panic("there are two")
  start = pick(edit rng, ["{first}", "0", "some"])
  bound = pick(edit rng, ["{limit}", "x", "some", "i"])
  amount = pick(edit rng, ["{step}", "{step}", "computed"])
  inside = pick(edit rng, ["jump next", "branch x, next, end", "branch twice, next, end"])
  expect_plain_answers_in_each_form(
    function_of(
      "x",
      """
        some = and.64 x, {first} | computed = or.64 {step}, 0 | jump top
        top: | i = phi entry: {start}, next: n | twice = shl.64 i, 1 | {inside}
        next: | n = add.{add} i, {amount} | c = ult.{test} n, {bound}
        branch c, {pick(edit rng, ["top, end", "top, end", "end, top", "top, top"])}
        end: | return twice
        """,
    )
  )
}

test "what's taught doesn't count in a block that's never reached" {
  expect_plain_answers(
    function_of(
      "x, y",
      """
        branch x, end, zero
        zero: | branch 0, dead, last
        dead: | r = and.64 y, x | return r
        last: | return 1
        end: | return 0
        """,
    )
  )
}
