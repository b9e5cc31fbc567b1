// Compares the parser with the plain one, on good text and on bad.

import random { Rng }

import knownbits { Block, ParseError, Value }

import ../testing/decoder { decoder }
import ../testing/generate { random_function }
import ../testing/plain/analysis { Listing }
import ../testing/plain/parser { plain_parse }
import ../testing/plain/printer { plain_text }
import ../testing/texts { damaged, renamed }

fn complaint(text: Str) -> ParseError? {
  _ = knownbits.parse(text) catch e { return e }
  none
}

fn expect_plain_reading(text: Str) {
  plain = plain_parse(text) catch e {
    expect complaint(text) == e
    return
  }

  function = knownbits.parse(text)
  expect Listing.of(function) == Listing.of(plain.function)
  expect function.block_count == plain.function.block_count
  expect function.text() == plain_text(function)
  names = Map.of_pairs(plain.values.map((name, value) => (value, name)))
  for at in 0..function.code.size {
    expect function.value_name(Value(at)) == (names.get(Value(at)) else "v{at}")
  }

  for name, block in plain.blocks { expect function.block_name(block) == name }
  expect function.block_name(Block(function.block_count)) == "b{function.block_count}"
}

fn random_text(edit rng: Rng) -> Text {
  text = random_function(edit rng, rng.between(1, 5), rng.between(1, 6)).text()
  if rng.chance(0.5) { text } else { renamed(edit rng, text) }
}

test "good text is read as the plain parser reads it" (seed: u32) {
  var rng = random.new(seed)
  expect_plain_reading(random_text(edit rng))
  expect_plain_reading(renamed(edit rng, decoder(seed, 60).text()))
}

test "damaged text gets the plain parser's function or its complaint" (seed: u32) {
  var rng = random.new(seed)
  text = random_text(edit rng)
  for _ in 0..20 { expect_plain_reading(damaged(edit rng, text)) }
}

test "any text gets the plain parser's answer" (text: Text) {
  expect_plain_reading(text)
  expect_plain_reading("function(x)\nentry:\n{text}\nreturn x")
}
