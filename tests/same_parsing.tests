// Compares the parser with the plain one, on good text and on bad.

import random { Rng }

import knownbits { Block, ParseError, Value }

import ../testing/decoder { decoder }
import ../testing/generate { random_function }
import ../testing/plain/analysis { Listing }
import ../testing/plain/parser { plain_parse }
import ../testing/plain/printer { plain_text }
import ../testing/texts { damaged, renamed }

fn complaint(text: Str) -> ParseError? {
  _ = knownbits.parse(text) catch e { return e }
  none
}

fn expect_plain_reading(text: Str) {
  plain = plain_parse(text) catch e {
    expect complaint(text) == e
    return
  }

  function = knownbits.parse(text)
  expect Listing.of(function) == Listing.of(plain.function)
  expect function.block_count == plain.function.block_count
  expect function.text() == plain_text(function)
  names = Map.of_pairs(plain.values.map((name, value) => (value, name)))
  for at in 0..function.code.size {
    expect function.value_name(Value(at)) == (names.get(Value(at)) else "v{at}")
  }

  for name, block in plain.blocks { expect function.block_name(block) == name }
  expect function.block_name(Block(function.block_count)) == "b{function.block_count}"
}

fn random_text(edit rng: Rng) -> Text {
  text = random_function(edit rng, rng.between(1, 5), rng.between(1, 6)).text()
  if rng.chance(0.5) { text } else { renamed(edit rng, text) }
}

test "good text is read as the plain parser reads it" (seed: u32) {
  var rng = random.new(seed)
  expect_plain_reading(random_text(edit rng))
  expect_plain_reading(renamed(edit rng, decoder(seed, 60).text()))
}

test "damaged text gets the plain parser's function or its complaint" (seed: u32) {
  var rng = random.new(seed)
  text = random_text(edit rng)
  for _ in 0..20 { expect_plain_reading(damaged(edit rng, text)) }
}

test "any text gets the plain parser's answer" (text: Text) {
  expect_plain_reading(text)
  expect_plain_reading("function(x)\nentry:\n{text}\nreturn x")
}

// A name of each length moves every token across the edges of the scanner's chunks and window.
test "text that's cut off anywhere gets the plain parser's answer" {
  name = "n".repeat(each(1, 7, 8, 9, 12, 16, 24, 49, 61, 62, 63, 64, 161))
  text = """
    function({name})
    b:
      jump {name}
    {name}:
      p = phi b: 0xfedcba9876543210, {name}: {name}2
      {name}1 = sextract.16 {name}, 20, 12
      {name}2 = select p, {name}1, 18446744073709551615
      store.8 {name}2, 0x1f ; a note
      branch {name}2, {name}, done
    done:
      return {name}
    """
  for size in 0..=text.size { expect_plain_reading(text[..size]) }
}
