// Nests 200,000 tests. Every mask has to go, and each step has to take about linear time, even
// asking about every word in the last block.

import knownbits { Block, Value }

import ../testing/shapes { Shape }
import ../testing/timing { expect_linear }

const depth = 200_000

data Missed { shape: Shape, what: Text }

fn main() {
  for (shape, block_size) in [(Shape.nested_tests, 6), (Shape.falling_limits, 2)] {
    expect_linear(shape.name, depth, (count, edit laps) => {
      before = shape.build(count * block_size)
      words = before.code.filter_map(masked_word)
      if words.size != (if shape is :nested_tests { count } else { 1 }) {
        fail Missed { shape, what: "a word" }
      }

      laps.end("building")
      analysis = knownbits.analyze(before)
      laps.end("analyzing")
      last = Block(before.block_count - 1)
      if words.any(word => analysis.known_in(word, last).max() != 255) {
        fail Missed { shape, what: "a limit" }
      }

      for block in 0..before.block_count { _ = analysis.known_in(words[0], Block(block)) }
      laps.end("asking")
      after = knownbits.optimize(before)
      laps.end("optimizing")
      stored = after.code.filter_map(stored_word).map(word => after.origin(word))
      if stored != words { fail Missed { shape, what: "a mask" } }
    })
  }
}

fn masked_word(instruction: knownbits.Instruction) -> Value? {
  if instruction is :binary(:bit_and, _, word, _) { word } else { none }
}

fn stored_word(instruction: knownbits.Instruction) -> Value? {
  if instruction is :store(_, _, word) { word } else { none }
}
