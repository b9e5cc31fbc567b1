import knownbits { Block, Builder }

import ./helpers { optimized }

test "a block that no path leads to goes, with its stores and its inputs to phis" {
  start = "branch x, a, b | a: | jump b"
  expect optimized(
    "{start} | lost: | store.8 x, 1 | jump b | b: | v = phi entry: x, lost: 1, a: y | return v"
  ) == "{start} | b: | v = phi entry: x, a: y | return v"
}

test "a branch that names one block twice becomes a jump, and blocks aren't merged" {
  expect optimized("c = load.8 x | branch c, a, a | a: | v = phi entry: y | return v")
    == "jump a | a: | return y"
}

test "a chain of shifts and masks is combined across a lone phi" {
  expect optimized("s = shr.64 x, 4 | jump a | a: | v = phi entry: s | r = and.64 v, 7 | return r")
    == "jump a | a: | r = uextract x, 4, 3 | return r"
}

test "a lone phi stays only if one of its uses is above its input" {
  source = "source: | w = load.64 x | jump a"
  stays = "jump source | a: | v = phi source: w | return v | {source}"
  expect optimized(stays) == stays
  expect optimized("jump source | a: | v = phi source: w | jump b | {source} | b: | return v")
    == "jump source | a: | jump b | {source} | b: | return w"
  expect optimized(
    "jump source | a: | v = phi source: w | jump b | b: | u = phi a: v | return u | {source}"
  ) == "jump source | a: | jump b | b: | u = phi a: w | return u | {source}"
}

test "a parameter outlives the block that it stands in, and an unnamed block keeps its name" {
  var builder = Builder.new()
  (lost, last) = (builder.new_block(), builder.new_block())
  builder.add(:jump(last))
  builder.add(:label(lost))
  x = builder.add(:parameter)
  builder.add(:jump(last))
  builder.add(:label(last))
  builder.add(:ret(x))

  after = knownbits.optimize(builder.finish())
  expect after.text() == "function(v3)\nb0:\n  jump b2\nb2:\n  return v3"
  expect after.block_count == 2 and after.find_block("b2") == Block(1)
  expect after.block_origin(Block(1)) == last and after.find_block("b1") is none
}
