import knownbits { Block, Function, Memory }

import ./helpers { block, body_of, function_of, optimized, value }

test "a branch is decided by a known 0, or by any known 1" {
  arms = "branch c, a, b | a: | return x | b: | return y"
  expect optimized("c = or.64 x, 4 | {arms}") == "jump a | a: | return x"
  expect optimized("s = shl.64 x, 8 | c = and.8 s, y | {arms}") == "jump b | b: | return y"
}

test "a check that can't fail goes, with its dead arm" {
  before = function_of(
    "p, x",
    """
      b = load.8 p | c = ult.64 b, 256 | branch c, yes, no
      yes: | jump join
      no: | store.8 p, 1 | jump join
      join: | v = phi yes: b, no: x | r = and.64 v, 255 | return r
      """,
  )
  analysis = knownbits.analyze(before)
  expect analysis.may_reach(block(before, "yes")) and not analysis.may_reach(block(before, "no"))
  expect analysis.needed(value(before, "c")) == u64.max_value()

  once = knownbits.optimize(before)
  for after in [once, knownbits.optimize(once)] {
    expect body_of(after) == "b = load.8 p | jump yes | yes: | jump join | join: | return b"
    expect after.parameter_count() == 2
    expect block(after, "join") == Block(2) and after.block_origin(Block(2)) == Block(3)
  }
}

fn with_a_mode(last_condition: Str) -> Function {
  function_of(
    "p, stop",
    """
      jump top
      top: | mode = phi entry: 0, next: mode2 | a = phi entry: p, next: a2 | branch mode, wide, next
      wide: | big = load.64 a | jump next
      next: | mode2 = phi top: mode, wide: big | store.8 a, 7 | a2 = add.64 a, 1
      c = ult.64 a2, stop | branch {last_condition}, top, end
      end: | return mode2
      """,
  )
}

test "a mode that's never switched on adds nothing, even in a loop" {
  before = with_a_mode("c")
  analysis = knownbits.analyze(before)
  expect not analysis.may_reach(block(before, "wide"))
  for name in ["mode", "mode2"] { expect analysis.known(value(before, name)).constant() == 0 }
  expect body_of(knownbits.optimize(before))
    == "jump top | top: | a = phi entry: p, next: a2 | jump next | next: | store.8 a, 7 | "
      + "a2 = add.64 a, 1 | c = ult.64 a2, stop | branch c, top, end | end: | return 0"
}

test "a function that never returned still doesn't" {
  text = knownbits.optimize(with_a_mode("1")).text()
  expect not text.contains("return") and not text.contains("end")

  var memory = Memory.new()
  expect knownbits.run(knownbits.parse(text), [0, 5], edit memory, 2000) fails :too_many_jumps
  expect memory.stores.size == 1000
}

test "a counter whose loop ends on its first trip never counts" {
  expect optimized(
    "jump a | a: | i = phi entry: 0, a: n | n = add.64 i, 1 | branch i, a, b | b: | return n"
  ) == "jump a | a: | jump b | b: | return 1"
}

test "code that's never reached still needs its bits" {
  before = function_of(
    "p, out",
    "branch 0, dead, done | dead: | store.16 out, p | jump done | done: | return 0",
  )
  analysis = knownbits.analyze(before)
  expect not analysis.may_reach(block(before, "dead"))
  expect analysis.needed(value(before, "p")) == 0xffff
  expect body_of(knownbits.optimize(before)) == "jump done | done: | return 0"
}
