import knownbits { Function, Known }

import ./helpers { block, body_of, function_of, optimized, value }

const nothing_known = Known { zeros: 0, ones: 0, repeats: 0 }

fn known(function: Function, name: Str) -> Known {
  knownbits.analyze(function).known(value(function, name))
}

fn known_in(function: Function, name: Str, block_name: Str) -> Known {
  knownbits.analyze(function).known_in(value(function, name), block(function, block_name))
}

test "a continuation bit is known on each side, however it's tested" {
  check = each("and.64 b, 0x80", "shr.64 b, 7", "uextract b, 7, 1", "slt.8 b, 0", "ult.64 127, b")
  end = each("branch more, long, short", "clear = eq.64 more, 0 | branch clear, short, long")
  before = function_of(
    "p",
    """
      b = load.8 p | more = {check} | {end}
      short: | v = and.64 b, 0x7f | return v
      long: | w = and.64 b, 0x7f | return w
      """,
  )
  expect known(before, "b").zeros == 0xffff_ffff_ffff_ff00
  expect known_in(before, "b", "short").zeros == 0xffff_ffff_ffff_ff80
  expect known_in(before, "b", "long").ones == if check.starts_with("ult") { 0 } else { 0x80 }
}

test "a counter that stops at 100 has 7 bits" {
  before = function_of(
    "t",
    """
      jump top
      top: | i = phi entry: 0, top: n | m = and.64 i, 255 | p = add.64 t, m | store.8 p, i
      n = add.64 i, 1 | c = ult.64 n, 100 | branch c, top, end
      end: | return 0
      """,
  )
  expect known(before, "i").zeros == 0xffff_ffff_ffff_ff80

  after = knownbits.optimize(before)
  expect after.find("m") is none and body_of(after).contains("n = add.8 i, 1")

  var memory = knownbits.Memory.new()
  _ = knownbits.run(after, [1000], edit memory)
  expect memory.stores.map(store => (store.address, store.value))
    == List.filled_by(100, i => (u64(1000 + i), u64(i)))
}

test "nested tests on a tagged word add up" {
  before = function_of(
    "w, out",
    """
      tag = and.64 w, 3 | is_one = eq.64 tag, 1 | branch is_one, one, other
      one: | negative = slt.64 w, 0 | branch negative, other, plus
      plus: | odd = and.64 w, 1 | branch odd, good, bad
      good: | v = and.64 w, 0x7ffffffffffffffd | return v
      bad: | store.8 out, 1 | return 0
      other: | return 0
      """,
  )
  good = known_in(before, "w", "good")
  expect good.zeros == 0x8000_0000_0000_0002 and good.ones == 1
  expect known_in(before, "w", "other") == nothing_known
  expect known_in(before, "w", "bad") == nothing_known

  after = knownbits.optimize(before)
  expect body_of(after).contains("plus: | jump good") and after.find_block("bad") is none
}

test "a lesson holds in a loop that's only entered by its side, but not after a join" {
  function = function_of(
    "x, y",
    """
      c = ult.64 x, 8 | branch c, a, b
      a: | s = add.64 x, 1 | branch y, a, b
      b: | branch c, entry, end
      end: | return 0
      """,
  )
  expect known_in(function, "x", "a").max() == 7
  for name in ["entry", "b", "end"] { expect known_in(function, "x", name) == nothing_known }
  expect known_in(function, "s", "b") == known(function, "s")
}

test "the same test isn't made twice" {
  expect optimized("branch x, a, b | b: | branch x, a, c | a: | return 1 | c: | return 2")
    == "branch x, a, b | b: | jump c | a: | return 1 | c: | return 2"
}

test "a block whose tests contradict each other is still given an end" {
  after = optimized("""
    c = eq.64 x, 300 | d = eq.64 c, 1 | branch d, a, out
    a: | small = ult.64 x, 256 | branch small, b, out
    b: | branch c, yes, no
    yes: | return 1
    no: | return 2
    out: | return 3
    """)
  expect after.ends_with("b: | jump entry | out: | return 3")
}
