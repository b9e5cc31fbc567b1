import random

import knownbits { Function, Known }

import ./helpers { block, body_of, function_of, optimized, value }
import ../machine/word { low_bits }
import ../testing/generate { pick, random_width, random_word }
import ../testing/trials { Trial }

const nothing_known = Known { zeros: 0, ones: 0, repeats: 0 }

fn known(function: Function, name: Str) -> Known {
  knownbits.analyze(function).known(value(function, name))
}

fn known_in(function: Function, name: Str, block_name: Str) -> Known {
  knownbits.analyze(function).known_in(value(function, name), block(function, block_name))
}

test "a continuation bit is known on each side, however it's tested" {
  check = each("and.64 b, 0x80", "shr.64 b, 7", "uextract b, 7, 1", "slt.8 b, 0", "ult.64 127, b")
  end = each("branch more, long, short", "clear = eq.64 more, 0 | branch clear, short, long")
  before = function_of(
    "p",
    """
      b = load.8 p | more = {check} | {end}
      short: | v = and.64 b, 0x7f | return v
      long: | w = and.64 b, 0x7f | return w
      """,
  )
  expect known(before, "b").zeros == 0xffff_ffff_ffff_ff00
  expect known_in(before, "b", "short").zeros == 0xffff_ffff_ffff_ff80
  expect known_in(before, "b", "long").ones == if check.starts_with("ult") { 0 } else { 0x80 }
  expect body_of(knownbits.optimize(before))
    .ends_with("short: | return b | long: | w = and.8 b, 0x7f | return w")
}

fn with_a_bounds_check(check: Str, otherwise: Str) -> Function {
  knownbits.optimize(
    function_of(
      "i, out",
      """
        ok = {check} i, 256 | branch ok, yes, {otherwise}
        yes: | m = and.64 i, 255 | store.64 out, m | jump done
        done: | r = and.64 i, 255 | return r
        """,
    )
  )
}

test "a mask goes inside a bounds check, and stays after it" {
  after = with_a_bounds_check("ult.64", "done")
  expect body_of(after).contains("yes: | store.64 out, i | jump done | done: | r = ")
  outcome = Trial { arguments: [0x1234, 0] }.outcome(after)
  expect outcome.stored() == [] and outcome.returned == 0x34
}

test "a narrow test teaches nothing of the higher bits" {
  after = with_a_bounds_check("ult.32", "done")
  expect after.find("m") is not none
  outcome = Trial { arguments: [0x1_0000_0005, 0] }.outcome(after)
  expect outcome.stored() == [5] and outcome.returned == 5
}

test "a branch that names one block twice teaches nothing" {
  expect body_of(with_a_bounds_check("ult.64", "yes")).starts_with("jump yes | yes: | m = ")
}

test "what's learned counts for every kind of deletion and narrowing" {
  (check, before, after) = each(
    ("ult.64 x, 100", "r = mul.64 x, x", "r = mul.16 x, x | return r"),
    ("ult.64 x, 100", "r = udiv.64 x, 3", "r = udiv.8 x, 3 | return r"),
    ("ult.64 x, 100", "r = sar.64 x, 1", "r = shr.8 x, 1 | return r"),
    ("ult.64 x, 100", "r = sextract.64 x, 0, 8", "return x"),
    ("ult.64 x, 100", "r = select c, y, x", "return y"),
    ("eq.64 x, 5", "r = add.64 x, 1", "return 6"),
    ("eq.64 low, 0", "s = shr.64 x, 3 | r = shl.64 s, 3", "return x"),
    ("eq.64 low, 0", "s = sar.64 x, 3 | r = shl.64 s, 3", "return x"),
  )
  expect optimized(
    "low = and.64 x, 7 | c = {check} | branch c, a, b | b: | return 0 | a: | {before} | return r"
  ).ends_with("a: | {after}")
}

test "a counter that stops at 100 has 7 bits" {
  before = function_of(
    "t",
    """
      jump top
      top: | i = phi entry: 0, top: n | m = and.64 i, 255 | p = add.64 t, m | store.8 p, i
      n = add.64 i, 1 | c = ult.64 n, 100 | branch c, top, end
      end: | return 0
      """,
  )
  expect known(before, "i").zeros == 0xffff_ffff_ffff_ff80

  after = knownbits.optimize(before)
  expect after.find("m") is none and body_of(after).contains("n = add.8 i, 1")

  var memory = knownbits.Memory.new()
  _ = knownbits.run(after, [1000], edit memory)
  expect memory.stores.map(store => (store.address, store.value))
    == List.filled_by(100, i => (u64(1000 + i), u64(i)))
}

test "nested tests on a tagged word add up" {
  before = function_of(
    "w, out",
    """
      tag = and.64 w, 3 | is_one = eq.64 tag, 1 | branch is_one, one, other
      one: | negative = slt.64 w, 0 | branch negative, other, plus
      plus: | odd = and.64 w, 1 | branch odd, good, bad
      good: | v = and.64 w, 0x7ffffffffffffffd | return v
      bad: | store.8 out, 1 | return 0
      other: | return 0
      """,
  )
  good = known_in(before, "w", "good")
  expect good.zeros == 0x8000_0000_0000_0002 and good.ones == 1
  expect known_in(before, "w", "other") == nothing_known
  expect known_in(before, "w", "bad") == nothing_known

  after = knownbits.optimize(before)
  expect body_of(after).contains("plus: | jump good | good: | return w | other:")
    and after.find_block("bad") is none
}

test "a lesson holds in a loop that's only entered by its side, but not after a join" {
  function = function_of(
    "x, y",
    """
      c = ult.64 x, 8 | branch c, a, b
      a: | s = add.64 x, 1 | branch y, a, b
      b: | branch c, entry, end
      end: | return 0
      """,
  )
  expect known_in(function, "x", "a").max() == 7
  for name in ["entry", "b", "end"] { expect known_in(function, "x", name) == nothing_known }
  expect known_in(function, "s", "b") == known(function, "s")
}

test "a way in that's never taken doesn't spoil a lesson" {
  function = function_of(
    "x",
    """
      c = ult.64 x, 256 | branch c, a, other
      other: | branch 0, a, end
      a: | odd = and.64 x, 1 | branch odd, b, even
      even: | high = shr.64 x, 8 | branch high, b, end
      b: | return x
      end: | return 0
      """,
  )
  expect known_in(function, "x", "a").max() == 255
  expect known_in(function, "x", "b").min() == 1
}

test "the same test isn't made twice" {
  expect optimized("branch x, a, b | b: | branch x, a, c | a: | return 1 | c: | return 2")
    == "branch x, a, b | b: | jump c | a: | return 1 | c: | return 2"
}

test "a block whose tests contradict each other is still given an end" {
  after = optimized("""
    c = eq.64 x, 300 | d = eq.64 c, 1 | branch d, a, out
    a: | small = ult.64 x, 256 | branch small, b, out
    b: | branch c, yes, no
    yes: | return 1
    no: | return 2
    out: | return 3
    """)
  expect after.ends_with("b: | jump entry | out: | return 3")
}

test "a test that's negated twice teaches what it does alone" {
  before = function_of(
    "p",
    """
      t = ult.64 p, 256 | n = eq.64 t, 0 | c = eq.64 n, 0 | branch c, small, big
      small: | m = and.64 p, 255 | return m
      big: | return 0
      """,
  )
  expect known_in(before, "p", "small").zeros == 0xffff_ffff_ffff_ff00
  expect body_of(knownbits.optimize(before)).contains("small: | return p | big:")
}

test "three negations of a narrow test swap its sides" {
  before = function_of(
    "p",
    """
      t = ult.8 p, 16 | n = eq.64 t, 0 | c = eq.64 n, 0 | d = eq.64 c, 0 | branch d, big, small
      small: | x = and.64 p, 0xf0 | return x
      big: | y = and.64 p, 0xf0 | return y
      """,
  )
  expect known_in(before, "p", "small").zeros == 0xf0
  expect known_in(before, "p", "big") == nothing_known
  expect body_of(knownbits.optimize(before))
    .ends_with("small: | return 0 | big: | y = and.8 p, 0xf0 | return y")
}

test "any comparison teaches the same through up to four negations" (seed: u32) {
  var rng = random.new(seed)
  (mask, number) = (random_word(edit rng), random_word(edit rng))
  source = pick(edit rng, ["and.64 p, {mask}", "shr.64 p, {mask}", "sextract.32 p, 4, 12"])
  operands = pick(edit rng, ["x, {number}", "{number}, x", "x, 0", "x, y"])
  comparison = "{pick(edit rng, ["eq", "ult", "slt"])}.{random_width(edit rng).bits}"
  var lines = "x = {source} | y = and.64 q, {number} | t0 = {comparison} {operands}"
  ends = "yes: | return 1 | no: | return 0"
  alone = function_of("p, q", "{lines} | branch t0, yes, no | {ends}")
  for count in 1..=4 {
    lines.add(" | t{count} = eq.{random_width(edit rng).bits} t{count - 1}, 0")
    sides = if count % 2 == 0 { "yes, no" } else { "no, yes" }
    negated = function_of("p, q", "{lines} | branch t{count}, {sides} | {ends}")
    for name in ["p", "q", "x", "y", "t0"] {
      for side in ["yes", "no"] {
        expect known_in(negated, name, side) == known_in(alone, name, side)
      }
    }
  }
}

test "a fifth negation hides a comparison" {
  negations = List.filled_by(5, i => "t{i + 1} = eq.64 t{i}, 0").join(" | ")
  function = function_of(
    "p",
    "t0 = ult.64 p, 256 | {negations} | branch t5, big, small | small: | return p | big: | return 0",
  )
  expect known_in(function, "p", "small") == nothing_known
}

test "only eq t, 0 counts as a negation" {
  negation = each("eq.64 0, t", "xor.64 t, 1")
  before = function_of(
    "p, out",
    """
      t = ult.64 p, 256 | c = {negation} | branch c, big, small
      small: | m = and.64 p, 255 | return m
      big: | return 0
      """,
  )
  expect known_in(before, "p", "small") == nothing_known
  expect body_of(knownbits.optimize(before)).contains("small: | m = and.8 p, 0xff | return m")
}

test "a signed field that isn't negative needs no mask" {
  before = function_of(
    "p",
    """
      s = sextract.64 p, 0, 12 | neg = slt.64 s, 0 | branch neg, minus, plus
      minus: | return 0
      plus: | v = and.64 s, 0xfff | return v
      """,
  )
  expect known_in(before, "s", "plus").zeros == 0xffff_ffff_ffff_f800
  expect known_in(before, "p", "plus").zeros == 0x800
  expect body_of(knownbits.optimize(before)).ends_with("plus: | return s")
}

test "a sign test decides a range check" {
  before = function_of(
    "p",
    """
      s = sextract.64 p, 4, 12 | neg = slt.64 s, 0 | branch neg, minus, plus
      minus: | return 0
      plus: | ok = ult.64 s, 2048 | branch ok, fits, bad
      fits: | return s
      bad: | return -1
      """,
  )
  expect known_in(before, "s", "minus").ones == 0xffff_ffff_ffff_f800
  expect known_in(before, "p", "minus").ones == 0x8000
  expect not knownbits.analyze(before).may_reach(block(before, "bad"))
  expect knownbits.optimize(before).find_block("bad") is none
}

test "a sign test teaches every copy of the sign within its width, and no other bit" {
  (extent, tested) = (each(8, 16, 32, 64), each(8, 16, 32, 64))
  if tested > extent { return }  // Such a field is never negative.
  for length in 1..=extent {
    offset = min(3, 64 - length)
    function = function_of(
      "p",
      """
        s = sextract.{extent} p, {offset}, {length} | neg = slt.{tested} s, 0
        branch neg, minus, plus | minus: | return 0 | plus: | return 1
        """,
    )
    sign = u64(1) << (min(length, tested) - 1)
    copies = low_bits(tested) & ~(sign - 1)
    expect known_in(function, "s", "minus").ones == copies
    expect known_in(function, "s", "plus").zeros == copies | ~low_bits(extent)
    expect known_in(function, "p", "minus").ones == sign << offset
    expect known_in(function, "p", "plus").zeros == sign << offset
  }
}

test "a test teaches nothing of what was computed before it" {
  before = function_of(
    "p, out",
    """
      n = add.64 p, 1 | t = ult.64 p, 100 | branch t, small, big
      small: | a = and.64 n, 255 | k = add.64 p, 1 | b = and.64 k, 255 | store.64 out, a | return b
      big: | return n
      """,
  )
  expect known_in(before, "n", "small") == nothing_known
  expect known_in(before, "k", "small").zeros == 0xffff_ffff_ffff_ff00
  expect body_of(knownbits.optimize(before))
    .contains("small: | a = and.8 n, 0xff | k = add.8 p, 1 | store.64 out, a | return k | big:")
}
