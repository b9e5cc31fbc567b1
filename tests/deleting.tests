import knownbits

import ./helpers { optimized }

test "a mask goes if it only clears bits that are zero or unneeded" {
  expect optimized("a = shr.64 x, 56 | b = and.64 a, 0xff | return b")
    == "a = shr.64 x, 56 | return a"
  expect optimized("a = and.64 0xffff, x | store.16 y, a | return 0") == "store.16 y, x | return 0"
}

test "of two masks that make each other redundant, one stays" {
  expect optimized("a = and.8 x, 0xf0 | b = and.8 a, 0xf0 | return b")
    == "a = and.8 x, 0xf0 | return a"
}

test "a mask stays if a carry could reach past it" {
  start = "a = and.8 x, 15 | b = and.8 y, 15 | c = add.8 a, b"
  expect optimized("{start} | d = and.8 c, 15 | return d")
    == "c = add.8 x, y | d = and.8 c, 15 | return d"
  expect optimized("{start} | d = and.8 c, 31 | return d") == "{start} | return c"
}

test "a shift masks its own amount" {
  expect optimized("n = and.64 y, 63 | a = shl.64 x, n | return a") == "a = shl.64 x, y | return a"
}

test "a sign extension goes if the value is already extended" {
  start = "a = sar.64 x, 56 | b = sar.64 y, 56 | c = add.64 a, b"
  expect optimized("{start} | d = sextract.64 c, 0, 9 | return d") == "{start} | return c"
  expect optimized("{start} | d = sextract.64 c, 0, 8 | return d").contains("d = sextract.64")
}

test "shifting down and back up goes if the low bits were zero or aren't needed" {
  align = "b = shr.64 a, 3 | c = shl.64 b, 3"
  expect optimized("a = mul.64 x, 24 | {align} | return c") == "a = mul.64 x, 24 | return a"
  expect optimized("a = mul.64 x, 12 | {align} | return c").contains(align)
  expect optimized("a = move x | {align} | d = or.64 c, 7 | return d")
    == "d = or.64 x, 7 | return d"
}

test "a field that's packed and never unpacked goes" {
  expect optimized("a = shl.64 x, 16 | b = add.64 a, y | store.16 0, b | return 0")
    == "store.16 0, y | return 0"
}

test "known values become constants, and unused ones go" {
  expect optimized("a = load.8 x | b = ult.64 a, 256 | c = select b, y, a | return c") == "return y"
  expect optimized("a = shl.64 x, 8 | b = or.64 a, 5 | store.8 y, b | return 0")
    == "store.8 y, 5 | return 0"
}

test "each instruction that's left can be traced to where it came from" {
  before = knownbits.parse("function(x)\nentry:\na = move x\nb = mul.64 a, a\nreturn b")
  after = knownbits.optimize(before)
  expect after.find("b") != before.find("b")
  expect after.find("b").map(value => after.origin(value)) == before.find("b")
}
