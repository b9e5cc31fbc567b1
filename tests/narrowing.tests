import ./helpers { optimized }

test "arithmetic narrows to the bits that are needed, and takes over from the mask" {
  expect optimized("a = mul.64 x, y | b = and.64 a, 0xffffffff | return b")
    == "a = mul.32 x, y | return a"
}

test "a sum leaves room for its carry" {
  bytes = "a = load.8 x | b = load.8 y"
  expect optimized("{bytes} | c = add.64 a, b | return c") == "{bytes} | c = add.16 a, b | return c"
  expect optimized("{bytes} | c = sub.64 a, b | return c") == "{bytes} | c = sub.64 a, b | return c"
}

test "a division narrows by its operands, and not by its result" {
  expect optimized("a = load.16 x | b = udiv.64 a, 10 | return b")
    == "a = load.16 x | b = udiv.16 a, 10 | return b"
  expect optimized("b = udiv.64 x, 10 | store.8 y, b | return 0").starts_with("b = udiv.64")
}

test "a shift narrows only as far as its amount allows" {
  expect optimized("a = shl.64 x, y | store.8 0, a | return 0").starts_with("a = shl.64 x, y")
  expect optimized("n = and.64 y, 15 | a = shl.64 x, n | store.8 0, a | return 0")
    == "a = shl.16 x, y | store.8 0, a | return 0"
}

test "a narrow comparison needs no sign extensions" {
  expect optimized("a = sextract.64 x, 0, 8 | b = sextract.64 y, 0, 8 | c = slt.64 a, b | return c")
    == "c = slt.8 x, y | return c"
}

test "a sign that isn't needed isn't copied" {
  expect optimized("a = sar.64 x, 4 | store.8 y, a | return 0").starts_with("a = shr.16 x, 4")
  expect optimized("a = sextract.64 x, 3, 8 | store.8 y, a | return 0").starts_with("a = uextract")
  expect optimized("a = sextract.64 x, 3, 8 | store.16 y, a | return 0")
    .starts_with("a = sextract.16")
}

test "a load reads only the bytes that are needed" {
  expect optimized("a = load.64 x | b = and.64 a, 0xffff | return b") == "a = load.16 x | return a"
}
