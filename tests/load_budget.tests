// A move that adds instructions has to be paid for by others that are saved.

import ./helpers { optimized }

test "a load isn't moved if that would make the function longer" {
  body = "w = load.64 p | f = uextract w, 36, 10 | return f"
  expect optimized(body, "p, out") == body
}

test "an instruction that's saved pays for the first new address" {
  second = "x = load.64 out | g = uextract x, 36, 10 | store.16 out, g | return f"
  expect optimized("w = load.64 p | s = shr.64 w, 36 | f = and.64 s, 0x3ff | {second}", "p, out")
    == "v12 = add.64 p, 4 | w = load.16 v12 | f = uextract w, 4, 10 | {second}"
}

test "a later field that goes pays for one too" {
  body = "w = load.64 p | f = uextract w, 36, 10 | x = load.16 0 | g = shr.16 x, 8 | store.8 f, g | return 0"
  expect optimized(body, "p, out")
    == "v12 = add.64 p, 4 | w = load.16 v12 | f = uextract w, 4, 10 | x = load.8 1 | store.8 f, x | return 0"
}

test "each field that goes pays for another load's address" {
  body = """
    w = load.64 0 | a = shr.64 w, 48 | b = uextract w, 48, 8 | store.16 out, a | store.8 p, b
    x = load.64 p | f = uextract x, 36, 10 | y = load.64 out | g = uextract y, 36, 10
    store.16 f, g | return 0
    """
  expect optimized(body, "p, out").count("load.16") == 3
}

test "a sum that goes pays for another load's address" {
  body = """
    x = load.64 out | g = uextract x, 36, 10
    a = add.64 p, -4 | w = load.64 a | f = uextract w, 36, 10 | store.16 f, g | return 0
    """
  expect optimized(body, "p, out").count("load.16") == 2
}

test "a move that can't be paid for doesn't give way to a wider one" {
  start = "w = load.64 0x1000 | s = sar.64 w, 48"
  expect optimized("{start} | f = and.64 s, -256 | return f", "p, out").starts_with("{start} | f =")
  expect optimized("{start} | f = and.64 s, -128 | return f", "p, out")
    .starts_with("w = load.16 0x1006 | s = sextract.64 w, 0, 16 | f =")
}
