import knownbits { Memory }

import ./helpers { body_of, function_of }

fn moved(body: Str) -> Text { body_of(knownbits.optimize(function_of("p, out", body))) }

// What an optimized function returns, with some bytes at p.
fn returned(body: Str, p: u64, bytes: [u8]) -> u64 {
  var memory = Memory.new()
  memory.write(p, bytes)
  knownbits.run(knownbits.optimize(function_of("p, out", body)), [p, 0], edit memory)
}

test "a protocol number is loaded by itself" {
  expect moved("a = add.64 p, 8 | w = load.32 a | s = shr.32 w, 8 | f = and.32 s, 255 | return f")
    == "a = add.64 p, 9 | w = load.8 a | return w"
}

test "a signed field across two bytes loads just those" {
  body = "a = add.64 p, 4 | w = load.64 a | f = sextract.64 w, 36, 10 | return f"
  expect moved(body) == "a = add.64 p, 8 | w = load.16 a | f = sextract.64 w, 4, 10 | return f"
  expect Int.wrap(returned(body, 100, [1, 2, 3, 4, 5, 6, 7, 8, 0x0f, 0x20])) == -512
}

test "three bytes at the end are loaded from inside the old load" {
  expect moved("w = load.64 0x1000 | f = shr.64 w, 40 | return f")
    == "w = load.32 0x1004 | f = shr.32 w, 8 | return f"
}

test "a sar still extends its sign" {
  expect moved("w = load.64 0 | f = sar.64 w, 56 | return f")
    == "w = load.8 7 | f = sextract.64 w, 0, 8 | return f"
}

test "an address wraps, and its constant may come first" {
  expect moved("w = load.64 -4 | f = shr.64 w, 56 | return f") == "w = load.8 3 | return w"
  expect moved("a = add.64 -4, p | w = load.64 a | f = shr.64 w, 56 | return f")
    == "a = add.64 p, 3 | w = load.8 a | return w"
}

test "a load stays above a store, however far away its field is taken" {
  expect moved("w = load.64 0 | store.8 7, p | jump on | on: | f = shr.64 w, 56 | return f")
    == "w = load.8 7 | store.8 7, p | jump on | on: | return w"
}

test "a load with nothing to gain stays as it is" {
  address = each("p", "16")
  body = each(
    "w = load.32 {address} | f = uextract w, 12, 16 | return f",
    "w = load.64 {address} | hi = shr.64 w, 56 | store.64 out, w | return hi",
    "w = load.64 {address} | f = shr.64 w, out | return f",
    "w = load.16 {address} | f = and.16 w, 0xff00 | return f",
  )
  expect moved(body) == body
}

test "a load that would be as narrow without moving only sheds its high bytes" {
  expect moved("w = load.64 0 | f = uextract w, 8, 24 | return f")
    == "w = load.32 0 | f = uextract w, 8, 24 | return f"
}
