import knownbits

import ./helpers { function_of, optimized }
import ../testing/trials { Outcome, Trial }

// Returns what's left of instructions that compute r.
fn combined(body: Str) -> Text { optimized("{body} | return r").trim_suffix(" | return r") }

test combined {
  "a = shr.64 x, 12 | r = and.64 a, 0x3f" => "r = uextract x, 12, 6"
  "a = sar.32 x, 12 | r = and.64 0x3f, a" => "r = uextract x, 12, 6"
  "a = and.64 x, 0xff0 | r = shr.64 a, 4" => "r = uextract x, 4, 8"
  "a = shl.64 x, 8 | r = shr.64 a, 60"    => "r = uextract x, 52, 4"
  "a = shl.32 x, 20 | r = sar.32 a, 24"   => "r = sextract.32 x, 4, 8"
  "a = shl.32 x, 20 | r = sar.64 a, 24"   => "r = uextract x, 4, 8"
  "a = sar.64 x, 40 | r = sar.64 a, 40"   => "r = sextract.64 x, 63, 1"
}

test "a signed field that's unpacked in four steps takes one" {
  steps = "a = shr.64 x, 20 | b = and.64 a, 0xfff | c = shl.64 b, 52 | r = sar.64 c, 52"
  expect combined(steps) == "r = sextract.64 x, 20, 12"
}

test "a link that has another use is bypassed, and stays" {
  shared = "a = sextract.64 x, 4, 8 | store.64 y, a"
  expect combined("{shared} | r = and.64 a, 0xffff") == "{shared} | r = sextract.16 x, 4, 8"
}

test "two shifts go altogether if the value was already extended" {
  expect optimized("a = sar.64 x, 56 | b = shl.64 a, 48 | c = sar.64 b, 48 | return c")
    == "a = sar.64 x, 56 | return a"
}

test "what isn't one field is left alone" {
  body = each(
    "a = shr.8 x, 2 | r = and.8 a, 5",
    "a = shl.64 x, 8 | r = shr.64 a, 4",
    "a = sar.8 x, 4 | r = and.8 a, 63",
    "a = shr.8 x, y | r = and.8 a, 15",
  )
  expect combined(body) == body
}

fn outcome(body: Str, x: u64) -> Outcome {
  Trial { arguments: [x, 0], bytes: [] }.outcome(knownbits.optimize(function_of("x, y", body)))
}

test "two signed steps become one when only the low half is stored" {
  (first, field) = each(("sextract.64 x, 8, 24", "16, 16"), ("sar.64 x, 40", "48, 16"))
  body = "a = {first} | f = sar.64 a, 8 | store.32 y, f | return 0"
  expect optimized(body) == "f = sextract.32 x, {field} | store.32 y, f | return 0"
  expect outcome(body, 0x8001_0000_8001_0000).stores[0].value == 0xffff_8001
}

test "a shr of a signed field stays apart if the zeros that it brings in are needed" {
  body = "a = sar.64 x, 40 | f = shr.64 a, 8 | return f"
  expect optimized(body) == body
  expect outcome(body, u64.wrap(-1)).returned == 0x00ff_ffff_ffff_ffff
}
