import random { Rng }

import knownbits { Field, Function }

import ./helpers { function_of, optimized, optimized_function }
import ../testing/generate { random_width, random_word }
import ../testing/trials { Trial, random_trial }

// Returns what's left of instructions that compute r.
fn combined(body: Str) -> Text { optimized("{body} | return r").trim_suffix(" | return r") }

test combined {
  "a = shr.64 x, 12 | r = and.64 a, 0x3f" => "r = uextract x, 12, 6"
  "a = sar.32 x, 12 | r = and.64 0x3f, a" => "r = uextract x, 12, 6"
  "a = and.64 x, 0xff0 | r = shr.64 a, 4" => "r = uextract x, 4, 8"
  "a = shl.64 x, 8 | r = shr.64 a, 60"    => "r = uextract x, 52, 4"
  "a = shl.32 x, 20 | r = sar.32 a, 24"   => "r = sextract.32 x, 4, 8"
  "a = shl.32 x, 20 | r = sar.64 a, 24"   => "r = uextract x, 4, 8"
  "a = sar.64 x, 40 | r = sar.64 a, 40"   => "r = sextract.64 x, 63, 1"
  "a = sar.16 x, 12 | r = shl.8 a, 0"     => "r = sextract.8 x, 12, 4"
  "a = sar.32 x, 6 | r = sar.64 a, 31"    => "r = uextract x, 31, 1"
}

test "a signed field that's unpacked in four steps takes one" {
  steps = "a = shr.64 x, 20 | b = and.64 a, 0xfff | c = shl.64 b, 52 | r = sar.64 c, 52"
  expect combined(steps) == "r = sextract.64 x, 20, 12"
}

test "a link that has another use is bypassed, and stays" {
  shared = "a = sextract.64 x, 4, 8 | store.64 y, a"
  expect combined("{shared} | r = and.64 a, 0xffff") == "{shared} | r = sextract.16 x, 4, 8"
}

test "two shifts go altogether if the value was already extended" {
  expect optimized("a = sar.64 x, 56 | b = shl.64 a, 48 | c = sar.64 b, 48 | return c")
    == "a = sar.64 x, 56 | return a"
}

test "what isn't one field is left alone" {
  body = each(
    "a = shr.8 x, 2 | r = and.8 a, 5",
    "a = shl.64 x, 8 | r = shr.64 a, 4",
    "a = sar.8 x, 4 | r = and.8 a, 63",
    "a = shr.8 x, y | r = and.8 a, 15",
  )
  expect combined(body) == body
}

test "two signed steps become one when only the low half is stored" {
  (first, field) = each(("sextract.64 x, 8, 24", "16, 16"), ("sar.64 x, 40", "48, 16"))
  body = "a = {first} | f = sar.64 a, 8 | store.32 y, f | return 0"
  expect optimized(body) == "f = sextract.32 x, {field} | store.32 y, f | return 0"
  trial = Trial { arguments: [0x8001_0000_8001_0000, 0] }
  expect trial.outcome(optimized_function(body)).stored() == [0xffff_8001]
}

test "a shr of a signed field stays apart if the zeros that it brings in are needed" {
  body = "a = sar.64 x, 40 | f = shr.64 a, 8 | return f"
  expect optimized(body) == body
  trial = Trial { arguments: [u64.wrap(-1), 0] }
  expect trial.outcome(optimized_function(body)).returned == 0x00ff_ffff_ffff_ffff
}

test "a step that has been given a longer sign is still combined with the next" {
  steps = "a = sextract.16 x, 14, 5 | b = sextract.64 a, 3, 54 | c = sar.64 b, 12"
  expect combined("{steps} | r = or.64 c, 14") == "c = uextract x, 18, 1 | r = or.8 c, 14"
}

// Returns two to four signed steps that lead from x to r.
fn signed_steps(edit rng: Rng) -> Text {
  var steps = "s0 = move x"
  count = rng.between(2, 4)
  for i in 0..count {
    bits = random_width(edit rng).bits
    (down, length) = (rng.below(rng.between(1, bits)), rng.between(1, bits))
    steps.add(match rng.below(3) {
      0 => " | s{i + 1} = sar.{bits} s{i}, {down}"
      1 => " | s{i + 1} = sextract.{bits} s{i}, {min(down, 64 - length)}, {length}"
      else =>
        " | t{i} = shl.{bits} s{i}, {rng.between(0, down)} | s{i + 1} = sar.{bits} t{i}, {down}"
    })
  }

  "{steps} | r = move s{count}"
}

// Each bit of such a function's result is 0 or a copy of one of x's, so single bits show it all.
fn returns_one_field(function: Function) -> Bool {
  copies = List.filled_by(64, at => {
    trial = Trial { arguments: [u64(1) << at, 0] }
    trial.outcome(function).returned else panic("it has no loop")
  })

  low = copies.find_where(word => word != 0) else return false
  high = copies.find_last_where(word => word != 0) else low
  (length, extent) = (high - low + 1, copies[high].bit_width())
  if extent != length and (extent < length or extent is not 8 | 16 | 32 | 64) { return false }
  field = Field { offset: u8(low), length: u8(length), extent: u8(extent) }
  copies == List.filled_by(64, at => field.extract(u64(1) << at))
}

test "signed steps that amount to one field take one instruction, whatever is needed" (seed: u32) {
  var rng = random.new(seed)
  for _ in 0..10 {
    steps = signed_steps(edit rng)
    if not returns_one_field(function_of("x, y", "{steps} | return r")) { continue }
    for needed in [0xff, 0xffff, 0xffff_ffff, random_word(edit rng), ~random_word(edit rng)] {
      before = function_of("x, y", "{steps} | m = or.64 r, {~needed} | return m")
      (after, trial) = (knownbits.optimize(before), random_trial(edit rng, before))
      expect after.code.count(is_step) <= 1
      expect trial.outcome(after) == trial.outcome(before)
    }
  }
}

fn is_step(instruction: knownbits.Instruction) -> Bool {
  instruction is :extract(_, _) | :binary(:shift_left | :shift_right | :shift_right_signed, _, _, _)
}
