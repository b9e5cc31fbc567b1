// Which bytes a load is left reading, and what becomes of its fields.

import random

import knownbits

import ./helpers { body_of, function_of, optimized, optimized_function }
import ../testing/generate { pick, random_width }
import ../testing/trials { Trial }

test "the top byte is loaded by itself" {
  after = optimized_function("w = load.64 p | hi = shr.64 w, 56 | return hi", "p, out")
  expect body_of(after) == "v7 = add.64 p, 7 | w = load.8 v7 | return w"
  expect Trial { arguments: [u64.wrap(-4), 0] }.reads(after).values() == [[[3]]]

  address = each(u64(100), u64.wrap(-4))
  trial = Trial { arguments: [address, 0], bytes: [1, 2, 3, 4, 5, 6, 7, 8], address }
  expect trial.outcome(after).returned == 8
}

test "only the needed bytes count" {
  expect optimized("w = load.64 p | s = shr.64 w, 16 | store.16 out, s | return 0", "p, out")
    == "v9 = add.64 p, 2 | w = load.16 v9 | store.16 out, w | return 0"
}

test "a protocol number is loaded by itself" {
  body = "a = add.64 p, 8 | w = load.32 a | s = shr.32 w, 8 | f = and.32 s, 255 | return f"
  expect optimized(body, "p, out") == "a = add.64 p, 9 | w = load.8 a | return w"
}

test "a signed field across two bytes loads just those" {
  body = "a = add.64 p, 4 | w = load.64 a | f = sextract.64 w, 36, 10 | return f"
  expect optimized(body, "p, out")
    == "a = add.64 p, 8 | w = load.16 a | f = sextract.64 w, 4, 10 | return f"
  trial = Trial { arguments: [100, 0], bytes: [1, 2, 3, 4, 5, 6, 7, 8, 0x0f, 0x20], address: 100 }
  expect trial.outcome(optimized_function(body, "p, out")).returned == u64.wrap(-512)
}

test "three bytes at the end are loaded from inside the old load" {
  expect optimized("w = load.64 0x1000 | f = shr.64 w, 40 | return f", "p, out")
    == "w = load.32 0x1004 | f = shr.32 w, 8 | return f"
}

test "a sar still extends its sign" {
  expect optimized("w = load.64 0 | f = sar.64 w, 56 | return f", "p, out")
    == "w = load.8 7 | f = sextract.64 w, 0, 8 | return f"
}

test "signed steps that amount to one field move their load" {
  (steps, address) =
    each(("a = sar.64 w, 40", "0x1006"), ("t = shl.64 w, 8 | a = sar.64 t, 40", "0x1005"))
  body = "w = load.64 0x1000 | {steps} | f = sar.64 a, 8 | store.32 out, f | return 0"
  expect optimized(body, "p, out")
    == "w = load.16 {address} | f = sextract.32 w, 0, 16 | store.32 out, f | return 0"
}

test "a field whose low bytes aren't needed is shifted back up" {
  expect optimized("w = load.64 0 | s = shr.64 w, 8 | f = and.64 s, 0x3c0000 | return f", "p, out")
    == "w = load.8 3 | s = shl.32 w, 16 | f = and.32 s, 0x3c0000 | return f"
  body = "w = load.64 0 | s = sar.64 w, 32 | f = or.64 s, 0xffff | g = move f | return g"
  expect optimized(body, "p, out")
    == "w = load.16 6 | v11 = sextract.64 w, 0, 16 | s = shl.64 v11, 16 | f = or.64 s, 0xffff | return f"
}

test "a load stays above a store, however far away its field is taken" {
  body = "w = load.64 0 | store.8 7, p | jump on | on: | f = shr.64 w, 56 | return f"
  expect optimized(body, "p, out") == "w = load.8 7 | store.8 7, p | jump on | on: | return w"
}

test "a load with nothing to gain stays as it is" {
  address = each("p", "16")
  body = each(
    "w = load.32 {address} | f = uextract w, 12, 16 | return f",
    "w = load.64 {address} | hi = shr.64 w, 56 | store.64 out, w | return hi",
    "w = load.64 {address} | f = shr.64 w, out | return f",
    "w = load.16 {address} | f = shr.16 w, 8 | g = and.16 w, 0xff00 | store.16 out, g | return f",
    "w = load.16 {address} | f = and.16 w, 0xff00 | return f",
  )
  expect optimized(body, "p, out") == body
}

test "a load that would be as narrow without moving only sheds its high bytes" {
  expect optimized("w = load.64 0 | f = uextract w, 8, 24 | return f", "p, out")
    == "w = load.32 0 | f = uextract w, 8, 24 | return f"
}

// The addresses that a `load.64 0` should be left reading, if these are its outermost needed bytes.
fn covering(first: Int, last: Int) -> List<u64> {
  (size, unmoved) = (1 << (last - first).bit_width(), 1 << last.bit_width())
  start = if size < unmoved { min(first, 8 - size) } else { 0 }
  List.filled_by(size, i => u64(start + i))
}

test "every field gets its own bytes, however it's unpacked" {
  bytes: List<u8> = [0x91, 0x62, 0xb3, 0x54, 0xe5, 0x36, 0xc7, 0xa8]
  for offset in 0..64 {
    for length in 1..=min(64 - offset, 34) {
      (mask, above) = ((u64(1) << length) - 1, 64 - offset - length)
      (first, last) = (offset / 8, (offset + length - 1) / 8)
      for steps in [
        "a = shr.64 w, {offset} | f = and.64 a, {mask}",
        "a = sar.64 w, {offset} | f = and.64 a, {mask}",
        "a = and.64 w, {mask << offset} | f = shr.64 a, {offset}",
        "a = shl.64 w, {above} | f = shr.64 a, {64 - length}",
        "a = shl.64 w, {above} | f = sar.64 a, {64 - length}",
      ] {
        before = function_of("p", "w = load.64 p | {steps} | return f")
        (after, trial) = (knownbits.optimize(before), Trial { arguments: [0], bytes })
        expect trial.reads(after).values() == [[covering(first, last)]]
        expect trial.outcome(after) == trial.outcome(before)
      }
    }
  }
}

test "a byte that's split is loaded by itself" {
  body = "w = load.64 0x1000 | b = shr.64 w, 56 | n = and.64 b, 15 | store.8 out, n | return b"
  expect optimized(body, "p, out")
    == "w = load.8 0x1007 | n = uextract w, 0, 4 | store.8 out, n | return w"
}

test "two nibbles share their byte" {
  body = "w = load.64 p | b = shr.64 w, 56 | lo = and.64 b, 15 | hi = shr.64 b, 4 | store.8 out, lo | return hi"
  expect optimized(body, "p, out")
    == "v12 = add.64 p, 7 | w = load.8 v12 | lo = uextract w, 0, 4 | hi = uextract w, 4, 4 | store.8 out, lo | return hi"
  trial = Trial { arguments: [100, 0], bytes: [1, 2, 3, 4, 5, 6, 7, 0x45], address: 100 }
  outcome = trial.outcome(optimized_function(body, "p, out"))
  expect outcome.stored() == [5] and outcome.returned == 4
}

test "two fields that lie apart get the bytes between them too" {
  body =
    "w = load.64 0x1000 | a = uextract w, 32, 8 | b = shr.64 w, 56 | store.64 out, a | return b"
  expect optimized(body, "p, out")
    == "w = load.32 0x1004 | a = uextract w, 0, 8 | b = shr.32 w, 24 | store.64 out, a | return b"
  trial = Trial { arguments: [0x1000, 0], bytes: [1, 2, 3, 4, 5, 6, 7, 8], address: 0x1000 }
  outcome = trial.outcome(optimized_function(body, "p, out"))
  expect outcome.stored() == [5] and outcome.returned == 8

  five_bytes = body.replace("32", "24")
  expect optimized(five_bytes, "p, out") == five_bytes
}

test "any number of fields get just the bytes that can change what's stored" (seed: u32) {
  var rng = random.new(seed), body = "w = load.64 0"
  lowest = rng.below(64)
  for i in 0..pick(edit rng, [1, 2, 2, 3, 3, 4, 5, 300]) {
    offset = min(lowest + rng.below(16), 63)
    length = rng.between(1, min(64 - offset, 12))
    field = pick(edit rng, [
      "shr.64 w, {offset}",
      "sar.64 w, {offset}",
      "uextract w, {offset}, {length}",
      "sextract.32 w, {offset}, {length}",
    ])
    body.add(" | f{i} = {field} | store.{random_width(edit rng).bits} 100, f{i}")
  }

  before = function_of("", "{body} | return 0")
  of_zeros = Trial { arguments: [] }.outcome(before)
  matters = List.filled_by(8, at => {
    bytes = List.filled_by(8, i => if i == at { u8(0xff) } else { 0 })
    Trial { arguments: [], bytes }.outcome(before) != of_zeros
  })

  first = matters.find(true) else panic("each field has a bit")
  last = matters.find_last_where(each => each) else first
  (after, trial) = (knownbits.optimize(before), Trial { arguments: [], bytes: rng.bytes(8) })
  expect trial.reads(after).values() == [[covering(first, last)]]
  expect trial.outcome(after) == trial.outcome(before)
}

test "a load is moved for a field on each arm" {
  body = """
    w = load.64 0x1000 | branch p, yes, no
    yes: | a = uextract w, 48, 8 | jump join
    no: | b = sar.64 w, 56 | jump join
    join: | r = phi yes: a, no: b | return r
    """
  after = optimized_function(body, "p, out")
  expect body_of(after)
    == "w = load.16 0x1006 | branch p, yes, no | yes: | a = uextract w, 0, 8 | jump join | "
      + "no: | b = sextract.64 w, 8, 8 | jump join | join: | r = phi yes: a, no: b | return r"

  (p, returned) = each((u64(1), u64(7)), (0, 0xffff_ffff_ffff_ff80))
  trial = Trial { arguments: [p, 0], bytes: [1, 2, 3, 4, 5, 6, 7, 0x80], address: 0x1000 }
  expect trial.outcome(after).returned == returned
}

test "a mask that a move makes needless stays until the function is optimized again" {
  body = "a = add.64 p, 8 | w = load.64 a | f = shr.64 w, 48 | g = and.64 f, 0xff00 | return g"
  start = "a = add.64 p, 15 | w = load.8 a | f = shl.16 w, 8"
  once = optimized_function(body, "p, out")
  expect body_of(once) == "{start} | g = and.16 f, 0xff00 | return g"
  expect body_of(knownbits.optimize(once)) == "{start} | return f"
}
