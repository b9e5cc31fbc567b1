import random

import knownbits

import ./helpers { body_of, function_of, optimized, optimized_function, value }
import ../testing/generate { pick, random_width }
import ../testing/trials { Trial }

const top_byte = "w = load.64 p | hi = shr.64 w, 56 | return hi"

test "the top byte is loaded by itself" {
  after = optimized_function(top_byte, "p, out")
  expect body_of(after) == "v7 = add.64 p, 7 | w = load.8 v7 | return w"
  expect Trial { arguments: [u64.wrap(-4), 0] }.reads(after).values() == [[[3]]]

  address = each(u64(100), u64.wrap(-4))
  trial = Trial { arguments: [address, 0], bytes: [1, 2, 3, 4, 5, 6, 7, 8], address }
  expect trial.outcome(after).returned == 8
}

test "a moved load and its new address have its origin, and can be written and read back" {
  before = function_of("p, out", top_byte)
  once = knownbits.optimize(before)
  for after in [once, knownbits.optimize(once)] {
    expect knownbits.parse(after.text()).text() == once.text()
    for name in ["w", "v7"] {
      expect after.origin(value(after, name)) == value(before, "w")
    }
  }
}

test "a new address takes no name that was given, even to a value that has gone" {
  expect optimized("v7 = load.64 p | v8 = shr.64 v7, 56 | return v8", "p, out")
    == "v9 = add.64 p, 7 | v7 = load.8 v9 | return v7"
}

test "only the needed bytes count" {
  expect optimized("w = load.64 p | s = shr.64 w, 16 | store.16 out, s | return 0", "p, out")
    == "v9 = add.64 p, 2 | w = load.16 v9 | store.16 out, w | return 0"
}

test "an address that has another use stays as it is" {
  body = "a = add.64 p, 8 | w = load.64 a | f = shr.64 w, 56 | store.8 a, f | return 0"
  expect optimized(body, "p, out")
    == "a = add.64 p, 8 | v11 = add.64 a, 7 | w = load.8 v11 | store.8 a, w | return 0"
}

test "a load isn't moved if that would make the function longer" {
  body = "w = load.64 p | f = uextract w, 36, 10 | return f"
  expect optimized(body, "p, out") == body
}

test "an instruction that's saved pays for the first new address" {
  second = "x = load.64 out | g = uextract x, 36, 10 | store.16 out, g | return f"
  expect optimized("w = load.64 p | s = shr.64 w, 36 | f = and.64 s, 0x3ff | {second}", "p, out")
    == "v12 = add.64 p, 4 | w = load.16 v12 | f = uextract w, 4, 10 | {second}"
}

test "a later field that goes pays for one too" {
  body = "w = load.64 p | f = uextract w, 36, 10 | x = load.16 0 | g = shr.16 x, 8 | store.8 f, g | return 0"
  expect optimized(body, "p, out")
    == "v12 = add.64 p, 4 | w = load.16 v12 | f = uextract w, 4, 10 | x = load.8 1 | store.8 f, x | return 0"
}

test "a protocol number is loaded by itself" {
  body = "a = add.64 p, 8 | w = load.32 a | s = shr.32 w, 8 | f = and.32 s, 255 | return f"
  expect optimized(body, "p, out") == "a = add.64 p, 9 | w = load.8 a | return w"
}

test "a signed field across two bytes loads just those" {
  body = "a = add.64 p, 4 | w = load.64 a | f = sextract.64 w, 36, 10 | return f"
  expect optimized(body, "p, out")
    == "a = add.64 p, 8 | w = load.16 a | f = sextract.64 w, 4, 10 | return f"
  trial = Trial { arguments: [100, 0], bytes: [1, 2, 3, 4, 5, 6, 7, 8, 0x0f, 0x20], address: 100 }
  expect trial.outcome(optimized_function(body, "p, out")).returned == u64.wrap(-512)
}

test "three bytes at the end are loaded from inside the old load" {
  expect optimized("w = load.64 0x1000 | f = shr.64 w, 40 | return f", "p, out")
    == "w = load.32 0x1004 | f = shr.32 w, 8 | return f"
}

test "a sar still extends its sign" {
  expect optimized("w = load.64 0 | f = sar.64 w, 56 | return f", "p, out")
    == "w = load.8 7 | f = sextract.64 w, 0, 8 | return f"
}

test "signed steps that amount to one field move their load" {
  (steps, address) =
    each(("a = sar.64 w, 40", "0x1006"), ("t = shl.64 w, 8 | a = sar.64 t, 40", "0x1005"))
  body = "w = load.64 0x1000 | {steps} | f = sar.64 a, 8 | store.32 out, f | return 0"
  expect optimized(body, "p, out")
    == "w = load.16 {address} | f = sextract.32 w, 0, 16 | store.32 out, f | return 0"
}

test "a field whose low bytes aren't needed is shifted back up" {
  expect optimized("w = load.64 0 | s = shr.64 w, 8 | f = and.64 s, 0x3c0000 | return f", "p, out")
    == "w = load.8 3 | s = shl.32 w, 16 | f = and.32 s, 0x3c0000 | return f"
  body = "w = load.64 0 | s = sar.64 w, 32 | f = or.64 s, 0xffff | g = move f | return g"
  expect optimized(body, "p, out")
    == "w = load.16 6 | v11 = sextract.64 w, 0, 16 | s = shl.64 v11, 16 | f = or.64 s, 0xffff | return f"
}

test "an address wraps, and its constant may come first" {
  expect optimized("w = load.64 -4 | f = shr.64 w, 56 | return f", "p, out")
    == "w = load.8 3 | return w"
  expect optimized("a = add.64 -4, p | w = load.64 a | f = shr.64 w, 56 | return f", "p, out")
    == "a = add.64 p, 3 | w = load.8 a | return w"
}

// Returns what becomes of the instructions that compute a, when the top byte is taken from there.
fn address_of(lines: Str) -> Text {
  optimized("{lines} | w = load.64 a | f = shr.64 w, 56 | return f", "p, out")
    .cut_text(" | w = load.8").0
}

test address_of {
  "i = load.8 p | a = add.64 i, 8"       => "i = load.8 p | a = add.16 i, 15"
  "i = and.64 p, 0xf0 | a = add.64 i, 8" => "i = and.8 p, 0xf0 | a = add.8 i, 15"
  "i = and.64 p, 0xf0 | a = add.64 i, 9" => "i = and.8 p, 0xf0 | a = add.16 i, 16"
  "i = or.8 p, 16 | a = add.64 i, -16"   => "i = or.8 p, 16 | a = add.8 i, 0xf7"
  "a = add.32 p, 8"                      => "a = add.32 p, 8 | v9 = add.64 a, 7"
  "a = sub.64 p, 8"                      => "a = sub.64 p, 8 | v9 = add.64 a, 7"
}

test "a sum that a test has narrowed takes in the skipped bytes" {
  check = "ok = ult.64 p, 0x80 | branch ok, small, big | big: | return 0 | small:"
  expect address_of("{check} | a = add.64 p, 0x7f") == "{check} | a = add.16 p, 0x86"
}

test "a sum isn't widened to bits that another field no longer clears" {
  body = """
    x = load.64 p | g = uextract x, 8, 4 | up = shl.64 g, 20 | i = shr.64 up, 16
    a = add.64 i, 12 | w = load.64 a | f = shr.64 w, 56 | return f
    """
  expect optimized(body, "p, out").count("load.8") == 2
  bytes = List.filled_by(100, at => u8(0x52 + at))
  trial = Trial { arguments: [0, 0], bytes }
  expect trial.outcome(optimized_function(body, "p, out")).returned == bytes[0x30 + 12 + 7]
}

test "a load stays above a store, however far away its field is taken" {
  body = "w = load.64 0 | store.8 7, p | jump on | on: | f = shr.64 w, 56 | return f"
  expect optimized(body, "p, out") == "w = load.8 7 | store.8 7, p | jump on | on: | return w"
}

test "a load with nothing to gain stays as it is" {
  address = each("p", "16")
  body = each(
    "w = load.32 {address} | f = uextract w, 12, 16 | return f",
    "w = load.64 {address} | hi = shr.64 w, 56 | store.64 out, w | return hi",
    "w = load.64 {address} | f = shr.64 w, out | return f",
    "w = load.16 {address} | f = shr.16 w, 8 | g = and.16 w, 0xff00 | store.16 out, g | return f",
    "w = load.16 {address} | f = and.16 w, 0xff00 | return f",
  )
  expect optimized(body, "p, out") == body
}

test "a load that would be as narrow without moving only sheds its high bytes" {
  expect optimized("w = load.64 0 | f = uextract w, 8, 24 | return f", "p, out")
    == "w = load.32 0 | f = uextract w, 8, 24 | return f"
}

// The addresses that a `load.64 0` should be left reading, if these are its outermost needed bytes.
fn covering(first: Int, last: Int) -> List<u64> {
  (size, unmoved) = (1 << (last - first).bit_width(), 1 << last.bit_width())
  start = if size < unmoved { min(first, 8 - size) } else { 0 }
  List.filled_by(size, i => u64(start + i))
}

test "every field gets its own bytes, however it's unpacked" {
  bytes: List<u8> = [0x91, 0x62, 0xb3, 0x54, 0xe5, 0x36, 0xc7, 0xa8]
  for offset in 0..64 {
    for length in 1..=min(64 - offset, 34) {
      (mask, above) = ((u64(1) << length) - 1, 64 - offset - length)
      (first, last) = (offset / 8, (offset + length - 1) / 8)
      for steps in [
        "a = shr.64 w, {offset} | f = and.64 a, {mask}",
        "a = sar.64 w, {offset} | f = and.64 a, {mask}",
        "a = and.64 w, {mask << offset} | f = shr.64 a, {offset}",
        "a = shl.64 w, {above} | f = shr.64 a, {64 - length}",
        "a = shl.64 w, {above} | f = sar.64 a, {64 - length}",
      ] {
        before = function_of("p", "w = load.64 p | {steps} | return f")
        (after, trial) = (knownbits.optimize(before), Trial { arguments: [0], bytes })
        expect trial.reads(after).values() == [[covering(first, last)]]
        expect trial.outcome(after) == trial.outcome(before)
      }
    }
  }
}

test "a byte that's split is loaded by itself" {
  body = "w = load.64 0x1000 | b = shr.64 w, 56 | n = and.64 b, 15 | store.8 out, n | return b"
  expect optimized(body, "p, out")
    == "w = load.8 0x1007 | n = uextract w, 0, 4 | store.8 out, n | return w"
}

test "two nibbles share their byte" {
  body = "w = load.64 p | b = shr.64 w, 56 | lo = and.64 b, 15 | hi = shr.64 b, 4 | store.8 out, lo | return hi"
  expect optimized(body, "p, out")
    == "v12 = add.64 p, 7 | w = load.8 v12 | lo = uextract w, 0, 4 | hi = uextract w, 4, 4 | store.8 out, lo | return hi"
  trial = Trial { arguments: [100, 0], bytes: [1, 2, 3, 4, 5, 6, 7, 0x45], address: 100 }
  outcome = trial.outcome(optimized_function(body, "p, out"))
  expect outcome.stored() == [5] and outcome.returned == 4
}

test "two fields that lie apart get the bytes between them too" {
  body =
    "w = load.64 0x1000 | a = uextract w, 32, 8 | b = shr.64 w, 56 | store.64 out, a | return b"
  expect optimized(body, "p, out")
    == "w = load.32 0x1004 | a = uextract w, 0, 8 | b = shr.32 w, 24 | store.64 out, a | return b"
  trial = Trial { arguments: [0x1000, 0], bytes: [1, 2, 3, 4, 5, 6, 7, 8], address: 0x1000 }
  outcome = trial.outcome(optimized_function(body, "p, out"))
  expect outcome.stored() == [5] and outcome.returned == 8

  five_bytes = body.replace("32", "24")
  expect optimized(five_bytes, "p, out") == five_bytes
}

test "any number of fields get just the bytes that can change what's stored" (seed: u32) {
  var rng = random.new(seed), body = "w = load.64 0"
  lowest = rng.below(64)
  for i in 0..pick(edit rng, [1, 2, 2, 3, 3, 4, 5, 300]) {
    offset = min(lowest + rng.below(16), 63)
    length = rng.between(1, min(64 - offset, 12))
    field = pick(edit rng, [
      "shr.64 w, {offset}",
      "sar.64 w, {offset}",
      "uextract w, {offset}, {length}",
      "sextract.32 w, {offset}, {length}",
    ])
    body.add(" | f{i} = {field} | store.{random_width(edit rng).bits} 100, f{i}")
  }

  before = function_of("", "{body} | return 0")
  of_zeros = Trial { arguments: [] }.outcome(before)
  matters = List.filled_by(8, at => {
    bytes = List.filled_by(8, i => if i == at { u8(0xff) } else { 0 })
    Trial { arguments: [], bytes }.outcome(before) != of_zeros
  })

  first = matters.find(true) else panic("each field has a bit")
  last = matters.find_last_where(each => each) else first
  (after, trial) = (knownbits.optimize(before), Trial { arguments: [], bytes: rng.bytes(8) })
  expect trial.reads(after).values() == [[covering(first, last)]]
  expect trial.outcome(after) == trial.outcome(before)
}

test "a sum isn't widened to the bytes that its base's load has for another field" {
  body = """
    x = load.64 0 | top = shr.64 x, 56 | store.8 out, top
    big = uextract x, 39, 1 | branch big, off, on | off: | return 0 | on:
    j = uextract x, 32, 8 | a = add.64 j, 0x7f | w = load.64 a | f = shr.64 w, 56 | return f
    """
  expect optimized(body, "p, out").starts_with("x = load.32 4")
    and optimized(body, "p, out").contains("w = load.8")
  bytes = List.filled_by(200, at => u8(at + 1))
  trial = Trial { arguments: [0, 0], bytes }
  expect trial.outcome(optimized_function(body, "p, out")).returned == bytes[5 + 0x7f + 7]
}

test "each field that goes pays for another load's address" {
  body = """
    w = load.64 0 | a = shr.64 w, 48 | b = uextract w, 48, 8 | store.16 out, a | store.8 p, b
    x = load.64 p | f = uextract x, 36, 10 | y = load.64 out | g = uextract y, 36, 10
    store.16 f, g | return 0
    """
  expect optimized(body, "p, out").count("load.16") == 3
}

test "a load that's moved back to its pointer needs no sum" {
  (offset, shift, width) = each((-4, 32, 32), (-7, 56, 8))
  body = "a = add.64 p, {offset} | w = load.64 a | f = shr.64 w, {shift} | return f"
  expect optimized(body, "p, out") == "w = load.{width} p | return w"
}

test "a narrow sum that wraps doesn't come back to its pointer" {
  before = function_of("p, out", "a = add.8 p, -7 | w = load.64 a | f = shr.64 w, 56 | return f")
  reads = Trial { arguments: [2, 0] }.reads(knownbits.optimize(before))
  expect reads.values() == [[[0x102]]]
}

test "a move leaves nothing in any address for another round to delete" {
  base = each("move p", "or.8 p, 16", "or.16 p, 8", "load.8 p", "uextract p, 3, 20")
  for offset in -9..=1 {
    for byte in 1..8 {
      for operands in ["i, {offset}", "{offset}, i"] {
        before = function_of(
          "p",
          """
            i = {base} | a = add.64 {operands} | w = load.64 a
            f = uextract w, {8 * byte}, 8 | return f
            """,
        )
        (after, trial) = (knownbits.optimize(before), Trial { arguments: [0x123] })
        expect knownbits.optimize(after).instruction_count() == after.instruction_count()
        old_reads = trial.reads(before).get(value(before, "w")) else panic("the load runs")
        expect trial.reads(after).get(value(before, "w")) == [[old_reads[0][byte]]]
      }
    }
  }
}

test "a narrow sum that comes to zero stays if it cuts off its base" {
  expect address_of(
    "bit = and.8 p, 16 | branch bit, on, off | off: | return 0 | on: | a = add.8 p, -7"
  ).ends_with("a = add.8 p, 0x100")
}

test "a sum that goes pays for another load's address" {
  body = """
    x = load.64 out | g = uextract x, 36, 10
    a = add.64 p, -4 | w = load.64 a | f = uextract w, 36, 10 | store.16 f, g | return 0
    """
  expect optimized(body, "p, out").count("load.16") == 2
}
