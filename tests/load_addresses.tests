// What becomes of a moved load's address.

import knownbits

import ./helpers { body_of, function_of, optimized, optimized_function, value }
import ../testing/trials { Trial }

test "an address wraps, and its constant may come first" {
  expect optimized("w = load.64 -4 | f = shr.64 w, 56 | return f", "p, out")
    == "w = load.8 3 | return w"
  expect optimized("a = add.64 -4, p | w = load.64 a | f = shr.64 w, 56 | return f", "p, out")
    == "a = add.64 p, 3 | w = load.8 a | return w"
}

test "an address that has another use stays as it is" {
  body = "a = add.64 p, 8 | w = load.64 a | f = shr.64 w, 56 | store.8 a, f | return 0"
  expect optimized(body, "p, out")
    == "a = add.64 p, 8 | v11 = add.64 a, 7 | w = load.8 v11 | store.8 a, w | return 0"
}

test "a moved load and its new address have its origin, and can be written and read back" {
  before = function_of("p, out", "w = load.64 p | hi = shr.64 w, 56 | return hi")
  once = knownbits.optimize(before)
  for after in [once, knownbits.optimize(once)] {
    expect knownbits.parse(after.text()).text() == once.text()
    for name in ["w", "v7"] {
      expect after.origin(value(after, name)) == value(before, "w")
    }
  }
}

test "a new address takes no name that was given, even to a value that has gone" {
  expect optimized("v7 = load.64 p | v8 = shr.64 v7, 56 | return v8", "p, out")
    == "v9 = add.64 p, 7 | v7 = load.8 v9 | return v7"
}

// Returns what becomes of the instructions that compute a, when the top byte is taken from there.
fn address_of(lines: Str) -> Text {
  optimized("{lines} | w = load.64 a | f = shr.64 w, 56 | return f", "p, out")
    .cut_text(" | w = load.8").0
}

test address_of {
  "i = load.8 p | a = add.64 i, 8"       => "i = load.8 p | a = add.16 i, 15"
  "i = and.64 p, 0xf0 | a = add.64 i, 8" => "i = and.8 p, 0xf0 | a = add.8 i, 15"
  "i = and.64 p, 0xf0 | a = add.64 i, 9" => "i = and.8 p, 0xf0 | a = add.16 i, 16"
  "i = or.8 p, 16 | a = add.64 i, -16"   => "i = or.8 p, 16 | a = add.8 i, 0xf7"
  "a = add.32 p, 8"                      => "a = add.32 p, 8 | v9 = add.64 a, 7"
  "a = sub.64 p, 8"                      => "a = sub.64 p, 8 | v9 = add.64 a, 7"
}

test "a sum that a test has narrowed takes in the skipped bytes" {
  check = "ok = ult.64 p, 0x80 | branch ok, small, big | big: | return 0 | small:"
  expect address_of("{check} | a = add.64 p, 0x7f") == "{check} | a = add.16 p, 0x86"
}

test "a sum isn't widened to bits that another field no longer clears" {
  body = """
    x = load.64 p | g = uextract x, 8, 4 | up = shl.64 g, 20 | i = shr.64 up, 16
    a = add.64 i, 12 | w = load.64 a | f = shr.64 w, 56 | return f
    """
  expect optimized(body, "p, out").count("load.8") == 2
  bytes = List.filled_by(100, at => u8(0x52 + at))
  trial = Trial { arguments: [0, 0], bytes }
  expect trial.outcome(optimized_function(body, "p, out")).returned == bytes[0x30 + 12 + 7]
}

test "a sum isn't widened to the bytes that its base's load has for another field" {
  body = """
    x = load.64 0 | top = shr.64 x, 56 | store.8 out, top
    big = uextract x, 39, 1 | branch big, off, on | off: | return 0 | on:
    j = uextract x, 32, 8 | a = add.64 j, 0x7f | w = load.64 a | f = shr.64 w, 56 | return f
    """
  expect optimized(body, "p, out").starts_with("x = load.32 4")
    and optimized(body, "p, out").contains("w = load.8")
  bytes = List.filled_by(200, at => u8(at + 1))
  trial = Trial { arguments: [0, 0], bytes }
  expect trial.outcome(optimized_function(body, "p, out")).returned == bytes[5 + 0x7f + 7]
}

test "a load that's moved back to its pointer needs no sum" {
  (offset, shift, width) = each((-4, 32, 32), (-7, 56, 8))
  body = "a = add.64 p, {offset} | w = load.64 a | f = shr.64 w, {shift} | return f"
  expect optimized(body, "p, out") == "w = load.{width} p | return w"
}

test "a narrow sum that wraps doesn't come back to its pointer" {
  before = function_of("p, out", "a = add.8 p, -7 | w = load.64 a | f = shr.64 w, 56 | return f")
  reads = Trial { arguments: [2, 0] }.reads(knownbits.optimize(before))
  expect reads.values() == [[[0x102]]]
}

test "a narrow sum that comes to zero stays if it cuts off its base" {
  expect address_of(
    "bit = and.8 p, 16 | branch bit, on, off | off: | return 0 | on: | a = add.8 p, -7"
  ).ends_with("a = add.8 p, 0x100")
}

test "a move leaves nothing in any address for another round to delete" {
  base = each("move p", "or.8 p, 16", "or.16 p, 8", "load.8 p", "uextract p, 3, 20")
  for offset in -9..=1 {
    for byte in 1..8 {
      for operands in ["i, {offset}", "{offset}, i"] {
        before = function_of(
          "p",
          """
            i = {base} | a = add.64 {operands} | w = load.64 a
            f = uextract w, {8 * byte}, 8 | return f
            """,
        )
        (after, trial) = (knownbits.optimize(before), Trial { arguments: [0x123] })
        expect knownbits.optimize(after).instruction_count() == after.instruction_count()
        old_reads = trial.reads(before).get(value(before, "w")) else panic("the load runs")
        expect trial.reads(after).get(value(before, "w")) == [[old_reads[0][byte]]]
      }
    }
  }
}

test "a narrow sum of a select that comes to zero stays until it's optimized again" {
  body = "i = select p, 0x10, 0x30 | a = add.64 i, -7 | w = load.64 a | f = shr.64 w, 56 | return f"
  once = optimized_function(body, "p, out")
  expect body_of(once) == "i = select p, 16, 48 | a = add.8 i, 0x100 | w = load.8 a | return w"
  expect Trial { arguments: [1, 0] }.reads(once).values() == [[[16]]]
  expect body_of(knownbits.optimize(once)) == "i = select p, 16, 48 | w = load.8 i | return w"
}

test "a sum in a loop takes in the skipped bytes on each trip" {
  body = """
    jump top
    top: | q = phi entry: p, top: r | a = add.64 q, 4 | w = load.32 a | f = shr.32 w, 24
    store.8 out, f | r = add.64 q, 8 | branch f, top, done
    done: | return r
    """
  after = optimized_function(body, "p, out")
  expect body_of(after)
    == "jump top | top: | q = phi entry: p, top: r | a = add.64 q, 7 | w = load.8 a | "
      + "store.8 out, w | r = add.64 q, 8 | branch w, top, done | done: | return r"

  trial = Trial { arguments: [100, 0], bytes: [5], address: 107 }
  outcome = trial.outcome(after)
  expect trial.reads(after).values() == [[[107], [115]]]
  expect outcome.stored() == [5, 0] and outcome.returned == 116
}
