import ./parser { parse }
import ./word { all_bits }

const swaps = """
  function(x, y, times)
  entry:
    jump again
  again:
    a = phi entry: x, again: b
    b = phi entry: y, again: a
    left = phi entry: times, again: fewer
    fewer = sub.64 left, 1
    branch left, again, done
  done:
    return a
  """

test "phis take their values all at once" {
  var memory = Memory.new()
  times = each(0..4)
  expect run(parse(swaps), [10, 20, u64(times)], edit memory)
    == if times % 2 == 0 { 10 } else { 20 }
}

test "a run needs its arguments, and stops at max_jumps" {
  var memory = Memory.new()
  expect run(parse(swaps), [1, 2], edit memory) fails :wrong_argument_count
  expect run(parse(swaps), [1, 2, 3], edit memory, 4) fails :too_many_jumps
  expect run(parse(swaps), [1, 2, 3], edit memory, 5) == 2
}

test "memory is little-endian, and its addresses wrap" {
  function = parse("""
    function(address)
    entry:
      word = load.32 address
      field = sextract.64 word, 8, 8
      chosen = select word, field, 7
      store.16 64, chosen
      return word
    """)
  var memory = Memory.new()
  memory.write(all_bits, [1, 0x82, 3])
  expect run(function, [all_bits], edit memory) == 0x03_8201
  expect memory.stores == [Store { width: :w16, address: 64, value: 0xff82 }]
  expect memory.load(:w64, 63) == 0xff_8200
}
