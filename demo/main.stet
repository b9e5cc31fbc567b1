// Optimizes a loop that unpacks sensor records, and shows what the pass found out on the way.

import knownbits { Function, Memory, Value }

// A record has a channel in bits 0 to 3, a signed reading in bits 4 to 15, and a gain in 16 to 23.
const source = """
  function(records, count, table)
  entry:
    jump next_record
  next_record:
    offset = phi entry: 0, next_record: next_offset
    aligned = and.64 offset, -4
    address = add.64 records, aligned
    word = load.64 address
    record = and.64 word, 0xffffffff
    channel = and.64 record, 15
    shifted = shr.64 record, 4
    raw = and.64 shifted, 0xfff
    at_top = shl.64 raw, 52
    reading = sar.64 at_top, 52
    upper = shr.64 record, 16
    gain = and.64 upper, 0xff
    product = mul.64 reading, gain
    scaled = sextract.64 product, 0, 32
    index = and.64 channel, 0xff
    distance = shl.64 index, 2
    slot = add.64 table, distance
    store.32 slot, scaled
    next_offset = add.64 offset, 4
    finished = shr.64 next_offset, 2
    more = ult.64 finished, count
    branch more, next_record, done
  done:
    return scaled
  """

fn main() {
  before = knownbits.parse(source)
  after = knownbits.optimize(before)
  Console.print("Before, in {before.instruction_count()} instructions:\n{before}\n")
  print_bits(before)
  Console.print("\nAfter, in {after.instruction_count()} instructions:\n{after}\n")
  Console.print("Before: {sample_run(before)}")
  Console.print("After:  {sample_run(after)}")
}

fn print_bits(function: Function) {
  analysis = knownbits.analyze(function)
  Console.print("Low 32 bits  Known (= repeats the next bit)    Needed")
  for at, instruction in function.code {
    if instruction.is_preset() or not instruction.has_result() { continue }
    value = Value(at)
    known = analysis.known(value).text()
    needed = analysis.needed(value).to_radix(2, 64).replace("0", ".").replace("1", "#")
    Console.print("{function.value_name(value).pad_end(12)} {known[32..]}  {needed[32..]}")
  }
}

fn sample_run(function: Function) -> Text {
  var memory = Memory.new()
  memory.write(0x1000, [0x41, 0x06, 3, 0xaa, 0xb2, 0xff, 10, 0xbb])
  returned = knownbits.run(function, [0x1000, 2, 0x2000], edit memory)
  stores = memory.stores.map(store => "{i32.wrap(store.value)} at 0x{store.address.hex(1)}")
  "stores {stores.join(" and ")}, and returns {Int.wrap(returned)}"
}
