// Optimizes a large function of each shape, and checks that it still does the same. A pass that
// took quadratic time on one of them would need many minutes.

import knownbits { Function, Memory, Store }

import ../testing/shapes { Shape }

const size = 300_000
const time_limit = 30s

fn main() -> u8 {
  for shape in Shape.all {
    before = shape.build(size)
    start = Clock.monotonic()
    after = knownbits.optimize(before)
    elapsed = Clock.monotonic() - start
    if elapsed > time_limit {
      Log.line("{shape} took {elapsed}")
      return 1
    }

    if outcome(after) != outcome(before) {
      Log.line("{shape} behaves differently after it's optimized")
      return 1
    }
  }

  0
}

fn outcome(function: Function) -> (List<Store>, u64?) {
  var memory = Memory.new()
  memory.write(0, List.filled_by(size, i => u8.wrap(i * i / 7)))
  arguments = List.filled(function.parameter_count(), u64(3))
  returned: u64? = knownbits.run(function, arguments, edit memory, 100) catch :too_many_jumps {
    none
  }

  (memory.stores, returned)
}
