// Takes a large function of each shape through every step. Each has to take about linear time, and
// the function has to do the same at the end.

import knownbits { Function, Memory, Store }

import ../machine/verify { verify }
import ../testing/shapes { Shape }
import ../testing/timing { expect_linear }

const size = 300_000

data BehavesDifferently { shape: Shape }

fn main() {
  for shape in Shape.all {
    expect_linear(shape.name, size, (count, edit laps) => {
      before = shape.build(count)
      laps.end("building")
      verify(before)  // `finish` only falls back on this for some shapes.
      laps.end("the full check")
      _ = knownbits.analyze(before)
      laps.end("analyzing")
      after = knownbits.optimize(before)
      laps.end("optimizing")
      text = before.text()
      laps.end("writing")
      parsed = knownbits.parse(text)
      laps.end("parsing")
      spaced = knownbits.parse(text.replace(" ", "  ").replace(":", " :"))
      laps.end("parsing the slow way")

      verify(after)
      expected = outcome(before)
      if [after, parsed, spaced].any(function => outcome(function) != expected) {
        fail BehavesDifferently { shape }
      }
    })
  }
}

fn outcome(function: Function) -> (List<Store>, u64?) {
  var memory = Memory.new()
  memory.write(0, List.filled_by(size, i => u8.wrap(i * i / 7)))
  arguments = List.filled(function.parameter_count(), u64(3))
  returned: u64? = knownbits.run(function, arguments, edit memory, 100) catch :too_many_jumps {
    none
  }

  (memory.stores, returned)
}
