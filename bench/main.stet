// Times the package on large functions of each shape. Its argument is the number of instructions,
// which is a million by default.

import knownbits

import ../testing/shapes { Shape }

fn main() -> u8 {
  size = match Env.args() {
    [] => 1_000_000
    [count] if count.to_int() is some(number) and number > 0 => number
    else => {
      Log.line("usage: bench [INSTRUCTIONS]")
      return 2
    }
  }

  Console.print(row("shape", ["before", "after", "analyze ms", "optimize ms"]))
  for shape in Shape.all {
    function = shape.build(size)
    start = Clock.monotonic()
    _ = knownbits.analyze(function)
    analyzed = Clock.monotonic()
    better = knownbits.optimize(function)
    end = Clock.monotonic()
    numbers = [
      function.instruction_count(),
      better.instruction_count(),
      (analyzed - start).ms(),
      (end - analyzed).ms(),
    ]
    Console.print(row(shape.name, numbers.map(number => number.with_commas())))
  }

  0
}

fn row(title: Str, cells: [Text]) -> Text {
  title.pad_end(14) + cells.map(cell => cell.pad_start(13)).join("")
}
