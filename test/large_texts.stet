// Reads and writes large texts that are awkward in themselves. Each has to take about linear time.

import knownbits

import ../testing/awkward_names { Naming }
import ../testing/timing { expect_linear }

const size = 100_000

data Misread { job: Text }

fn main() {
  for naming in Naming.all {
    names = naming.names(size)
    check(naming.name, count => chain_of_blocks(names[..count]))
  }

  check("long names", count => chain_of_blocks(["a", "b"].map(end => "n".repeat(20 * count) + end)))
}

// Gives each name to a block and to a value.
fn chain_of_blocks(names: [Text]) -> Text {
  var text = "function(X)\nX:", last = "X"
  for name in names {
    text.add("\n  jump {name}\n{name}:\n  {name} = phi {last}: {last}")
    last = name
  }

  text + "\n  return {last}"
}

fn check(job: Str, write: fn(Size) -> Text) {
  expect_linear(job, size, (count, edit laps) => {
    text = write(count)
    laps.end("making the text")
    function = knownbits.parse(text)
    laps.end("parsing")
    if function.text() != text { fail Misread { job } }
    laps.end("writing")
    commented = knownbits.parse(text.replace("\n", " ; a note\r\n\r\n\t"))
    laps.end("parsing with comments")
    if commented.text() != text { fail Misread { job } }

    // The parser finds the first mistake, and the check of SSA form finds the second.
    for mistake in ["return nothing", "return X"] {
      if bad_line("{text}\n{mistake}") != text.count("\n") + 2 { fail Misread { job } }
    }

    laps.end("finding a mistake's line")
  })
}

fn bad_line(text: Str) -> Size? {
  _ = knownbits.parse(text) catch e { return e.line }
  none
}
