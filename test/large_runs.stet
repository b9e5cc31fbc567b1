// Runs large functions. Each has to take time about in proportion to its size plus the instructions
// that it executes.

import knownbits { Memory }

import ../testing/timing { expect_linear }

const size = 200_000

data WrongResult { job: Text }

fn main() { check("a state machine", state_machine) }

// The function is given its size as each argument, and has to return that.
fn check(job: Str, write: fn(Size) -> Text) {
  expect_linear(job, size, (count, edit laps) => {
    function = knownbits.parse(write(count))
    arguments = List.filled(function.parameter_count(), u64(count))
    laps.end("making the function")
    var memory = Memory.new()
    if knownbits.run(function, arguments, edit memory) != u64(count) { fail WrongResult { job } }
    laps.end("running")
  })
}

// Goes through each state once. Block n finds the state by halves, in blocks 2n and 2n + 1.
fn state_machine(count: Size) -> Text {
  half = 1 << (count.bit_width() - 1)
  var text = "function(count)\nentry:\njump b1\nb1:\nstate = phi entry: 0"
  for state in 0..2 * half { text.add(", b{2 * half + state}: {state + 1}") }
  text.add("\nmore = ult.64 state, count\nbranch more, first, done\ndone:\nreturn state\nfirst:")
  for n in 1..2 * half {
    if n > 1 { text.add("\nb{n}:") }
    text.add("\nbit{n} = and.64 state, {half >> (n.bit_width() - 1)}")
    text.add("\nbranch bit{n}, b{2 * n + 1}, b{2 * n}")
  }

  for state in 0..2 * half { text.add("\nb{2 * half + state}:\njump b1") }
  text
}
