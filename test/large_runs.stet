// Runs large functions. Each has to take time about in proportion to its size plus the instructions
// that it executes.

import knownbits { Builder, Function, Incoming, Memory }

import ../testing/timing { expect_linear }

const size = 200_000

data WrongResult { job: Text }

// What a short loop can have a lot of, in it or beside it, without executing any more on a trip.
type Bulk =
  | earlier_inputs  // Of its phi, ahead of the one that it takes.
  | later_inputs
  | parameters
  | constants_before_phi
  | constants_after_phi
  | blocks
  | phis_at_exit
  | code_at_exit

fn main() {
  check("a state machine", count => knownbits.parse(state_machine(count)))
  for bulk in Bulk.all { check(bulk.name, count => counted_loop(bulk, count)) }
}

// The function is given its size as each argument, and has to return that.
fn check<E>(job: Str, make: fn(Size) -> Function fails E) {
  expect_linear(job, size, (count, edit laps) => {
    function = make(count)
    arguments = List.filled(function.parameter_count(), u64(count))
    laps.end("making the function")
    var memory = Memory.new()
    if knownbits.run(function, arguments, edit memory) != u64(count) { fail WrongResult { job } }
    laps.end("running")
  })
}

// Goes through each state once. Block n finds the state by halves, in blocks 2n and 2n + 1.
fn state_machine(count: Size) -> Text {
  half = 1 << (count.bit_width() - 1)
  var text = "function(count)\nentry:\njump b1\nb1:\nstate = phi entry: 0"
  for state in 0..2 * half { text.add(", b{2 * half + state}: {state + 1}") }
  text.add("\nmore = ult.64 state, count\nbranch more, first, done\ndone:\nreturn state\nfirst:")
  for n in 1..2 * half {
    if n > 1 { text.add("\nb{n}:") }
    text.add("\nbit{n} = and.64 state, {half >> (n.bit_width() - 1)}")
    text.add("\nbranch bit{n}, b{2 * n + 1}, b{2 * n}")
  }

  for state in 0..2 * half { text.add("\nb{2 * half + state}:\njump b1") }
  text
}

fn Bulk.count_of(self, kind: Bulk, count: Size) -> Size {
  if self == kind { count } else { 0 }
}

fn counted_loop(bulk: Bulk, count: Size) -> Function {
  var builder = Builder.new()
  (limit, zero, one) =
    (builder.add(:parameter), builder.add(:constant(0)), builder.add(:constant(1)))
  (top, exit) = (builder.new_block(), builder.new_block())
  builder.add(:jump(top))

  var inputs: List<Incoming> = [Incoming { from: builder.entry_block(), value: zero }]
  for _ in 0..bulk.count_of(:earlier_inputs, count) + bulk.count_of(:later_inputs, count) {
    unreached = builder.new_block()
    builder.add(:label(unreached))
    builder.add(:jump(top))
    inputs.push(Incoming { from: unreached, value: zero })
  }

  for _ in 0..bulk.count_of(:blocks, count) {
    builder.add(:label(builder.new_block()))
    builder.add(:ret(zero))
  }

  builder.add(:label(top))
  for _ in 0..bulk.count_of(:constants_before_phi, count) { builder.add(:constant(0)) }
  counter = builder.add_phi()
  for _ in 0..bulk.count_of(:constants_after_phi, count) { builder.add(:constant(0)) }
  next = builder.add(:binary(:add, :w64, counter, one))
  for _ in 0..bulk.count_of(:parameters, count) { builder.add(:parameter) }
  more = builder.add(:binary(:less, :w64, next, limit))
  builder.add(:branch(more, top, exit))
  from_top = Incoming { from: top, value: next }
  inputs.insert(if bulk is :later_inputs { 0 } else { inputs.size }, from_top)
  builder.set_inputs(counter, inputs)

  builder.add(:label(exit))
  for _ in 0..bulk.count_of(:phis_at_exit, count) {
    phi = builder.add_phi()
    builder.set_inputs(phi, [from_top])
  }

  for _ in 0..bulk.count_of(:code_at_exit, count) { builder.add(:move(next)) }
  builder.add(:ret(next))
  builder.finish()
}
