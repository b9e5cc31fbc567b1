// Times the package on a large generated decoder: one function of a million instructions, and
// 20,000 of 20 to 500. Each is built, and parsed from its text, and both are then analyzed,
// optimized and written out. The arguments are the number of rounds, and optionally the large
// function's size and the number of small ones.
//
// It prints a checksum of the answers, and logs the time that each step took.

import knownbits { Function, Value }

import ../testing/decoder { decoder }

type Step = build | write_source | parse | analyze | optimize | write_result

type Totals { checksum: u64 = 0, times: [Duration; 6] = [0s; 6], since: MonotonicTime }

fn main() -> u8 {
  (rounds, large_size, small_count) = match Env.args().map(argument => argument.to_int()) {
    [] => (3, 1_000_000, 20_000)
    [some(rounds)] => (rounds, 1_000_000, 20_000)
    [some(rounds), some(size), some(count)] if size >= 0 => (rounds, size, count)
    else => {
      Log.line("usage: decoder [ROUNDS [LARGE_SIZE SMALL_COUNT]]")
      return 2
    }
  }

  var totals = Totals { since: Clock.monotonic() }
  for _ in 0..rounds {
    totals.compile(0, large_size)
    for i in 0..small_count { totals.compile(u32(i + 1), 20 + i * 7919 % 481) }
  }

  Console.print("checksum {totals.checksum.hex(16)}")
  for step in Step.all { Log.line("{step.name}: {totals.times[Int(step)].ms()} ms") }
  0
}

fn Totals.compile(edit self, seed: u32, size: Size) {
  @finish_compiling(@read(@source(seed, size)))
}

// Builds and compiles a function, and returns its text.
fn Totals.source(edit self, seed: u32, size: Size) -> Text {
  built = decoder(seed, size)
  @end_step(:build)
  @finish_compiling(built)
  text = built.text()
  @end_step(:write_source)
  text
}

fn Totals.read(edit self, take source: Text) -> Function {
  parsed = knownbits.parse(source)
  @end_step(:parse)
  parsed
}

fn Totals.finish_compiling(edit self, function: Function) {
  @mix(sample_bits(function))
  @end_step(:analyze)
  better = knownbits.optimize(function)
  @end_step(:optimize)
  text = better.text()
  for at in 0..text.size - 7 by 64 { @mix(text.bytes.load_le64(at)) }
  @mix(u64(text.size))
  @end_step(:write_result)
}

fn sample_bits(function: Function) -> u64 {
  analysis = knownbits.analyze(function)
  var sum = u64(0)
  for at in 0..function.code.size by 7 {
    known = analysis.known(Value(at))
    sum = sum *% 31 +% (known.zeros ^ known.ones ^ known.repeats) +% analysis.needed(Value(at))
  }

  sum
}

fn Totals.mix(edit self, word: u64) { @checksum = (@checksum ^ word).rotate_left(5) *% 0x9e37_79b1 }

fn Totals.end_step(edit self, step: Step) {
  now = Clock.monotonic()
  @times[Int(step)] += now - @since
  @since = now
}
