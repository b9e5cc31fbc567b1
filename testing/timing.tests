test "a quadratic step is caught, and a linear one isn't" {
  expect time_steps(size => 1ms * size) succeeds
  expect time_steps(size => 10us * (size * size)) fails TooSlow { step: "second", .. }
}

fn time_steps(second: fn(Size) -> Duration) {
  expect_linear("a job", 640, (size, edit laps) => {
    laps.end("first")
    _ = Timer.sleep(second(size))
    laps.end("second")
  })
}
