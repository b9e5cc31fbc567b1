test "a decoder has about the size that's asked for, and reads back from its text" (seed: u32) {
  size = 20 + Int(seed % 481)
  function = decoder(seed, size)
  expect size - 20 <= function.instruction_count() <= size + 50
  expect knownbits.parse(function.text()).text() == function.text()
}
