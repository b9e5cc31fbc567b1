import ../machine/parser { parse }

test "a random function is well formed, and reads back from its text" (seed: u32) {
  var rng = random.new(seed)
  text = random_function(edit rng, rng.between(1, 12), 6).text()
  expect parse(text).text() == text
}
