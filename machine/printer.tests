import ./builder { Builder }
import ./parser { parse }
import ../testing/plain/printer { plain_text }

test "digits agree with the library's" (number: u32, shift: u8) {
  n = number >> (shift % 32)
  expect without_leading_zeros(hex_digits(n)) == chunk_of(n.hex(1))
  expect without_leading_zeros(decimal_digits(n % 10_000_000)) == chunk_of("{n % 10_000_000}")
}

test "a number of any size is a name" {
  number = each(u32(0), 2047, 2048, 9_999, 10_000, 9_999_999, 10_000_000, u32.max_value())
  var printer = Printer {}
  printer.name(NameList {}, 'v', number)
  expect printer.buffer[..printer.at].utf8() == "v{number}"
}

test "the longest lines fit wherever the buffer ends" {
  name = "n".repeat(each(1, 8, 9, 16, 200, 3000))
  huge = "0xffffffffffffffff"
  lines = List.filled_by(60, i => {
    "{name}{i} = select {huge}, {huge}, {huge}\n{name}_{i} = select {name}, {name}, {huge}"
  })

  function = parse("function({name})\n{name}:\n{lines.join("\n")}\nbranch {huge}, {name}, {name}")
  expect listing(function) == plain_text(function)
}

test "parameters are listed first, however many there are and wherever they stand" {
  var builder = Builder.new()
  builder.add(:ret(builder.add(:constant(7))))
  for _ in 0..1000 { builder.add(:parameter) }
  function = builder.finish()
  expect listing(function) == plain_text(function)
}
