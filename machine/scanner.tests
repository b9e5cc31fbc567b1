test "a name's bytes are letters, digits and underscores" {
  for c in 0..256 {
    expect is_name_byte(u8(c)) == (u8(c) is 'a'..='z' | 'A'..='Z' | '0'..='9' | '_')
  }
}

test "a word is read whole, wherever it starts and ends" {
  padding = " ".repeat(each(0, 3, 80))
  for before in 0..70 {
    for size in 0..70 {
      text = " ".repeat(before) + "a".repeat(size) + padding
      var line = Scanner.new(text, 0)
      line.at = before
      word = line.word()
      expect word == Spelling.of("a".repeat(size)) and line.at == before + size
    }
  }
}

test "a number is read as the library reads it" (number: u64, shift: u8, wrong: u8) {
  n = number >> (shift % 64)
  for text in ["{n}", "0x{n.hex(1)}", "0x{n.hex(8).upper_ascii()}", "0{n}"] {
    expect number_in(Spelling.of(text)) == n

    var bytes = copy text.bytes
    bytes[wrong % bytes.size] = "gGzZ_pP"[wrong % 7]
    expect number_in(Spelling.of(bytes)) is none
  }

  expect number_in(Spelling.of("")) is none and number_in(Spelling.of("0x")) is none
}
