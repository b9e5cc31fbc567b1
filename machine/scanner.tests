test "a name's bytes are letters, digits and underscores" {
  for c in 0..256 {
    expect is_name_byte(u8(c)) == (u8(c) is 'a'..='z' | 'A'..='Z' | '0'..='9' | '_')
  }
}

test "a word is read whole or not at all, wherever it starts and ends" {
  (start, padding) = (each(0, 200), " ".repeat(each(0, 3, 200)))
  for before in 0..70 {
    for size in 0..70 {
      text = " ".repeat(start + before) + "a".repeat(size) + padding
      source = Source.new(text)
      var line = source.scan_from(start)
      line.at = before
      word = line.word()
      if before + size < 64 {
        expect word == Spelling.of("a".repeat(size)) and line.position() == start + before + size
      } else {
        expect word is none
      }
    }
  }
}

test "a number is read as the library reads it" (number: u64, shift: u8, wrong: u8) {
  n = number >> (shift % 64)
  for text in ["{n}", "0x{n.hex(1)}", "0x{n.hex(8).upper_ascii()}", "0{n}"] {
    expect number_in(Spelling.of(text)) == n

    var bytes = copy text.bytes
    bytes[wrong % bytes.size] = "gGzZ_pP"[wrong % 7]
    expect number_in(Spelling.of(bytes)) is none
  }

  expect number_in(Spelling.of("")) is none and number_in(Spelling.of("0x")) is none
}
