test "a name of any length is spelled as it was packed" {
  var list = NameList {}
  texts = List.filled_by(40, size => "abcdefg_0123456789".repeat(3).first_bytes(size + 1) + "")
  for text in texts { list.names.push(list.pack(text)) }
  for i, text in texts { expect list.spell(i) == text }
  expect list.spell(texts.size) is none
}

test "only a letter and a number as the printer would write it take that number" {
  var list = NameList { names: [no_name] }
  for text in "v4000000000 v12 v9 v10 v v011 v13x w14 w4000000001 v99999999999999999999".words() {
    list.names.push(list.pack(text))
  }

  expect list.numbers_after('v', 10) == [10, 12, 4_000_000_000]
  expect list.numbers_after('v', each(13, 9_999_999, 999_999_999)) == [4_000_000_000]
}
