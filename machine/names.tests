test "a name of any length is spelled as it was packed" {
  var list = NameList {}
  texts = List.filled_by(40, size => "abcdefg_0123456789".repeat(3).first_bytes(size + 1) + "")
  for text in texts { list.names.push(list.pack(text)) }
  for i, text in texts { expect list.spell(i) == text }
  expect list.spell(texts.size) is none
}
