test "a name of any length is spelled as it was packed" {
  var names = Names {}
  texts = List.filled_by(40, size => "abcdefg_0123456789".repeat(3)[..size + 1] + "")
  packed = texts.map(text => names.pack(text))
  for i, name in packed { expect names.spell(name) == texts[i] }
  expect names.spell(no_name) is none
}
