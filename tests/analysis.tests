import knownbits { Builder, Field }

test "a caller can ask what's known and needed of a value" {
  var builder = Builder.new()
  x = builder.add(:parameter)
  nibble = builder.add(:extract(Field.signed(0, 4, :w16), x))
  one = builder.add(:constant(1))
  odd = builder.add(:binary(:bit_or, :w64, nibble, one))
  builder.add(:ret(odd))

  analysis = knownbits.analyze(builder.finish())
  expect analysis.known(odd).text() == "0".repeat(48) + "============???1"
  expect analysis.needed(x) == 0b1110
}

test "nothing is called known of a value that's never computed" {
  function = knownbits.parse("function()\nentry:\nreturn 0\nlost:\nx = phi\nreturn x")
  x = function.find("x") else panic("x is defined")
  expect knownbits.analyze(function).known(x).mask() == 0
}
