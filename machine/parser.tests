const every_form = """
  function(data, count)
  start:
    first = load.32 data
    jump again
  again:
    i = phi start: 0, again: next
    low = uextract first, 4, 8
    high = sextract.32 first, 12, 5
    same = move high
    chosen = select i, low, same
    store.16 0x100, chosen
    next = add.64 i, 1
    more = ult.8 next, count
    branch more, again, done
  done:
    return next
  """

fn complaint(text: Str) -> Text {
  _ = parse(text) catch e { return "{e}" }
  "accepted"
}

fn complaint_about(statement: Str) -> Text {
  complaint("function(x)\nentry:\n{statement}\nreturn x")
}

test "a function prints as it was written" { expect parse(every_form).text() == every_form }

test "comments and spacing are ignored, and numbers may be negative" {
  function = parse("; doubles\r\n function ( x )\r\n\r\ntop :\n\ty=mul.8\tx,-2 ; why\nreturn y\n")
  expect function.text() == "function(x)\ntop:\n  y = mul.8 x, 0xfffffffffffffffe\n  return y"
  expect function.find("y") == Value(3) and function.find("z") is none
}

test "a built function gets names when it's printed" {
  var builder = Builder.new()
  x = builder.add(:parameter)
  builder.add(:ret(x))
  expect builder.finish().text() == "function(v1)\nb0:\n  return v1"
}

test complaint {
  ""                      => "line 1: expected a function with at least one block"
  "entry:"                => "line 1: expected a header such as function(a, b)"
  "function(x, x)"        => "line 1: `x` is defined twice"
  "function(x)\nreturn x" => "line 2: expected a label"
  "function(x)\nentry:"   => "line 2: a block doesn't end with a jump, a branch or a return"
}

test complaint_about {
  "y = add.7 x, x"                  => "line 3: a width is 8, 16, 32 or 64"
  "y = add.8 x"                     => "line 3: there's no instruction `add.8` with 1 operand"
  "y = move y"                      => "line 3: `y` hasn't been defined"
  "1y = move x"                     => "line 3: `1y` isn't a name"
  "move x"                          => "line 3: the result of move needs a name"
  "y = store.8 x, x"                => "line 3: store.8 has no result"
  "y = move 18446744073709551615"   => "accepted"
  "y = move 18446744073709551616"   => "line 3: `18446744073709551616` isn't a name or a 64-bit number"
  "y = move -0x8000000000000000"    => "accepted"
  "y = move -0x8000000000000001"    => "line 3: `-0x8000000000000001` isn't a name or a 64-bit number"
  "jump nowhere\nnext:"             => "line 3: there's no such block"
  "jump next\nnext:\ny = phi entry" => "line 5: a phi's input is written as block: value"
}

test "a zero byte isn't ignored after a mnemonic" {
  expect complaint_about("y = add.8\u{0} x, x") == "line 3: a width is 8, 16, 32 or 64"
}

test "a field has to fit" {
  field = each(
    "uextract x, 60, 5",
    "uextract x, 0x7fffffffffffffff, 1",
    "uextract x, 1, 0x8000000000000000",
    "uextract x, 0, 0",
    "uextract x, -1, 4",
    "sextract.8 x, 0, 9",
  )
  expect complaint_about("y = {field}").starts_with("line 3: a field has")
}

test "a field may be written in hexadecimal" {
  expect complaint_about("y = uextract x, 0x10, 8") == "accepted"
}

// Each # is a place where a number can stand.
const places_for_a_number: List<Text> = [
  "y = move #",
  "y = add.64 #, x",
  "y = shl.8 x, #",
  "y = select x, x, #",
  "y = load.8 #",
  "y = uextract #, 0, 8",
  "y = uextract x, #, 8",
  "y = uextract x, 8, #",
  "y = sextract.32 x, #, 8",
  "y = sextract.32 x, 8, #",
  "store.8 x, #",
  "branch #, next, next\nnext:",
  "jump next\nnext:\ny = phi entry: #",
  "return #\nnext:",
]

fn reading_of(place: Str, number: Str) -> Text {
  function = parse("function(x)\nentry:\n{place.replace("#", number)}\nreturn x") catch e {
    return "{e}"
  }

  function.text()
}

test "a number means the same however it's spelled, wherever it stands" (word: u64) {
  for number in [word, word % 70] {
    var spellings: List<Text> = [
      "00{number}",
      "0x{number.hex(1)}",
      "0x{number.hex(16).upper_ascii()}",
    ]
    if number == 0 or number >= 1 << 63 { spellings.push("-{u64(0) -% number}") }
    for place in places_for_a_number {
      for spelling in spellings {
        expect reading_of(place, spelling) == reading_of(place, "{number}")
      }
    }
  }
}

test "what isn't a number is named in the reason, wherever it stands" {
  bad = each("0x", "0xg", "1x", "1.5", "+1", "--1", "nothing", "18446744073709551616")
  for place in places_for_a_number { expect reading_of(place, bad).contains("`{bad}`") }
}

test "a text is refused before it runs out of numbers" {
  (header, body) = each(
    ("a, b, c, d, e, f, g, h, i, j, k, l", "return 1"),
    ("", "a = select 1, 2, 3\nb = select 1, 2, 3\nc = select 1,2,3\nreturn 1"),
    ("", "jump b\nb:\np = phi e: 1, b: 2\nq = phi e: 1, b: 2\nr = phi e:1,b:2\njump b"),
  )
  text = "function({header})\ne:\n{body}"
  size = parse(text).code.size
  for capacity in 0..size {
    expect parse(text, capacity) fails ParseError { message: "the function is too large", .. }
  }

  longest_line = text.lines().map(line => line.size).max() else 0
  expect parse(text, size + longest_line).code == parse(text).code
}

test "each mnemonic has a slot of its own" {
  for mnemonic in all_mnemonics() { expect mnemonics[slot_of(mnemonic.chunk)] == mnemonic }
}
