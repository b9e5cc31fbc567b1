import ./builder { Builder }
import ./parser { parse }

// Has the function return a new copy of its result, which takes its origin from that.
fn with_a_move(function: Function) -> Function {
  var out = Rewriter.new(function, 1)
  for at, instruction in function.code {
    if instruction is :ret(a) {
      out.replace(Value(at), :ret(out.add(a, :move(out.position(a)))))
    } else {
      out.keep(Value(at))
    }
  }

  out.finish()
}

test "a new value's name is one that the text didn't use, however often one is added" {
  function = with_a_move(with_a_move(parse("function(v5, v6, v8)\nentry:\nreturn v5")))
  expect function.text().ends_with("v7 = move v5\n  v9 = move v7\n  return v9")
  for name in ["v5", "v7", "v9"] {
    expect function.find(name).map(value => function.origin(value)) == Value(1)
  }
}

test "a built function's new values are numbered after its own" {
  var builder = Builder.new()
  builder.add(:ret(builder.add(:parameter)))
  function = with_a_move(with_a_move(builder.finish()))
  expect function.text().ends_with("v3 = move v1\n  v4 = move v3\n  return v4")
}
