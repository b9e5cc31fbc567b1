import knownbits { Block, Function, Value }

// Reads a function whose lines after the first label are separated by " | ".
pub fn function_of(parameters: Str, body: Str) -> Function {
  knownbits.parse("function({parameters})\nentry:\n{body.replace(" | ", "\n")}")
}

pub fn body_of(function: Function) -> Text {
  function.text().lines()[2..].map(line => line.trim()).join(" | ")
}

// Optimizes a function of x and y.
pub fn optimized(body: Str) -> Text { body_of(knownbits.optimize(function_of("x, y", body))) }

pub fn value(function: Function, name: Str) -> Value {
  function.find(name) else panic("there's no such value")
}

pub fn block(function: Function, name: Str) -> Block {
  function.find_block(name) else panic("there's no such block")
}
