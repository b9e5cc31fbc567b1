import knownbits { Block, Function, Value }

// Reads a function whose lines after the first label are separated by " | ".
pub fn function_of(parameters: Str, body: Str) -> Function {
  knownbits.parse("function({parameters})\nentry:\n{body.replace(" | ", "\n")}")
}

pub fn body_of(function: Function) -> Text {
  function.text().lines()[2..].map(line => line.trim()).join(" | ")
}

pub fn optimized_function(body: Str, parameters: Str = "x, y") -> Function {
  knownbits.optimize(function_of(parameters, body))
}

pub fn optimized(body: Str, parameters: Str = "x, y") -> Text {
  body_of(optimized_function(body, parameters))
}

pub fn value(function: Function, name: Str) -> Value {
  function.find(name) else panic("there's no such value")
}

pub fn block(function: Function, name: Str) -> Block {
  function.find_block(name) else panic("there's no such block")
}
