import knownbits

// Optimizes one block with the parameters x and y. Its instructions are separated by " | ".
pub fn optimized(body: Str) -> Text {
  function = knownbits.parse("function(x, y)\nentry:\n{body.replace(" | ", "\n")}")
  knownbits.optimize(function).text().lines()[2..].map(line => line.trim()).join(" | ")
}
