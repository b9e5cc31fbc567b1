import knownbits

// Optimizes a function of x and y. Its lines after the first label are separated by " | ".
pub fn optimized(body: Str) -> Text {
  function = knownbits.parse("function(x, y)\nentry:\n{body.replace(" | ", "\n")}")
  knownbits.optimize(function).text().lines()[2..].map(line => line.trim()).join(" | ")
}
