// Makes a new function from a pass's replacement for each instruction of an old one.

import ./ssa { Function, Incoming, Inputs, Instruction, Value }

// The entry's label is always first, so no operand has this position.
const not_placed = Value(0)

type Output {
  code: List<Instruction> = [],
  origins: List<Value> = [],
  positions: List<Value>,  // Where each of the old values went.
}

// Leaves out the moves, and the constants that nothing uses. So a pass deletes an instruction by
// replacing it with one of those. The replacements' operands are positions in the old function.
pub fn compact(function: Function, replacements: [Instruction]) -> Function {
  require replacements.size == function.code.size

  var output = Output { positions: List.filled(replacements.size, not_placed) }
  output.code.reserve(replacements.size)
  output.origins.reserve(replacements.size)
  for at, instruction in replacements {
    if instruction is :constant(_) { continue }
    renumbered =
      with_operands(instruction, operand => output.position(function, replacements, operand))
    if renumbered is :move(source) {
      output.positions[at] = source
    } else {
      output.place(function, at, renumbered)
    }
  }

  // A phi's inputs may come after it, so they have to wait until everything has been placed.
  var incoming = List<Incoming>()
  for at in 0..output.code.size {
    :phi(phi) = output.code[at] else continue
    output.code[at] = :phi(Inputs { first: u32(incoming.size), count: phi.count })
    for input in function.inputs(phi) {
      incoming.push(Incoming {
        ..input,
        value: output.position(function, replacements, input.value),
      })
    }
  }

  function.with_code(take output.code, incoming, take output.origins)
}

// A constant is placed when it's first asked for.
fn Output.position(
  edit self,
  function: Function,
  replacements: [Instruction],
  value: Value,
) -> Value {
  at = Int(value)
  if @positions[at] == not_placed { @place(function, at, replacements[at]) }
  @positions[at]
}

fn Output.place(edit self, function: Function, at: Int, instruction: Instruction) {
  @positions[at] = Value(@code.size)
  @code.push(instruction)
  @origins.push(function.origin(Value(at)))
}

inline fn with_operands(instruction: Instruction, new: fn(Value) -> Value) -> Instruction {
  match instruction {
    :parameter | :constant(_) | :label(_) | :jump(_) | :phi(_) => instruction
    :move(a) => :move(new(a))
    :binary(operator, width, a, b) => :binary(operator, width, new(a), new(b))
    :extract(field, a) => :extract(field, new(a))
    :select(condition, a, b) => :select(new(condition), new(a), new(b))
    :load(width, address) => :load(width, new(address))
    :store(width, address, a) => :store(width, new(address), new(a))
    :branch(condition, yes, no) => :branch(new(condition), yes, no)
    :ret(a) => :ret(new(a))
  }
}
