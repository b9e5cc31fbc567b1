// Makes a new function from a pass's replacement for each instruction of an old one.

import ./ssa { Function, Incoming, Inputs, Instruction, Value }

// The entry's label is always first, so no operand has this position.
const not_placed = Value(0)

// Leaves out the moves, and the constants that nothing uses. So a pass deletes an instruction by
// replacing it with one of those. The replacements' operands are positions in the old function.
pub simd fn compacted(function: Function, replacements: [Instruction]) -> Function {
  compact(function, replacements, (edit _, _) => {})
}

// Here `revise` is given the new code so far each time that ends with a binary instruction or an
// extraction, and may replace that. What it puts there keeps its place, even if it's a move.
pub inline fn compact(
  function: Function,
  replacements: [Instruction],
  revise: fn(edit [Instruction], Instruction),
) -> Function {
  require replacements.size == function.code.size

  var output = Output { replacements, positions: List.filled(replacements.size, not_placed) }
  output.code.reserve(replacements.size)
  var phis = List<u32>()
  for at, instruction in replacements {
    match instruction {
      :constant(_) => {}
      :move(a) => output.positions[at] = output.position(a)
      :binary(operator, width, a, b) => {
        renumbered = Instruction.binary(operator, width, output.position(a), output.position(b))
        output.place(at, renumbered)
        revise(edit output.code, renumbered)
      }
      :extract(field, a) => {
        renumbered = Instruction.extract(field, output.position(a))
        output.place(at, renumbered)
        revise(edit output.code, renumbered)
      }
      :select(condition, a, b) => output.place(
        at,
        :select(output.position(condition), output.position(a), output.position(b)),
      )
      :load(width, address) => output.place(at, :load(width, output.position(address)))
      :store(width, address, a) =>
        output.place(at, :store(width, output.position(address), output.position(a)))
      :branch(condition, yes, no) => output.place(at, :branch(output.position(condition), yes, no))
      :ret(a) => output.place(at, :ret(output.position(a)))
      :phi(_) => {
        phis.push(u32(output.code.size))
        output.place(at, instruction)
      }
      :parameter | :label(_) | :jump(_) => output.place(at, instruction)
    }
  }

  finish(function, output, phis)
}

type Output {
  replacements: [Instruction],
  code: List<Instruction> = [],
  positions: List<Value>,  // Where each of the old values went.
}

// A constant is placed when it's first asked for.
inline fn Output.position(edit self, value: Value) -> Value {
  at = Int(value)
  if @positions[at] == not_placed { @place(at, @replacements[at]) }
  @positions[at]
}

inline fn Output.place(edit self, at: Int, instruction: Instruction) {
  @positions[at] = Value(@code.size)
  @code.push(instruction)
}

fn finish(function: Function, take output: Output, phis: [u32]) -> Function {
  // A phi's inputs may come after it, so they have to wait until everything has been placed.
  var incoming = List<Incoming>()
  incoming.reserve(function.input_count())
  for at in phis {
    :phi(phi) = output.code[at] else panic("a phi was placed there")
    output.code[at] = :phi(Inputs { first: u32(incoming.size), count: phi.count })
    for input in function.inputs(phi) {
      incoming.push(Incoming { ..input, value: output.position(input.value) })
    }
  }

  // A move has the same position as its source, which comes earlier and so has the last word.
  var origins = List.filled(output.code.size, Value(0))
  for at, position in reverse output.positions { origins[Int(position)] = Value(at) }
  function.with_code(take output.code, incoming, origins)
}
