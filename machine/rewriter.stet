// Copies a function an instruction at a time, for a pass that may need more room than it had. Like
// compact.stet, it puts each constant just before its first use, so one that nothing uses is
// deleted.

import ./ssa { Function, Incoming, Inputs, Instruction, Value, input_count }

// Each `at` is a position in the old code, and each operand that's given is one in the new.
pub type Rewriter {
  given: [Instruction],
  positions: List<Value>,  // Where each of the old values went.
  code: List<Instruction> = [],
  origins: List<Value> = [],
  phis: List<(Value, Inputs)> = [],
  added: List<Value> = [],
}

// The entry's label is always first, so no operand has this position.
const not_placed = Value(0)

// `extra` is about how much the code will grow.
pub fn Rewriter.new(given: [Instruction], extra: Size) -> Rewriter {
  var rewriter = Rewriter { given, positions: List.filled(given.size, not_placed) }
  rewriter.code.reserve(given.size + extra)
  rewriter.origins.reserve(given.size + extra)
  rewriter
}

pub inline fn Rewriter.position(edit self, at: Value) -> Value {
  if @positions[Int(at)] == not_placed { @replace(at, @given[Int(at)]) }
  @positions[Int(at)]
}

pub inline fn Rewriter.keep(edit self, at: Value) {
  match @given[Int(at)] {
    :constant(_) => {}
    :phi(phi) => @phis.push((@replace(at, :phi(phi)), phi))
    other => @replace(at, other.with_operands(operand => @position(operand)))
  }
}

// The new instruction takes over the old one's name, origin and uses.
pub inline fn Rewriter.replace(edit self, at: Value, instruction: Instruction) -> ignorable Value {
  position = @push(at, instruction)
  @redirect(at, position)
  position
}

// Gives an instruction's uses to another.
pub inline fn Rewriter.redirect(edit self, at: Value, position: Value) {
  @positions[Int(at)] = position
}

// Adds a value that has an instruction's origin, but a name of its own.
pub fn Rewriter.add(edit self, at: Value, instruction: Instruction) -> Value {
  position = @push(at, instruction)
  @added.push(position)
  position
}

// Adds a constant for one instruction to use. An old one may have other uses, so none is changed.
pub fn Rewriter.constant(edit self, at: Value, word: u64) -> Value { @push(at, :constant(word)) }

inline fn Rewriter.push(edit self, origin: Value, instruction: Instruction) -> Value {
  @code.push(instruction)
  @origins.push(origin)
  Value(@code.size - 1)
}

pub fn Rewriter.finish(take self, function: Function) -> Function {
  // A phi's inputs may come after it, so they have to wait until everything has been placed.
  var incoming = List<Incoming>()
  incoming.reserve(input_count(function))
  for (position, phi) in @phis.take() {
    @code[Int(position)] = :phi(Inputs { ..phi, first: u32(incoming.size) })
    for input in function.inputs(phi) {
      incoming.push(Incoming { ..input, value: @position(input.value) })
    }
  }

  var rewritten = function.with_code(take @code, incoming, take @origins)
  rewritten.name_new_values(@added)
  rewritten
}
