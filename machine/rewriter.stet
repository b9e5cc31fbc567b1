// Copies a function an instruction at a time, for a pass that may need more room than it had.

import ./numbering { Numberer }
import ./placement { Placement }
import ./ssa { Function, Instruction, Value }

// Each `at` is a position in the old code, and each operand that's given is one in the new.
pub type Rewriter {
  given: read Function,
  placement: Placement,
  code: List<Instruction> = [],
  numberer: Numberer,
  phis: List<Value> = [],
}

// `extra` is about how much the code will grow.
pub fn Rewriter.new(given: Function, extra: Size) -> Rewriter {
  size = given.code.size
  numberer = Numberer.new(given.numbering, given.names.values, size + extra)
  var rewriter = Rewriter { given, placement: Placement.new(size), numberer }
  rewriter.code.reserve(size + extra)
  rewriter
}

pub inline fn Rewriter.position(edit self, at: Value) -> Value {
  @placement.find(at) else @replace(at, @given.code[Int(at)])
}

pub inline fn Rewriter.keep(edit self, at: Value) {
  match @given.code[Int(at)] {
    :constant(_) => {}
    :phi(phi) => {
      @phis.push(at)
      @replace(at, :phi(phi))
    }
    other => @replace(at, other.with_operands(operand => @position(operand)))
  }
}

// The new instruction takes over the old one's name, origin and uses.
pub inline fn Rewriter.replace(edit self, at: Value, instruction: Instruction) -> ignorable Value {
  @numberer.keep(at)
  position = @push(instruction)
  @redirect(at, position)
  position
}

// Gives an instruction's uses to another.
pub inline fn Rewriter.redirect(edit self, at: Value, position: Value) {
  @placement.set(Int(at), position)
}

// Adds a value that has an instruction's origin, but a name of its own.
pub fn Rewriter.add(edit self, at: Value, instruction: Instruction) -> Value {
  @numberer.add(at)
  @push(instruction)
}

// Adds a constant for one instruction to use. An old one may have other uses, so none is changed.
pub fn Rewriter.constant(edit self, at: Value, word: u64) -> Value {
  @numberer.keep(at)
  @push(:constant(word))
}

inline fn Rewriter.push(edit self, instruction: Instruction) -> Value {
  @code.push(instruction)
  Value(@code.size - 1)
}

pub fn Rewriter.finish(take self) -> Function {
  var incoming = @placement.relink_phis(@given, @phis, edit @code)
  for edit input in incoming { input.value = @position(input.value) }
  @given.with_code(take @code, incoming, (take @numberer).finish())
}
