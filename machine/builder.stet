// Makes a function an instruction at a time.

import ./quick_check { QuickCheck, first_capacity }
import ./ssa { Block, Function, Incoming, Inputs, Instruction, Value, assemble, entry }
import ./verify { Malformed, verify }

pub type Builder {
  code: List<Instruction>,
  incoming: List<Incoming>,
  block_count: Size,
  parameters: Size = 0,
  check: QuickCheck,
}

// Starts a function, with its first block already open.
pub fn Builder.new() -> Builder {
  var builder = Builder { code: [], incoming: [], block_count: 1, check: QuickCheck.new() }
  builder.code.reserve(first_capacity)
  builder.incoming.reserve(first_capacity / 4)
  builder.code.push(:label(entry))
  builder
}

pub fn Builder.entry_block(self) -> Block { entry }

// Returns a block that can be jumped to at once. To start its code, add its `:label`.
pub fn Builder.new_block(edit self) -> Block {
  @check.new_block()
  @block_count += 1
  Block(@block_count - 1)
}

pub inline fn Builder.add(edit self, instruction: Instruction) -> ignorable Value {
  require instruction is not :phi(_)  // Use add_phi.

  @push(instruction)
}

internal inline fn Builder.push(edit self, instruction: Instruction) -> ignorable Value {
  if instruction is :parameter { @parameters += 1 }
  @check.add(instruction)
  @code.push(instruction)
  Value(@code.size - 1)
}

// Adds a phi. Its inputs are set separately, since in a loop they don't all exist yet.
pub fn Builder.add_phi(edit self) -> Value { @push(:phi(Inputs { first: 0, count: 0 })) }

pub fn Builder.set_inputs(edit self, phi: Value, inputs: [Incoming]) {
  require @code.get(Int(phi)) is some(:phi(_))

  @code[Int(phi)] = :phi(Inputs { first: u32(@incoming.size), count: u32(inputs.size) })
  @incoming.extend(inputs)
}

// Returns the function if it's well formed.
pub fn Builder.finish(take self) -> Function fails Malformed {
  claim terminates

  (built, is_checked) = @assemble()
  if not is_checked { verify(built) }
  built
}

// Also returns whether the function is known to be well formed. If not, the caller has to verify
// it.
internal fn Builder.assemble(take self) -> (Function, Bool) {
  built = assemble(take @code, take @incoming, @block_count, @parameters)
  is_checked = (take @check).vouches_for(built)
  (built, is_checked)
}

internal fn Builder.reserve(edit self, instructions: Size) {
  @code.reserve(instructions)
  @check.reserve(instructions)
}

// Only constants can be taken back.
internal fn Builder.truncate(edit self, size: Size) {
  @code.truncate(size)
  @check.truncate(size)
}
