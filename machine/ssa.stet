// A function in static single assignment (SSA) form, as one flat list of instructions.

import ./names { Names }
import ./numbering { Numbering }
import ./operations { Field, Operator }
import ./printer
import ./word { Width }

// An instruction's position in its function, which also stands for its result.
pub type Value = distinct u32
pub type Block = distinct u32

pub const entry = Block(0)

// The value that a phi takes when control comes from a block.
pub data Incoming { from: Block, value: Value }

// Where a phi's inputs are. They're kept apart so that every instruction has the same small size.
pub data Inputs { first: u32, count: u32 }

pub type Instruction =
  | parameter  // The nth of these in the function is its nth argument.
  | constant(u64)
  | move(Value)
  | binary(Operator, Width, Value, Value)
  | extract(Field, Value)
  | select(Value, Value, Value)  // The second if the first isn't zero, and otherwise the third.
  | load(Width, Value)
  | phi(Inputs)
  | store(Width, Value, Value)  // The address, and then the value.
  | label(Block)
  | jump(Block)
  | branch(Value, Block, Block)  // To the first block if the value isn't zero.
  | ret(Value)

pub fn Instruction.has_result(self) -> Bool {
  not (self is :store(_, _, _) | :label(_) or @ends_block())
}

pub fn Instruction.ends_block(self) -> Bool { self is :jump(_) | :branch(_, _, _) | :ret(_) }

// Parameters and constants have their values before the function starts. They cost nothing, and
// belong to no block, wherever they stand in the list.
pub fn Instruction.is_preset(self) -> Bool { self is :parameter | :constant(_) }

// Whether each operand comes before a position. A phi's inputs don't count.
pub spec fn Instruction.reads_before(self, end: Int) -> Bool {
  match self {
    :move(a) | :extract(_, a) | :load(_, a) | :branch(a, _, _) | :ret(a) => Int(a) < end
    :binary(_, _, a, b) | :store(_, a, b) => Int(a) < end and Int(b) < end
    :select(condition, a, b) => Int(condition) < end and Int(a) < end and Int(b) < end
    :parameter | :constant(_) | :phi(_) | :label(_) | :jump(_) => true
  }
}

// Replaces each operand, from left to right. A phi's inputs are kept apart, and so are left alone.
internal inline fn Instruction.with_operands(self, change: fn(Value) -> Value) -> Instruction {
  match self {
    :move(a) => :move(change(a))
    :binary(operator, width, a, b) => :binary(operator, width, change(a), change(b))
    :extract(field, a) => :extract(field, change(a))
    :select(condition, a, b) => :select(change(condition), change(a), change(b))
    :load(width, address) => :load(width, change(address))
    :store(width, address, a) => :store(width, change(address), change(a))
    :branch(condition, yes, no) => :branch(change(condition), yes, no)
    :ret(a) => :ret(change(a))
    :parameter | :constant(_) | :phi(_) | :label(_) | :jump(_) => self
  }
}

// A function that's well formed, as verify.stet defines it.
pub type Function {
  pub readonly code: List<Instruction>,
  pub readonly block_count: Size,
  parameters: Size,
  internal incoming: List<Incoming>,
  block_origins: List<Block> = [],  // It's empty until the function has been pruned.
  internal names: Frozen<Names>,
  internal numbering: Numbering,
}

internal fn assemble(
  take code: List<Instruction>,
  take incoming: List<Incoming>,
  block_count: Size,
  parameters: Size,
) -> Function {
  numbering = Numbering.new(code.size)
  Function { code, block_count, parameters, incoming, numbering, names: Frozen.of(Names {}) }
}

// A new version of this function, with the same parameters, blocks and names.
internal fn Function.with_code(
  self,
  take code: List<Instruction>,
  take incoming: List<Incoming>,
  take numbering: Numbering,
) -> Function {
  Function { ..self, code, incoming, numbering }
}

// A new version of this function, whose values have the same positions. Its blocks are the `kept`
// ones of this one.
internal fn Function.with_blocks(
  self,
  take code: List<Instruction>,
  take incoming: List<Incoming>,
  kept: [Block],
) -> Function {
  block_origins = kept.map(block => @block_origin(block))
  Function { ..self, code, incoming, block_count: kept.size, block_origins }
}

// Lets a pass rewrite the code in place, and then give it to `with_code`.
internal fn Function.take_code(edit self) -> List<Instruction> { @code.take() }

pub fn Function.inputs(self, phi: Inputs) -> [Incoming] {
  @incoming[phi.first..Int(phi.first) + phi.count]
}

// It isn't a method, since the passes need it and callers don't.
pub fn input_count(function: Function) -> Size { function.incoming.size }

pub fn Function.parameter_count(self) -> Size { @parameters }

// Counts what the machine executes, which leaves out labels, parameters and constants.
pub fn Function.instruction_count(self) -> Size {
  @code.count(instruction => not (instruction.is_preset() or instruction is :label(_)))
}

pub inline fn Function.each_operand<E>(self, instruction: Instruction, visit: fn(Value) fails E)
    fails E {
  match instruction {
    :parameter | :constant(_) | :label(_) | :jump(_) => {}
    :move(a) | :extract(_, a) | :load(_, a) | :branch(a, _, _) | :ret(a) => visit(a)
    :binary(_, _, a, b) | :store(_, a, b) => for operand in [a, b] { visit(operand) }
    :select(condition, a, b) => for operand in [condition, a, b] { visit(operand) }
    :phi(phi) => for input in @inputs(phi) { visit(input.value) }
  }
}

// The instruction that this one came from, in the function as it was first built or parsed.
pub fn Function.origin(self, value: Value) -> Value {
  require Int(value) < @code.size

  @numbering.origin(value)
}

internal fn Function.number(self, value: Value) -> u32 {
  require Int(value) < @code.size

  @numbering.number(value)
}

// The block that this one came from, in the function as it was first built or parsed.
pub fn Function.block_origin(self, block: Block) -> Block {
  if @block_origins.is_empty() { block } else { @block_origins[Int(block)] }
}

pub fn Function.value_name(self, value: Value) -> Text {
  number = @number(value)
  @names.values.spell(number) else "v{number}"
}

pub fn Function.block_name(self, block: Block) -> Text {
  origin = Int(@block_origin(block))
  @names.blocks.spell(origin) else "b{origin}"
}

// Searches the whole function for the value that has a name.
pub fn Function.find(self, name: Str) -> Value? {
  for at, instruction in @code {
    if instruction.has_result()
        and instruction is not :constant(_)
        and @value_name(Value(at)) == name {
      return Value(at)
    }
  }

  none
}

// Searches all the blocks for the one that has a name.
pub fn Function.find_block(self, name: Str) -> Block? {
  for block in 0..@block_count {
    if @block_name(Block(block)) == name { return Block(block) }
  }

  none
}

pub Function is Shown {
  fn text(self) -> Text { printer.listing(self) }
}
