import ./verify { Flaw }

// Value 0 is the entry's label, and value 1 is a parameter. There are four blocks.
fn flaw_in(body: [Instruction], inputs: [Incoming] = []) -> Flaw? {
  var builder = Builder.new()
  builder.add(:parameter)
  for _ in 0..3 { _ = builder.new_block() }
  for instruction in body {
    if instruction is :phi(_) {
      added = builder.add_phi()
      builder.set_inputs(added, inputs)
    } else {
      builder.add(instruction)
    }
  }

  _ = builder.finish() catch e { return e.flaw }
  none
}

const phi = Instruction.phi(Inputs { first: 0, count: 0 })

fn input(from: Block, value: Value) -> Incoming { Incoming { from, value } }

test "a function counts what the machine executes" {
  var builder = Builder.new()
  x = builder.add(:parameter)
  one = builder.add(:constant(1))
  sum = builder.add(:binary(:add, :w64, x, one))
  builder.add(:ret(sum))
  built = builder.finish()
  expect built.parameter_count() == 1 and built.instruction_count() == 2
}

test "each block has one label and one end" {
  expect flaw_in([]) == :unfinished_block
  expect flaw_in([:label(1), :ret(1)]) == :unfinished_block
  expect flaw_in([:ret(1), :ret(1)]) == :outside_block
  expect flaw_in([:ret(1), :label(0), :ret(1)]) == :repeated_label
  expect flaw_in([:jump(each(Block(1), Block(9)))]) == :unknown_block
  expect flaw_in([:branch(1, 0, 1)]) == :unknown_block
  expect flaw_in([:ret(1), :label(9), :ret(1)]) == :unknown_block
}

test "an operand is an earlier result" {
  expect flaw_in([:move(each(Value(0), Value(2), Value(99))), :ret(1)]) == :unknown_value
}

test "a value that's computed on one side of a branch needs a phi after it" {
  start: List<Instruction> = [:branch(1, 1, 2), :label(1), :move(1), :jump(2), :label(2)]
  expect flaw_in(start + [:ret(4)]) == :not_on_every_path

  joined = start + [phi, :ret(7)]
  expect flaw_in(joined, [input(0, 1), input(1, 4)]) is none
  expect flaw_in(joined, [input(0, 4), input(1, 1)]) == :not_on_every_path
  expect flaw_in(joined, [input(0, 1), input(1, 99)]) == :unknown_value
  expect flaw_in(joined, [input(0, 1), input(9, 1)]) == :unknown_block
  expect flaw_in(joined, [input(0, 1)]) == :wrong_phi_inputs
  expect flaw_in(joined, [input(0, 1), input(0, 1)]) == :wrong_phi_inputs
  expect flaw_in(joined, [input(0, 1), input(1, 1), input(2, 1)]) == :wrong_phi_inputs
}

test "a phi is at the top of a later block" {
  expect flaw_in([phi, :ret(1)]) == :misplaced_phi
  expect flaw_in([:jump(1), :label(1), :move(1), phi, :ret(1)], [input(0, 1)]) == :misplaced_phi
  expect flaw_in([:branch(1, 1, 1), :label(1), :constant(1), phi, :ret(1)], [input(0, 4)]) is none
}

test "a block that can't be reached is allowed" {
  expect flaw_in([:move(1), :ret(1), :label(1), :ret(2)]) is none
}
