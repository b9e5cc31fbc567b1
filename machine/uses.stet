// What moving loads has to know of a function's uses. Gathering it as the code is placed is much
// quicker than going over the code again.

import ./ssa { Function, Instruction, Value }

pub type Uses {
  counts: List<u32>,

  // The operators and extractions whose first operand is a load, in the order of the code.
  pub readonly of_loads: List<Value> = [],
}

// There's room for this many values.
pub inline fn Uses.new(size: Size) -> Uses { Uses { counts: List.filled(size, u32(0)) } }

// How many uses a value has. The largest count stands for any more too.
pub inline fn Uses.count(self, value: Value) -> u32 { @counts[Int(value)] }

// Notes the operands of the instruction that `code` ends with.
pub inline fn Uses.add_operands(edit self, code: [Instruction], last: Instruction) {
  _ = last.with_operands(operand => {
    @add(operand)
    operand
  })

  if last is :binary(_, _, a, _) | :extract(_, a) and code[Int(a)] is :load(_, _) {
    @of_loads.push(Value(code.size - 1))
  }
}

// Notes the phis' inputs, which aren't ready until the function is.
pub inline fn Uses.add_inputs(edit self, function: Function) {
  for input in function.incoming { @add(input.value) }
}

inline fn Uses.add(edit self, operand: Value) {
  @counts[Int(operand)] = @counts[Int(operand)].saturating_add(1)
}
