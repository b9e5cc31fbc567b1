// Pushes the set of needed bits backward, from what a function stores, tests and returns.
//
// One sweep from the end visits everything. Then whatever a loop added to after its visit is
// visited again, the latest first. That's at most 64 more times for each value.

import ./worklist { Worklist }
import ../machine/ssa { Function, Incoming, Value }
import ../machine/word { all_bits }
import ../rules/known { Known }
import ../rules/needs { field_needs, operand_needs }

// Returns the needed bits of each instruction's result.
pub simd fn find_needed(function: Function, known: [Known]) -> List<u64> {
  size = function.code.size
  var demand = Demand.new(size)
  for at in reverse 0..size { visit(function, known[..size], at, edit demand, :first) }
  while demand.pop_grown() is some(at) { visit(function, known, at, edit demand, :again) }
  take demand.needed
}

inline fn visit(function: Function, known: [Known], at: Size, edit demand: Demand, turn: Turn) {
  needed = demand.needed[at]
  match function.code[at] {
    :parameter | :constant(_) | :label(_) | :jump(_) => {}
    :move(a) => demand.add(a, needed, turn)
    :binary(operator, width, a, b) => {
      needs = operand_needs(operator, width, known[Int(a)], known[Int(b)], needed)
      demand.add(a, needs.left, turn)
      demand.add(b, needs.right, turn)
    }
    :extract(field, a) => demand.add(a, field_needs(field, needed), turn)
    :select(condition, a, b) => if needed != 0 {
      demand.add(condition, all_bits, turn)
      demand.add(a, needed, turn)
      demand.add(b, needed, turn)
    }
    :load(width, address) => if needed & width.mask != 0 { demand.add(address, all_bits, turn) }
    :phi(phi) => demand.add_to_inputs(at, function.inputs(phi), turn)
    :store(width, address, a) => {
      demand.add(address, all_bits, turn)
      demand.add(a, width.mask, turn)
    }
    :branch(a, _, _) | :ret(a) => demand.add(a, all_bits, turn)
  }
}

// On a first visit, only a phi can have an operand that's been visited already.
pub type Turn = first | again

// `grown` has the values whose needed bits have grown since their last visit, counted from the end.
pub type Demand { pub needed: List<u64>, grown: Worklist }

pub inline fn Demand.new(size: Size) -> Demand {
  Demand { needed: List.filled(size, u64(0)), grown: Worklist.new(size) }
}

pub inline fn Demand.pop_grown(edit self) -> Size? { @needed.size - 1 - (try @grown.pop_first()) }

pub inline fn Demand.add(edit self, operand: Value, bits: u64, turn: Turn) {
  source = Int(operand)
  if turn is :again and bits & ~@needed[source] != 0 { @grown.add(@needed.size - 1 - source) }
  @needed[source] |= bits
}

pub inline fn Demand.add_to_inputs(edit self, phi: Size, inputs: [Incoming], turn: Turn) {
  bits = @needed[phi]
  for input in inputs {
    source = Int(input.value)
    if (bits & ~@needed[source] != 0) & ((source >= phi) | (turn is :again)) {
      @grown.add(@needed.size - 1 - source)
    }

    @needed[source] |= bits
  }
}
