// Pushes the set of needed bits backward, from what a function stores, tests and returns.

import ./worklist { Worklist }
import ../machine/ssa { Function, Instruction, Value }
import ../machine/word { all_bits }
import ../rules/known { Known }
import ../rules/needs { field_needs, operand_needs }

// Returns the needed bits of each instruction's result.
//
// `choose` says which instruction will compute a value, given its needed bits, and it's that one
// whose needs are passed on. It's asked again each time those bits grow, at most 64 times.
pub fn find_needed(
  function: Function,
  known: [Known],
  choose: fn(Int, u64) -> Instruction,
) -> List<u64> {
  var needed = List.filled(function.code.size, u64(0)), grown = Worklist.new(needed.size)

  // One sweep visits everything, and then the worklist has what a loop added to after its visit.
  // It counts from the end, so that the latest instruction comes out first.
  last = needed.size - 1
  var unvisited = needed.size
  loop {
    at = if unvisited > 0 { unvisited - 1 } else { last - (grown.pop_first() else return needed) }
    unvisited = min(unvisited, at)
    each_need(function, known, choose(at, needed[at]), needed[at], (operand, bits) => {
      source = Int(operand)
      if source >= unvisited and bits & ~needed[source] != 0 { grown.add(last - source) }
      needed[source] |= bits
    })
  }
}

inline fn each_need(
  function: Function,
  known: [Known],
  instruction: Instruction,
  needed: u64,
  need: fn(Value, u64),
) {
  match instruction {
    :parameter | :constant(_) | :label(_) | :jump(_) => {}
    :move(a) => need(a, needed)
    :binary(operator, width, a, b) => {
      needs = operand_needs(operator, width, known[Int(a)], known[Int(b)], needed)
      need(a, needs.left)
      need(b, needs.right)
    }
    :extract(field, a) => need(a, field_needs(field, needed))
    :select(condition, a, b) => {
      if needed != 0 { need(condition, all_bits) }
      need(a, needed)
      need(b, needed)
    }
    :load(width, address) => if needed & width.mask != 0 { need(address, all_bits) }
    :phi(phi) => for input in function.inputs(phi) { need(input.value, needed) }
    :store(width, address, a) => {
      need(address, all_bits)
      need(a, width.mask)
    }
    :branch(a, _, _) | :ret(a) => need(a, all_bits)
  }
}
