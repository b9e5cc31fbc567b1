// Lets a backward pass look at one instruction with what's known of its operands in its block.

import ./backward { BackwardPass, Turn }
import ./views { Use }
import ../machine/ssa { Function, Value }
import ../rules/known { Known }

type Reading { at: u32, value: Value, known: Known }

// They're in the order of the code. Most instructions have none.
pub type Readings { list: List<Reading> }

pub fn Readings.of(uses: [Use], known: [Known]) -> Readings {
  var list = List<Reading>()
  for Use { at, value, node, .. } in uses {
    here = known[Int(node)]
    if here == known[Int(value)] { continue }
    list.push(Reading { at, value, known: here })
  }

  list.sort_by_int(reading => reading.at)
  Readings { list }
}

// The last instruction before a position that has any readings, or else -1.
pub fn Readings.last_before(self, end: Size) -> Int {
  count = @count_before(end)
  if count == 0 { -1 } else { @list[count - 1].at }
}

// What's known of an instruction's operand there, if that isn't just the operand's own fact.
pub fn Readings.find(self, at: Size, operand: Value) -> Known? {
  for reading in @list[@count_before(at)..] {
    if reading.at != at { break }
    if reading.value == operand { return reading.known }
  }

  none
}

// Has a pass visit an instruction, with what's known there in place of its operands' own facts, and
// then puts those back.
pub inline fn Readings.visit_in_block<Pass: BackwardPass>(
  edit self,
  function: Function,
  at: Size,
  turn: Turn,
  edit pass: Pass,
) {
  first = @count_before(at)
  var end = first
  while end < @list.size and @list[end].at == at {
    pass.swap_fact(@list[end].value, edit @list[end].known)
    end += 1
  }

  pass.visit(function, at, turn)

  // They go back in the opposite order, since a value may be two of the operands.
  for i in reverse first..end { pass.swap_fact(@list[i].value, edit @list[i].known) }
}

inline fn Readings.count_before(self, at: Size) -> Size {
  @list.partition_point(reading => reading.at < at)
}
