// Lets a backward pass look at one instruction with what's known of its operands in its block.

import ./views { Use }
import ../machine/ssa { Value }
import ../rules/known { Known }

type Reading { at: u32, value: Value, known: Known }

// They're in the order of the code. Most instructions have none.
pub type Readings { list: List<Reading> }

pub fn Readings.of(uses: [Use], known: [Known]) -> Readings {
  var list = List<Reading>()
  for Use { at, value, node, .. } in uses {
    here = known[Int(node)]
    if here == known[Int(value)] { continue }
    list.push(Reading { at, value, known: here })
  }

  list.sort_by_int(reading => reading.at)
  Readings { list }
}

// The last instruction before a position that has any readings, or else -1.
pub fn Readings.last_before(self, end: Size) -> Int {
  count = @list.partition_point(reading => reading.at < end)
  if count == 0 { -1 } else { @list[count - 1].at }
}

// Puts what's known at an instruction in place of its operands' own facts. Give the result to
// `leave`, which puts those back.
pub inline fn Readings.enter(edit self, at: Size, edit known: [Known]) -> (Int, Int) {
  first = @list.partition_point(reading => reading.at < at)
  var end = first
  while end < @list.size and @list[end].at == at {
    @exchange(end, edit known)
    end += 1
  }

  (first, end)
}

pub inline fn Readings.leave(edit self, entered: (Int, Int), edit known: [Known]) {
  // The order is the opposite of `enter`'s, since a value may be two of the operands.
  for i in reverse entered.0..entered.1 { @exchange(i, edit known) }
}

inline fn Readings.exchange(edit self, i: Int, edit known: [Known]) {
  edit reading = @list[i]
  swap(edit reading.known, edit known[Int(reading.value)])
}
