// Lets a backward pass look at one instruction with what's known of its operands in its block.

import ./views { Use }
import ../machine/ssa { Value }
import ../rules/known { Known }

type Reading { at: u32, value: Value, known: Known }

// Each instruction's readings are together. Most instructions have none.
pub type Readings {
  list: List<Reading>,
  // Where each instruction's end in the list, or 0. It stops at the last with any.
  ends: List<u32>,
}

pub fn Readings.of(uses: [Use], known: [Known]) -> Readings {
  var list = List<Reading>(), ends = List<u32>()
  for Use { at, value, node } in uses {
    here = known[Int(node)]
    if here == known[Int(value)] or here.is_unreached() { continue }
    list.push(Reading { at, value, known: here })
    ends.grow_to(Int(at) + 1, 0)
    ends[at] = u32(list.size)
  }

  Readings { list, ends }
}

pub inline fn Readings.has(self, at: Size) -> Bool { @ends.get(at) is some(end) and end != 0 }

// Puts what's known at an instruction in place of its operands' own facts, until `leave`. Returns
// how many it replaced.
pub inline fn Readings.enter(edit self, at: Size, edit known: [Known]) -> Size {
  end = @ends.get(at) else return 0
  var count: Size = 0
  while count < end and @list[end - 1 - count].at == at {
    @exchange(end - 1 - count, edit known)
    count += 1
  }

  count
}

pub inline fn Readings.leave(edit self, at: Size, count: Size, edit known: [Known]) {
  // The order is the opposite of `enter`'s, since a value may be two of the operands.
  for i in 0..count { @exchange(@ends[at] - count + i, edit known) }
}

inline fn Readings.exchange(edit self, i: Int, edit known: [Known]) {
  edit reading = @list[i]
  swap(edit reading.known, edit known[Int(reading.value)])
}
