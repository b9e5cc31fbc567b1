// Records where a function's values go as its code is written out again, by compact.stet or by
// rewriter.stet. Both place a constant just before its first use, so one that nothing uses is
// deleted.

import ./ssa { Function, Incoming, Inputs, Instruction, Value, input_count }

// It has the new position of each old value.
pub type Placement { pub readonly positions: List<Value> }

// The entry's label is always first, so no operand has this position.
const not_placed = Value(0)

pub inline fn Placement.new(size: Size) -> Placement {
  Placement { positions: List.filled(size, not_placed) }
}

// The only operand that may not have a position yet is a constant.
pub inline fn Placement.find(self, operand: Value) -> Value? {
  position = @positions[Int(operand)]
  if position == not_placed { none } else { position }
}

pub inline fn Placement.set(edit self, at: Int, position: Value) { @positions[at] = position }

// Gives an operand the `next` position unless it has one, without a branch. Returns its position,
// and whether that's new.
pub inline fn Placement.find_or_set(edit self, operand: Value, next: Value) -> (Value, Bool) {
  edit position = @positions[Int(operand)]
  is_new = position == not_placed
  position = Value(u32(position) | (u32(is_new) * u32(next)))
  (position, is_new)
}

// Follows the new code when it's closed up. `places` says where each of its instructions went.
pub inline fn Placement.follow(edit self, places: [Value]) {
  for edit position in @positions { position = places[Int(position)] }
}

// A phi's inputs may come after it, so they have to wait until everything has been placed. This
// then links each of the old `phis` in the new code to a list of just their inputs, and returns it.
// Its values are still the old ones, since the caller may have constants to place for them.
pub inline fn Placement.relink_phis(
  self,
  function: Function,
  phis: [Value],
  edit code: [Instruction],
) -> List<Incoming> {
  var incoming = List<Incoming>()
  incoming.reserve(input_count(function))
  for value in phis {
    at = Int(@positions[Int(value)])
    :phi(phi) = code[at] else panic("a phi was placed there")
    code[at] = :phi(Inputs { ..phi, first: u32(incoming.size) })
    for input in function.inputs(phi) { incoming.push(input) }
  }

  incoming
}
