// The moves that are planned, and which of them the function can afford.

import ./addresses { Address }
import ../../machine/ssa { Value }
import ../../machine/word { Width }
import ../../rules/loads { MovedField, Window }

// The loads are in the order of the code. Their fields share one list, which saves allocating for
// each.
pub type Moves {
  pub readonly loads: List<MovedLoad> = [],
  pub readonly fields: List<NewField> = [],

  // By value. For a field that goes, it has the width of the load that takes its place.
  pub readonly stand_ins: List<Width?>,
}

// Its fields are `first..end` of that list.
pub data MovedLoad { load: Value, window: Window, address: Address, first: u32, end: u32 }

pub data NewField { user: Value, moved: MovedField }

pub inline fn Moves.new(value_count: Size, load_count: Size, field_count: Size) -> Moves {
  var moves = Moves { stand_ins: List.filled(value_count, none) }
  moves.loads.reserve(load_count)
  moves.fields.reserve(field_count)
  moves
}

// Adds a load, with no fields yet.
pub inline fn Moves.add_load(edit self, load: Value, window: Window, address: Address) {
  first = u32(@fields.size)
  @loads.push(MovedLoad { load, window, address, first, end: first })
}

// Adds a field to the latest load.
pub inline fn Moves.add_field(edit self, user: Value, moved: MovedField) {
  edit latest = @loads[@loads.size - 1]
  @fields.push(NewField { user, moved })
  latest.end += 1
  if moved.goes() { @stand_ins[Int(user)] = latest.window.width }
}

// The moves that save instructions help to pay for the others, and the earliest go first.
pub fn Moves.keep_affordable(edit self, saved: Size) {
  var spare = saved + @loads.sum(move => max(-move.cost(@fields), 0))
  @loads.retain(move => {
    price = max(move.cost(@fields), 0)
    if price > spare { return false }
    spare -= price
    true
  })
}

// How many more instructions there are after the move.
fn MovedLoad.cost(self, fields: [NewField]) -> Int {
  Int(@address is :added)
    - Int(@address is :canceled(_))
    + fields[@first..@end].sum(
      new => Int(new.moved.lift is not none) - Int(new.moved.field is none)
    )
}
