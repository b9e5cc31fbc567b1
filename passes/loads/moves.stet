// The moves that are planned, and which of them the function can afford.

import ./addresses { Address }
import ../../machine/ssa { Value }
import ../../rules/loads { MovedField, Window }

// The loads are in the order of the code, and so are each one's fields. All the fields share one
// list, which saves allocating for each load.
pub data Moves { loads: List<MovedLoad> = [], fields: List<NewField> = [] }

// Its fields are `first..end` of that list.
pub data MovedLoad { load: Value, window: Window, address: Address, first: u32, end: u32 }

pub data NewField { user: Value, moved: MovedField }

// The moves that save instructions help to pay for the others, and the earliest go first.
pub fn Moves.keep_affordable(edit self, saved: Size) {
  var spare = saved + @loads.sum(move => max(-move.cost(@fields), 0))
  @loads.retain(move => {
    price = max(move.cost(@fields), 0)
    if price > spare { return false }
    spare -= price
    true
  })
}

// How many more instructions there are after the move.
fn MovedLoad.cost(self, fields: [NewField]) -> Int {
  Int(@address is :added)
    - Int(@address is :canceled(_))
    + fields[@first..@end].sum(
      new => Int(new.moved.lift is not none) - Int(new.moved.field is none)
    )
}
