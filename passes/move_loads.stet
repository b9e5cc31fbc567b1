// Lets a load whose uses all take fields shed the low bytes that aren't needed.

import ./loads/addresses { raised }
import ./loads/bases { Bases }
import ./loads/fields { field_uses, shared_window }
import ./loads/moves { Moves }
import ./loads/rewrite { carry_out }
import ../machine/compact { Compacted }
import ../machine/ssa { Function }
import ../machine/uses { Uses }
import ../rules/loads { moved_field }

// The result has no more instructions than `given`, which `simplest` was made from.
pub fn move_loads(take simplest: Compacted, uses: Uses, given: Function) -> Function {
  if uses.of_loads.is_empty() { return take simplest.function }

  needed = simplest.needed()
  function = take simplest.function
  var moves = find_moves(function, uses, needed)
  moves.keep_affordable(given.instruction_count() - function.instruction_count())
  if moves.loads.is_empty() { function } else { carry_out(function, moves) }
}

simd fn find_moves(function: Function, uses: Uses, needed: [u64]) -> Moves {
  code = function.code[..]
  candidates = field_uses(code, uses, needed)
  groups = candidates.chunks_by(use => use.load)
  var moves = Moves.new(code.size, groups.size, candidates.size)
  var bases = Bases.new(function, needed)
  for group in groups {
    load = group[0].load
    if uses.count(load) > group.size { continue }  // Some use isn't a field.
    :load(width, old_address) = code[Int(load)] else panic("only a load's users are listed")
    window = shared_window(width, group) else continue
    is_shared = uses.count(old_address) > 1
    address = raised(code, old_address, window.skipped, is_shared, sum => bases.known(sum, moves))
    moves.add_load(load, window, address)
    for use in group {
      moves.add_field(use.user, moved_field(width, window, use.field, use.needed))
    }
  }

  moves
}
