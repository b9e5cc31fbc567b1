// Finds the fields that are taken of each load, and the bytes that they need.

import ../combine { Extraction, as_extraction }
import ../../machine/operations { Field }
import ../../machine/ssa { Instruction, Value }
import ../../machine/uses { Uses }
import ../../machine/word { Width }
import ../../rules/loads { Window, a_window_serves_fewer_bits, smaller_window }
import ../../rules/needs { field_needs }

// `user` is the instruction that takes the field, and `needed` has bits of its result.
pub data FieldUse { load: Value, user: Value, field: Field, needed: u64 }

// The bits of the load that it needs.
fn FieldUse.loaded_bits(self) -> u64 { field_needs(@field, @needed) }

// They're in the order of their loads.
pub inline fn field_uses(code: [Instruction], uses: Uses, needed: [u64]) -> List<FieldUse> {
  var found = List<FieldUse>()
  for user in uses.of_loads {
    // `as_extraction` would take a low mask, or a `shl` by 0, as a field at offset 0. But one that
    // hasn't been combined doesn't count as a field, so it keeps its load where it is.
    if code[Int(user)] is :binary(:bit_and | :shift_left, _, _, _) { continue }
    Extraction { field, source: load } = as_extraction(code, code[Int(user)]) else continue
    found.push(FieldUse { load, user, field, needed: needed[Int(user)] })
  }

  found.sort_by_int(use => Int(use.load))
  found
}

pub inline fn shared_window(width: Width, group: [FieldUse]) -> Window? {
  // It's the window for just the bits that the fields need between them, unless one needs none.
  claim result
    == if group.any(use => use.loaded_bits() & width.mask == 0) {
      none
    } else {
      smaller_window(width, needed_by_any(group))
    }

  claim if result is some(found) {
    every use in group { found.serves(width, use.loaded_bits()) }
  }

  var needed = u64(0)
  for i, use in group {
    invariant needed == needed_by_any(group[..i])
    invariant every done in group[..i] {
      done.loaded_bits() & width.mask != 0 and done.loaded_bits() & width.mask & ~needed == 0
    }

    // A field that needs none is really a constant, which another round would find.
    bits = use.loaded_bits()
    if bits & width.mask == 0 { return none }
    needed |= bits
  }

  window = try smaller_window(width, needed)
  prove every use in group { window.serves(width, use.loaded_bits()) } by {
    a_window_serves_fewer_bits(window, width, needed, use.loaded_bits())
  }

  window
}

// The bits of a load that any of these fields needs.
spec fn needed_by_any(group: [FieldUse]) -> u64 {
  last = group.last() else return 0
  needed_by_any(group[..group.size - 1]) | field_needs(last.field, last.needed)
}
