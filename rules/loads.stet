// Picks the bytes to load, when all that's used of a load is one field.

import ./known { Known }
import ./narrowing { narrowest_field, width_holding }
import ./needs { field_needs }
import ./redundancy { keeps_operand }
import ./results { known_load }
import ../machine/operations { Field }
import ../machine/word { Position, Width, low_bits }

type BytePosition = Int where 0 <= it < 8

// Some of a load's bytes.
pub data Window { skipped: BytePosition, width: Width }

// The smallest window that has a load's needed bits, if that's narrower than any that skips
// nothing.
inline fn smaller_window(width: Width, needed: u64) -> Window? {
  live = needed & width.mask
  if live == 0 { return none }
  lowest = live.trailing_zeros() / 8
  narrower = width_holding(live >> (8 * lowest))
  if narrower == width_holding(live) { return none }
  Window { skipped: min(lowest, (width.bits - narrower.bits) / 8), width: narrower }
}

// A `shl` that makes up for the low bits of a field that are skipped too.
pub data Lift { width: Width, by: Position }

// `field` is taken from the window, unless it would do nothing, and is then lifted.
pub data MovedLoad { window: Window, field: Field?, lift: Lift? = none }

// `needed` has bits of the field's result.
pub fn moved_load(width: Width, field: Field, needed: u64) -> MovedLoad? {
  window = try smaller_window(width, field_needs(field, needed))
  offset = field.offset - 8 * window.skipped
  if offset >= 0 {
    lowered = Field { ..field, offset: u8(offset) }
    return MovedLoad { window, field: remaining_field(lowered, window.width, needed) }
  }

  lift = Lift { width: width_holding(needed & low_bits(field.extent)), by: -offset }
  length = u8(field.length - lift.by)
  rest = Field { offset: 0, length, extent: if field.is_signed() { field.extent } else { length } }
  lifted = (needed & lift.width.mask) >> lift.by
  MovedLoad { window, field: remaining_field(rest, window.width, lifted), lift }
}

inline fn remaining_field(field: Field, loaded: Width, needed: u64) -> Field? {
  if keeps_operand(field, known_load(loaded), needed) { return none }
  narrowest_field(field, needed)
}

// Whether a `shr` at the load's width takes just this field of it.
pub inline fn is_top_of_load(field: Field, loaded: Width) -> Bool {
  not field.is_signed() and field.offset < loaded.bits <= field.offset + field.length
}

// A constant that's added to an address's base.
pub data Addend { width: Width, constant: u64 }

// The one that gives an address that's `skipped` higher, if a narrow sum won't wrap differently.
pub fn Addend.raised(self, base: Known, skipped: BytePosition) -> Addend? {
  constant = (@constant & @width.mask) +% u64(skipped)
  if @width is :w64 { return Addend { width: @width, constant } }

  least = (base.min() & @width.mask) + (@constant & @width.mask)
  most = (base.max() & @width.mask) + constant
  if most <= least | @width.mask { return Addend { width: @width, constant } }
  if base.max() > ~@constant & @width.mask { return none }
  Addend { width: width_holding(most), constant }
}
