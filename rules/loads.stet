// Picks the bytes to load, when all that's used of a load is its fields.

part proofs/load_laws

import ./known { Known }
import ./narrowing { narrowest_field, width_holding }
import ./needs { field_needs }
import ./proofs/bits { agreement_chains, bit_of_field, first_difference }
import ./proved {
  a_field_needs_no_other_bits, deleting_an_extension_changes_no_needed_bit,
  narrowing_a_field_changes_no_needed_bit,
}
import ./redundancy { keeps_operand }
import ./results { known_load }
import ../machine/interpreter { Memory, a_load_reads_low_bytes }
import ../machine/operations { Field, Operator }
import ../machine/word { BitCount, Position, Width, low_bits }

type BytePosition = Int where 0 <= it < 8

// Some of a load's bytes.
pub data Window { skipped: BytePosition, width: Width }

// Where it ends in the old load's result, and which bits of that it has.
spec fn Window.end(self) -> Int { 8 * @skipped + @width.bits }

spec fn Window.mask(self) -> u64 { @width.mask <<% (8 * @skipped) }

// Whether it's inside a load, and has all of its needed bits, of which there are some.
pub spec fn Window.serves(self, width: Width, needed: u64) -> Bool {
  needed & width.mask != 0 and needed & width.mask & ~@mask() == 0 and @end() <= width.bits
}

spec fn Window.load(self, memory: Memory, old_address: u64) -> u64 {
  memory.load(@width, old_address +% u64(@skipped))
}

// The smallest window that has a load's needed bits, if that's narrower than any that skips
// nothing.
pub inline fn smaller_window(width: Width, needed: u64) -> Window? {
  spec bits = needed & width.mask

  claim never panics

  // It has the needed bits, and no byte that the old load didn't.
  claim if result is some(window) { window.serves(width, needed) }

  // It starts at a needed byte, unless it can start no higher.
  claim if result is some(window) {
    (bits >> (8 * window.skipped)) & 0xff != 0 or window.end() == width.bits
  }

  // Moving makes the load narrower, and no other window would make it narrower still.
  claim if result is some(window) { window.width.bits < width_holding(bits).bits }
  claim every other: Window {
    if bits & ~other.mask() == 0 {
      other.width.bits >= (result?.width else width_holding(bits)).bits
    }
  } by {
    if bits != 0 { the_lowest_byte_is_the_best_start(bits, other) }
  }

  live = needed & width.mask
  if live == 0 { return none }
  lowest = live.trailing_zeros() / 8
  narrower = width_holding(live >> (8 * lowest))
  if narrower == width_holding(live) { return none }
  Window { skipped: min(lowest, (width.bits - narrower.bits) / 8), width: narrower }
}

// A `shl` that makes up for the low bits of a field that are skipped too.
pub data Lift { width: Width, by: Position }

spec fn Lift.apply(self, word: u64) -> u64 { Operator.shift_left.apply(@width, word, u64(@by)) }

// `field` is taken from the window, unless it would do nothing, and is then lifted.
pub data MovedField { field: Field?, lift: Lift? = none }

// Whether the new load can take the field's place.
pub fn MovedField.goes(self) -> Bool { @field is none and @lift is none }

spec fn MovedField.result(self, window: Window, memory: Memory, old_address: u64) -> u64 {
  word = taken(@field, window.load(memory, old_address))
  if @lift is some(lift) { lift.apply(word) } else { word }
}

spec fn taken(field: Field?, word: u64) -> u64 {
  if field is some(kept) { kept.extract(word) } else { word }
}

// `width` is the old load's, and `needed` has bits of the field's result.
pub fn moved_field(width: Width, window: Window, field: Field, needed: u64) -> MovedField {
  proved require window.serves(width, field_needs(field, needed))

  // It gets the field's needed bits right, whatever else the window has.
  claim every memory: Memory {
    every address: u64 {
      (result.result(window, memory, address) ^ field.extract(memory.load(width, address))) & needed
        == 0
    }
  }

  claim never panics

  offset = field.offset - 8 * window.skipped
  if offset >= 0 {
    lowered = Field { ..field, offset: u8(offset) }
    moved = MovedField { field: remaining_field(lowered, window.width, needed) }
    prove every x: u64 { agrees(moved, window, field, x & width.mask, needed) } by {
      spec (word, loaded) = (x & width.mask, window.of(x & width.mask))
      needed_bits_are_in_the_window(x, field_needs(field, needed), width, window)
      a_lowered_field_agrees(field, lowered, window, word, needed)
      agreement_chains(
        taken(moved.field, loaded),
        lowered.extract(loaded),
        field.extract(word),
        needed,
      )
    }

    proof agreeing_on_words_is_enough(moved, window, width, field, needed)
    return moved
  }

  proof the_gap_is_inside_the_field(field, needed, width, window)
  lift = Lift { width: width_holding(needed & low_bits(field.extent)), by: -offset }
  length = u8(field.length - lift.by)
  rest = Field { offset: 0, length, extent: if field.is_signed() { field.extent } else { length } }
  lifted = (needed & lift.width.mask) >> lift.by
  moved = MovedField { field: remaining_field(rest, window.width, lifted), lift }
  prove every x: u64 { agrees(moved, window, field, x & width.mask, needed) } by {
    spec loaded = window.of(x & width.mask)
    needed_bits_are_in_the_window(x, field_needs(field, needed), width, window)
    a_lifted_field_agrees(field, rest, lift, window, x & width.mask, needed)
    a_lift_needs_no_other_bits(lift, taken(moved.field, loaded), rest.extract(loaded), needed)
    agreement_chains(
      lift.apply(taken(moved.field, loaded)),
      lift.apply(rest.extract(loaded)),
      field.extract(x & width.mask),
      needed,
    )
  }

  proof agreeing_on_words_is_enough(moved, window, width, field, needed)
  moved
}

inline fn remaining_field(field: Field, loaded: Width, needed: u64) -> Field? {
  claim every word: u64 {
    if word & ~loaded.mask == 0 { (taken(result, word) ^ field.extract(word)) & needed == 0 }
  } by {
    narrowing_a_field_changes_no_needed_bit(field, word, needed, 0)
    if result is none and word & ~loaded.mask == 0 {
      deleting_an_extension_changes_no_needed_bit(field, known_load(loaded), word, needed)
    }
  }

  if keeps_operand(field, known_load(loaded), needed) { return none }
  narrowest_field(field, needed)
}

// Whether a `shr` at the load's width takes just this field of it.
pub inline fn is_top_of_load(field: Field, loaded: Width) -> Bool {
  claim never panics
  claim every word: u64 {
    if result and word & ~loaded.mask == 0 {
      Operator.shift_right.apply(loaded, word, field.offset) == field.extract(word)
    }
  }

  not field.is_signed() and field.offset < loaded.bits <= field.offset + field.length
}

// A constant that's added to an address's base.
pub data Addend { width: Width, constant: u64 }

// The one that gives an address that's `skipped` higher, if a narrow sum won't wrap differently.
pub fn Addend.raised(self, base: Known, skipped: BytePosition) -> Addend? {
  claim never panics
  claim if @width is :w64 { result is not none }
  claim every word: u64 {
    if result is some(new) and base.admits(word) {
      Operator.add.apply(new.width, word, new.constant)
        == Operator.add.apply(@width, word, @constant) +% u64(skipped)
    }
  }

  constant = (@constant & @width.mask) +% u64(skipped)
  if @width is :w64 { return Addend { width: @width, constant } }

  least = (base.min() & @width.mask) + (@constant & @width.mask)
  most = (base.max() & @width.mask) + constant
  if most <= least | @width.mask { return Addend { width: @width, constant } }
  if base.max() > ~@constant & @width.mask { return none }
  Addend { width: width_holding(most), constant }
}

// Whether the sum is just its base. A narrow one also clears the base's high bits.
pub fn Addend.does_nothing(self, base: Known) -> Bool {
  claim never panics
  claim every word: u64 {
    if result and base.admits(word) { Operator.add.apply(@width, word, @constant) == word }
  }

  @constant & @width.mask == 0 and base.max() <= @width.mask
}
