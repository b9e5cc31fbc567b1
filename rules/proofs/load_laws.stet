// Why a moved load gives the needed bits that its field did.

part of loads

proof fn a_window_is_part_of_the_load(memory: Memory, width: Width, address: u64, window: Window) {
  require window.end() <= width.bits
  claim window.load(memory, address) == window.of(memory.load(width, address))

  spec higher = address +% u64(window.skipped)
  spec (whole, upper) = (memory.load(:w64, address), memory.load(:w64, higher))
  spec at = first_difference(upper & window.width.mask, window.of(whole & width.mask))
  a_load_reads_low_bytes(memory, width, address)

  // Both loads get that bit from the same byte of memory.
  if at < window.width.bits {
    a_byte_of_a_load(memory, higher, at / 8)
    a_byte_of_a_load(memory, address, window.skipped + at / 8)
  }

  same_byte_same_bit(width, window, whole, upper, at)
}

spec fn byte_of(word: u64, at: BytePosition) -> u64 { (word >> (8 * at)) & 0xff }

proof fn a_byte_of_a_load(memory: Memory, address: u64, at: BytePosition) {
  claim byte_of(memory.load(:w64, address), at) == memory.load(:w8, address +% u64(at)) by {
    cases at
  }
}

proof fn same_byte_same_bit(width: Width, window: Window, whole: u64, upper: u64, at: Position) {
  require window.end() <= width.bits
  require at >= window.width.bits
    or byte_of(upper, at / 8) == byte_of(whole, window.skipped + at / 8)
  claim has_bit(upper & window.width.mask, at) == has_bit(window.of(whole & width.mask), at) by bits
}

proof fn the_lowest_byte_is_the_best_start(live: u64, other: Window) {
  require live != 0
  claim if live & ~other.mask() == 0 {
    (live >> (8 * (live.trailing_zeros() / 8))) & ~other.width.mask == 0
  } by bits
}

pub proof fn a_window_serves_fewer_bits(window: Window, width: Width, all: u64, bits: u64) {
  require window.serves(width, all), bits & width.mask != 0, bits & width.mask & ~all == 0
  claim window.serves(width, bits) by bits
}

spec fn Window.of(self, word: u64) -> u64 { (word >> (8 * @skipped)) & @width.mask }

proof fn a_lowered_field_agrees(field: Field, lowered: Field, window: Window, x: u64, needed: u64) {
  require x & field_needs(field, needed) & ~window.mask() == 0
  require lowered.offset + 8 * window.skipped == field.offset
  require lowered.length == field.length, lowered.extent == field.extent
  claim (lowered.extract(window.of(x)) ^ field.extract(x)) & needed == 0

  spec kept = x & window.mask()
  spec at = first_difference(lowered.extract(window.of(x)), field.extract(kept))
  a_field_needs_no_other_bits(field, x, kept, needed)

  // Once the bits outside the window are cleared, both fields copy the same bit.
  bit_of_field(field, kept, at)
  bit_of_field(lowered, window.of(x), at)
}

proof fn bit_of_window(window: Window, x: u64, at: Int) {
  require -64 < at < 64
  claim has_bit(window.of(x), at) == has_bit(x & window.mask(), at + 8 * window.skipped) by bits
}

proof fn a_lifted_field_agrees(
  field: Field,
  rest: Field,
  lift: Lift,
  window: Window,
  x: u64,
  needed: u64,
) {
  require x & field_needs(field, needed) & ~window.mask() == 0
  require field.offset + lift.by == 8 * window.skipped, lift.by < lift.width.bits
  require needed & low_bits(field.extent) & ~lift.width.mask == 0
  require rest.offset == 0, rest.length + lift.by == field.length
  require rest.extent == if field.is_signed() { field.extent } else { rest.length }
  require not field.is_signed() or lift.width.bits <= field.extent
  claim (lift.apply(rest.extract(window.of(x))) ^ field.extract(x)) & needed == 0

  spec (kept, low) = (x & window.mask(), rest.extract(window.of(x)))
  spec at = first_difference(lift.apply(low), field.extract(kept) & lift.width.mask)
  a_field_needs_no_other_bits(field, x, kept, needed)
  bit_of_lift(lift, low, field.extract(kept), at)
  bit_of_field(field, kept, at)
  bit_of_window(window, x, min(at, field.length - 1) - lift.by)
  prove lift.apply(low) == field.extract(kept) & lift.width.mask
}

proof fn bit_of_lift(lift: Lift, low: u64, word: u64, at: Position) {
  require lift.by < lift.width.bits
  claim has_bit(lift.apply(low), at)
    == (at < lift.width.bits and has_bit(low, at - lift.by)) by bits
  claim has_bit(word & lift.width.mask, at) == (at < lift.width.bits and has_bit(word, at)) by bits
}

proof fn a_lift_needs_no_other_bits(lift: Lift, a: u64, b: u64, needed: u64) {
  require lift.by < lift.width.bits, (a ^ b) & ((needed & lift.width.mask) >> lift.by) == 0
  claim (lift.apply(a) ^ lift.apply(b)) & needed == 0

  spec at = first_difference((lift.apply(a) ^ lift.apply(b)) & needed, 0)
  bit_of_lift(lift, a, needed, at)
  bit_of_lift(lift, b, needed, at)
}

// The window starts at or below a bit of the field that's needed.
proof fn the_gap_is_inside_the_field(field: Field, needed: u64, width: Width, window: Window) {
  spec live = field_needs(field, needed) & width.mask
  spec gap = 8 * window.skipped - field.offset

  require live != 0, live & ~window.mask() == 0

  claim gap < field.length and gap < width_holding(needed & low_bits(field.extent)).bits

  spec low = field_needs(Field { ..field, offset: 0 }, needed)
  spec wide = width_holding(needed & low_bits(field.extent))
  prove field_needs(field, needed) == low <<% field.offset
  a_window_starts_below_a_bit(window, width, low, field.offset, min(Int(field.length), wide.bits))
}

proof fn a_window_starts_below_a_bit(
  window: Window,
  width: Width,
  low: u64,
  offset: Position,
  count: BitCount,
) {
  require low & ~low_bits(count) == 0, (low <<% offset) & width.mask != 0
  require (low <<% offset) & width.mask & ~window.mask() == 0
  claim 8 * window.skipped < offset + count by bits
}

proof fn needed_bits_are_in_the_window(x: u64, bits: u64, width: Width, window: Window) {
  require bits & width.mask & ~window.mask() == 0
  claim x & width.mask & bits & ~window.mask() == 0
  claim window.of(x & width.mask) & ~window.width.mask == 0
}

spec fn agrees(moved: MovedField, window: Window, field: Field, x: u64, needed: u64) -> Bool {
  word = taken(moved.field, window.of(x))
  ((if moved.lift is some(lift) { lift.apply(word) } else { word }) ^ field.extract(x)) & needed
    == 0
}

proof fn agreeing_on_words_is_enough(
  moved: MovedField,
  window: Window,
  width: Width,
  field: Field,
  needed: u64,
) {
  require window.end() <= width.bits
  require every x: u64 { agrees(moved, window, field, x & width.mask, needed) }
  claim every memory: Memory {
    every address: u64 {
      (moved.result(window, memory, address) ^ field.extract(memory.load(width, address))) & needed
        == 0
    }
  } by {
    a_window_is_part_of_the_load(memory, width, address, window)
    a_load_reads_low_bytes(memory, width, address)
  }
}
