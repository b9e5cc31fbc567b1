import random

import ../machine/interpreter { Memory }
import ../testing/generate { random_field, random_word }

// Returns the bytes that are skipped, and the bits that are loaded.
fn window_of(width: Width, needed: u64) -> (Int, Int)? {
  window = try smaller_window(width, needed)
  (window.skipped, window.width.bits)
}

test window_of {
  :w64, 0xff00_0000_0000_0000 => (7, 8)
  :w64, 0x0000_0001_8000_0000 => (3, 16)
  :w64, 0x0000_00ff_ffff_0000 => (2, 32)
  :w64, 0xffff_ff00_0000_0000 => (4, 32)
  :w16, 0xffff_ff00           => (1, 8)
  :w64, 0x0000_0100_0000_8000 => none
  :w64, 0xffff_ff00           => none
  :w64, 0xff                  => none
  :w8, 0xff00                 => none
}

test "a moved load gets its field's needed bits right" (seed: u32, width: Width, extent: Width) {
  var rng = random.new(seed), memory = Memory.new()
  address = u64.wrap(rng.between(-10, 2))
  memory.write(address, rng.bytes(16))
  for turn in 0..200 {
    (field, needed) = (random_field(edit rng, extent), random_word(edit rng))
    own = field_needs(field, needed) & width.mask
    if own == 0 { continue }
    others = if turn < 100 { 0 } else { u64(1) << rng.below(64) }
    window = smaller_window(width, own | others) else continue
    moved = moved_field(width, window, field, needed)
    var word = memory.load(window.width, address +% u64(window.skipped))
    if moved.field is some(rest) { word = rest.extract(word) }
    if moved.lift is some(lift) { word = (word <<% lift.by) & lift.width.mask }
    expect word & needed == field.extract(memory.load(width, address)) & needed

    // A sum that's widened relies on this of its base.
    loaded = if others != 0 and moved.goes() { window.width.mask } else { 0 }
    expect word & ~width_holding(low_bits(field.extent)).mask & ~loaded == 0
  }
}
