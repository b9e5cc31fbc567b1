// What's known about the bits of one value, for every input.

must not panic

import ../machine/operations { Field }
import ../machine/word { BitCount, Position, Width, all_bits, low_bits, shift_signed, sign_extend }

// A bit of `repeats` says that the value's bit there equals the one below it, or for bit 0, that
// it's zero. That's how a value is known to be sign-extended when its sign isn't known.
pub data Known { zeros: u64, ones: u64, repeats: u64 }

pub const unknown = Known { zeros: 0, ones: 0, repeats: 0 }

// The fact about a value that's never computed. It admits no word, and merging it changes nothing.
pub const unreached = Known { zeros: all_bits, ones: all_bits, repeats: all_bits }

// Whether a word fits the fact. Every claim about known bits is stated with this.
pub fn Known.admits(self, word: u64) -> Bool {
  word & @zeros == 0 and word & @ones == @ones and (word ^ (word <<% 1)) & @repeats == 0
}

// Whether this fact says nothing that `other` doesn't.
pub spec fn Known.covers(self, other: Known) -> Bool {
  opaque

  @zeros & ~other.zeros == 0 and @ones & ~other.ones == 0 and @repeats & ~other.repeats == 0
}

pub proof fn covers_chain(loose: Known, middle: Known, tight: Known) {
  about loose.covers(middle), middle.covers(tight)

  require loose.covers(middle), middle.covers(tight)

  claim loose.covers(tight)
}

pub proof fn a_cover_admits_as_much(loose: Known, tight: Known, word: u64) {
  require loose.covers(tight), tight.admits(word)
  claim loose.admits(word)
}

pub fn exactly(word: u64) -> Known {
  claim every other: u64 { result.admits(other) == (other == word) }

  from_masks(~word, word)
}

// Neighboring bits that have the same known value count as repeats too.
pub fn from_masks(zeros: u64, ones: u64, repeats: u64 = 0) -> Known {
  Known { zeros, ones, repeats: repeats | (zeros & ((zeros <<% 1) | 1)) | (ones & (ones <<% 1)) }
}

// What's known of a value once all but its `kept` bits, which are its lowest, have been cleared.
pub inline fn within(kept: u64, zeros: u64, ones: u64, repeats: u64) -> Known {
  from_masks(zeros | ~kept, ones & kept, repeats & kept)
}

pub fn Known.is_unreached(self) -> Bool { @zeros & @ones != 0 }

// The bits whose value is known.
pub fn Known.mask(self) -> u64 { @zeros | @ones }

pub fn Known.constant(self) -> u64? {
  if @zeros == ~@ones { @ones } else { none }
}

pub fn Known.min(self) -> u64 { @ones }

pub fn Known.max(self) -> u64 { ~@zeros }

// What's known of a value that may be either of two.
pub fn Known.merge(self, other: Known) -> Known {
  claim every word: u64 {
    if @admits(word) or other.admits(word) { result.admits(word) }
  }

  claim result.covers(self) and result.covers(other)

  Known { zeros: @zeros & other.zeros, ones: @ones & other.ones, repeats: @repeats & other.repeats }
}

// What's known of a value that both facts are true of. It's `unreached` if they disagree on a bit.
pub inline fn Known.refine(self, other: Known) -> Known {
  claim every word: u64 {
    result.admits(word) == (@admits(word) and other.admits(word))
  }

  both = from_masks(@zeros | other.zeros, @ones | other.ones, @repeats | other.repeats)
  if both.is_unreached() { unreached } else { both }
}

// What the fact says of some of the bits, whatever the others are.
internal inline fn Known.only(self, bits: u64) -> Known {
  Known { zeros: @zeros & bits, ones: @ones & bits, repeats: @repeats & bits & ((bits <<% 1) | 1) }
}

// How many bits the value takes, with its sign, when it's read as a signed number of this width.
internal fn Known.signed_size(self, width: Width) -> BitCount {
  ((~@repeats & width.mask) | 1).bit_width()
}

internal fn Known.truncate(self, count: BitCount) -> Known {
  claim every word: u64 {
    if @admits(word) { result.admits(word & low_bits(count)) }
  }

  within(low_bits(count), @zeros, @ones, @repeats)
}

internal fn Known.shift_left(self, by: Position) -> Known {
  claim every word: u64 {
    if @admits(word) { result.admits(word <<% by) }
  }

  from_masks((@zeros <<% by) | low_bits(by), @ones <<% by, @repeats <<% by)
}

internal fn Known.shift_right(self, by: Position) -> Known {
  claim every word: u64 {
    if @admits(word) { result.admits(word >> by) }
  }

  from_masks(~(@max() >> by), @ones >> by, (@repeats >> by) & ~1)
}

internal fn Known.shift_right_signed(self, by: Position) -> Known {
  claim every word: u64 {
    if @admits(word) { result.admits(shift_signed(word, by)) }
  }

  from_masks(shift_signed(@zeros, by), shift_signed(@ones, by), ~(~@repeats >> by) & ~1)
}

internal fn Known.sign_extend(self, count: BitCount) -> Known {
  require count > 0
  claim every word: u64 {
    if @admits(word) { result.admits(sign_extend(word, count)) }
  }

  @shift_left(64 - count).shift_right_signed(64 - count)
}

pub inline fn Known.extract(self, field: Field) -> Known {
  claim every word: u64 {
    if @admits(word) { result.admits(field.extract(word)) }
  } by {
    extraction_is_right(self, field, word)
  }

  @extended(field.offset, field.length, low_bits(field.extent))
}

// Moves a field down to bit 0, and repeats its sign in the rest of the `kept` bits.
internal inline fn Known.extended(self, offset: Position, length: BitCount, kept: u64) -> Known {
  require length > 0, offset + length <= 64

  (up, down) = (64 - offset - length, 64 - length)
  repeats = ~((~@repeats <<% up) >> down) & ~1
  within(kept, shift_signed(@zeros <<% up, down), shift_signed(@ones <<% up, down), repeats)
}

proof fn extraction_is_right(known: Known, field: Field, word: u64) {
  require known.admits(word)
  claim known.extended(field.offset, field.length, low_bits(field.extent))
    .admits(field.extract(word))

  spec (up, down) = (64 - Int(field.offset) - field.length, 64 - Int(field.length))
  shifts_agree(word, field.offset, field.length)
  zeros_move(known.zeros, word, up, down)
  ones_move(known.ones, word, up, down)
  repeats_move(known.repeats, word, up, down)
  within_is_right(
    low_bits(field.extent),
    shift_signed(known.zeros <<% up, down),
    shift_signed(known.ones <<% up, down),
    ~((~known.repeats <<% up) >> down) & ~1,
    shift_signed(word <<% up, down),
  )
}

proof fn shifts_agree(word: u64, offset: Position, length: BitCount) {
  require length > 0, offset + length <= 64
  claim sign_extend(word >> offset, length)
    == shift_signed(word <<% (64 - offset - length), 64 - length) by bits
}

proof fn zeros_move(zeros: u64, word: u64, up: Position, down: Position) {
  require word & zeros == 0
  claim shift_signed(word <<% up, down) & shift_signed(zeros <<% up, down) == 0 by bits
}

proof fn ones_move(ones: u64, word: u64, up: Position, down: Position) {
  require word & ones == ones
  claim shift_signed(word <<% up, down) & shift_signed(ones <<% up, down)
    == shift_signed(ones <<% up, down) by bits
}

proof fn repeats_move(repeats: u64, word: u64, up: Position, down: Position) {
  require (word ^ (word <<% 1)) & repeats == 0
  claim (shift_signed(word <<% up, down) ^ (shift_signed(word <<% up, down) <<% 1))
      & (~((~repeats <<% up) >> down) & ~1)
    == 0 by bits
}

pub proof fn within_is_right(kept: u64, zeros: u64, ones: u64, repeats: u64, word: u64) {
  require kept & (kept +% 1) == 0
  require word & zeros == 0, word & ones == ones, (word ^ (word <<% 1)) & repeats == 0
  claim within(kept, zeros, ones, repeats).admits(word & kept) by bits
}

// Prints the bits from the highest down, with = for an unknown bit that repeats the one below it.
pub Known is Shown {
  fn text(self) -> Text {
    var pattern = ""
    for at in reverse 0..64 {
      bit = u64(1) << at
      known_value = if @ones & bit != 0 { "1" } else { "0" }
      unknown_value = if @repeats & bit != 0 { "=" } else { "?" }
      pattern.add(if @mask() & bit != 0 { known_value } else { unknown_value })
    }

    pattern
  }
}
