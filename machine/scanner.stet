// Reads the tokens of one line a word at a time. Each call returns none if the text isn't as the
// printer would write it, and then parser.stet reads the line the slow way.

import masks

import ./name_table { Spelling }
import ./names { Chunk, chunk_of, chunk_size }

pub const name_bytes = ascii_set_where(c => is_name_byte(c))

inline fn is_name_byte(c: u8) -> Bool { ((c | 0x20) -% 'a' < 26) | (c -% '0' < 10) | (c == '_') }

// A scanner reads words in the first 64 bytes of its window. The rest is room to look ahead, so
// that no read needs a test of its own.
const window_size = 160

// A text, and a copy of its end that's followed by zeros.
pub type Source { pub readonly text: [u8], tail: [u8; 2 * window_size], tail_start: Size }
  where tail_start == max(text.size - window_size, 0)
  claim @tail[@text.size - @tail_start] == 0

pub fn Source.new(text: [u8]) -> Source {
  last = text.last_items(window_size)
  var tail = [u8(0); 2 * window_size]
  tail[..last.size].copy_from(last)
  Source { text, tail, tail_start: text.size - last.size }
}

// Bit n of `stops` is set if the window's nth byte can't be in a name.
pub type Scanner { window: [u8], start: Size, stops: u64, pub at: Size = 0 }
  where window.size == window_size
  claim every k in 0..64 { @window[k] != 0 or has_bit(@stops, k) }

pub inline fn Source.scan_from(self, start: Size) -> Scanner {
  proved require start <= @text.size
  claim never panics
  claim result.is_inside(@text.size)

  rest = if start < @tail_start { @text[start..] } else { @tail[start - @tail_start..] }
  window = rest[..window_size]
  Scanner { window, start, stops: ~masks.bitmask_x64(k => is_name_byte(window[k])) }
}

// Where it has got to in the whole text.
pub inline fn Scanner.position(self) -> Size { @start + @at }

// Whether it's in a text of this size, and would have to pass a zero byte or its window to leave.
pub spec fn Scanner.is_inside(self, size: Int) -> Bool {
  @start + @at <= size and (size - @start >= window_size or @window[size - @start] == 0)
}

spec fn Scanner.passed_no_zero(self, from: Size) -> Bool {
  @at <= window_size and every at in from..@at { @window[at] != 0 }
}

pub inline fn Scanner.peek(self) -> Chunk {
  proved require @at <= window_size - 8

  @window.load_le64(@at)
}

// Passes over `expected` if it comes next.
pub inline fn Scanner.accept(edit self, expected: Chunk) -> Bool {
  proved require @at <= window_size - 8
  proved require every k in 0..8 {
    k >= chunk_size(expected) or (expected >> (8 * k)) & 0xff != 0
  }

  claim @passed_no_zero(old @at)

  size = chunk_size(expected)
  if first_bytes(@peek(), size) != expected { return false }
  @at += size
  true
}

inline fn first_bytes(chunk: Chunk, count: Size) -> Chunk {
  require count < 8

  chunk & ((1 << (8 * count)) - 1)
}

// Reads a run of letters, digits and underscores, which may be empty.
pub inline fn Scanner.word(edit self) -> Spelling? {
  proved require @at <= window_size
  claim @passed_no_zero(old @at) and @at <= max(old @at, 63)

  first = @at
  if first >= 64 or @stops >> first == 0 { return none }
  (size, next) = ((@stops >> first).trailing_zeros(), @peek())
  @at += size
  Spelling {
    text: @window[first..@at],
    chunk: if size < 8 { first_bytes(next, size) } else { next },
  }
}

pub inline fn starts_a_name(word: Spelling) -> Bool { word.chunk & 0x40 != 0 }

// Reads up to the next space or control character, but no more than 8 bytes. A zero byte mustn't be
// taken for a chunk's padding.
pub inline fn Scanner.mnemonic(edit self) -> Chunk {
  proved require @at <= window_size - 8
  claim @passed_no_zero(old @at)

  next = @peek()
  spaces = spaces_in(next)
  proof a_zero_is_a_space(@window, @at)
  @at += spaces.trailing_zeros() >> 3
  next & (((spaces & (0 -% spaces)) >> 7) -% 1)
}

// Its lowest bit is in the first byte that's a space or a control character.
inline fn spaces_in(chunk: Chunk) -> u64 {
  (chunk -% each_byte * (' ' + 1)) & ~chunk & (each_byte * 0x80)
}

proof fn a_zero_is_a_space(window: [u8], at: Size) {
  require at + 8 <= window.size
  claim every k in at..at + (spaces_in(window.load_le64(at)).trailing_zeros() >> 3) {
    window[k] != 0
  } by {
    bytes_before_a_space(window.load_le64(at), k - at)
    byte_of_a_chunk(window, at, k - at)
  }
}

proof fn bytes_before_a_space(chunk: Chunk, k: Size) {
  require k < 8, k < spaces_in(chunk).trailing_zeros() >> 3
  claim (chunk >> (8 * k)) & 0xff != 0 by bits
}

proof fn byte_of_a_chunk(window: [u8], at: Size, k: Size) {
  require at + 8 <= window.size, k < 8
  claim (window.load_le64(at) >> (8 * k)) & 0xff == window[at + k]
}

const each_byte: u64 = 0x0101_0101_0101_0101
const letter_bits = each_byte * 0x40
const hex_prefix = chunk_of("0x")

// The number that a word stands for, in decimal or in hexadecimal.
pub inline fn number_in(word: Spelling) -> u64? {
  size = word.text.size
  if 1 <= size <= 2 and word.chunk & letter_bits == 0 {
    digits = (word.chunk & 0x0f0f) << (8 * (2 - size))
    return (digits & 0xff) * 10 + (digits >> 8)
  }

  if word.chunk & 0xffff != hex_prefix { return word.text.to_u64() }
  if size == 2 or size > 10 { return word.text[2..].parse_digits_u64(16) }
  last = if size > 8 { word.text.load_le64(size - 8) } else { word.chunk <<% (8 * (8 - size)) }
  hex_number(last & (u64.max_value() <<% (8 * (10 - size))))
}

// Each byte is a name's, or is a zero before the first digit.
inline fn hex_number(digits: Chunk) -> u64? {
  letters = digits & letter_bits
  if ((digits & (each_byte * 0x1f)) + each_byte * (0x40 - 7)) & letters != 0 { return none }
  nibbles = ((digits & (each_byte * 0x0f)) + (letters >> 6) * 9).swap_bytes()
  bytes = (nibbles | (nibbles >> 4)) & 0x00ff_00ff_00ff_00ff
  halves = (bytes | (bytes >> 8)) & 0x0000_ffff_0000_ffff
  (halves | (halves >> 16)) & 0xffff_ffff
}
