// Lemmas about words that several proofs share. Most take a word a bit at a time, for the proofs
// that have too many shifts to do all at once.

import ../../machine/operations { Field }
import ../../machine/word { BitCount, Position, low_bits, sign_extend }

// Two words are equal if they agree in this bit.
pub spec fn first_difference(a: u64, b: u64) -> Position {
  opaque

  claim a == b or has_bit(a, result) != has_bit(b, result) by bits

  min((a ^ b).trailing_zeros(), 63)
}

pub proof fn agreement_chains(first: u64, second: u64, third: u64, needed: u64) {
  require (first ^ second) & needed == 0, (second ^ third) & needed == 0
  claim (first ^ third) & needed == 0
}

pub proof fn bit_of_and(a: u64, b: u64, at: Position) {
  claim has_bit(a & b, at) == (has_bit(a, at) and has_bit(b, at)) by bits
}

pub proof fn bit_of_low_bits(count: BitCount, at: Position) {
  claim has_bit(low_bits(count), at) == (at < count) by bits
}

pub proof fn bit_of_left_shift(word: u64, by: Position, at: Position) {
  claim has_bit(word <<% by, at) == has_bit(word, at - by) by bits
}

pub proof fn bit_of_right_shift(word: u64, by: Position, at: Position) {
  claim has_bit(word >> by, at) == has_bit(word, at + by) by bits
}

proof fn bit_of_extension(word: u64, count: BitCount, at: Position) {
  require count > 0
  claim has_bit(sign_extend(word, count), at) == has_bit(word, min(at, count - 1)) by bits
}

pub proof fn bit_of_field(field: Field, word: u64, at: Position) {
  claim has_bit(field.extract(word), at)
    == (at < field.extent and has_bit(word, field.offset + min(at, field.length - 1)))

  bit_of_and(sign_extend(word >> field.offset, field.length), low_bits(field.extent), at)
  bit_of_low_bits(field.extent, at)
  bit_of_extension(word >> field.offset, field.length, at)
  bit_of_right_shift(word, field.offset, min(at, field.length - 1))
}
