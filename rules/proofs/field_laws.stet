// The steps of the laws for extractions.

part of proved

proof fn bit_of_difference(a: u64, b: u64, needed: u64, at: Position) {
  claim has_bit((a ^ b) & needed, at)
    == (has_bit(a, at) != has_bit(b, at) and has_bit(needed, at)) by bits
}

proof fn source_bit_is_needed(field: Field, needed: u64, at: Position) {
  require has_bit(needed, at), at < field.extent
  claim has_bit(field_needs(field, needed), field.offset + min(at, field.length - 1))
}

proof fn live_bits_stay_in_the_field(field: Field, live: u64) {
  spec (kept, narrower) = (low_bits(field.extent), narrowest_field(field, live))
  claim narrower.offset == field.offset and narrower.length == field.length
  claim low_bits(narrower.extent) & ~kept == 0
    and live & kept & ~low_bits(narrower.extent) == 0 by bits
}

proof fn smaller_mask_clears_only_zeros(
  word: u64,
  mask: u64,
  smaller: u64,
  needed: u64,
  zeros: u64,
) {
  require smaller & ~mask == 0, needed & ~zeros & mask & ~smaller == 0, word & mask & zeros == 0
  claim ((word & smaller) ^ (word & mask)) & needed == 0
}

proof fn field_goes_back(field: Field, width: Width, x: u64) {
  spec answer = ((field.extract(x) & width.mask) <<% field.offset) & width.mask
  spec restored = (low_bits(field.length) <<% field.offset) & width.mask
  claim (answer ^ x) & restored == 0

  spec at = first_difference((answer ^ x) & restored, 0)
  bit_of_masked(low_bits(field.length) <<% field.offset, width, at)
  if at >= field.offset {
    bit_of_masked(field.extract(x), width, at - field.offset)
    bit_of_field(field, x, at - field.offset)
  }
}

proof fn bit_of_masked(word: u64, width: Width, at: Position) {
  claim has_bit(word & width.mask, at) == (has_bit(word, at) and at < width.bits) by bits
}

proof fn the_rest_is_zeros(
  answer: u64,
  x: u64,
  restored: u64,
  answer_zeros: u64,
  zeros: u64,
  needed: u64,
) {
  require (answer ^ x) & restored == 0, answer & answer_zeros == 0, x & zeros == 0
  require needed & ~restored & ~(zeros & answer_zeros) == 0
  claim (answer ^ x) & needed == 0
}
