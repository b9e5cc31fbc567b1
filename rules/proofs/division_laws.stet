// The cases of the laws for quotients and remainders.

part of proved

proof fn division_needs_suffice(operator: Operator, width: Width, o: Operands, new: Change) {
  require operator is :divide | :remainder
  claim needs_suffice(operator, width, o, new)

  spec (before, after) = (operator.apply(width, o.x, o.y), operator.apply(width, new.x, new.y))
  result_fits_width(operator, width, o.x, o.y)
  result_fits_width(operator, width, new.x, new.y)
  only_wanted_bits_differ(width, before, after, new.needed)
  agree_in_mask(o.x, new.x, width.mask)
  agree_in_mask(o.y, new.y, width.mask)
}

proof fn agree_in_mask(word: u64, other: u64, mask: u64) {
  claim ((word ^ other) & mask == 0) == (word & mask == other & mask)
}

proof fn division_can_be_deleted(operator: Operator, width: Width, o: Operands, needed: u64) {
  require operator is :divide | :remainder
  claim can_delete(operator, width, o, needed)

  if keeps_left(operator, width, o.a, o.b, needed) {
    masked_word_is_in_range(o.a, o.x, width)
    masked_word_is_in_range(o.b, o.y, width)
    prove operator.apply(width, o.x, o.y) == o.x & width.mask
    cleared_bits_were_zeros(width, o.a, o.x, needed)
  }
}

proof fn masked_word_is_in_range(known: Known, word: u64, width: Width) {
  require known.admits(word)
  claim known.min() & width.mask <= word & width.mask <= known.max() & width.mask by bits
  claim if known.ones & 1 == 1 { word & width.mask >= 1 } by bits
  claim word & width.mask & width.mask == word & width.mask
}

proof fn division_narrows(operator: Operator, width: Width, o: Operands, needed: u64, zeros: u64) {
  require operator is :divide | :remainder
  claim can_narrow(operator, width, o, needed, zeros)

  spec narrower = narrowest_width(operator, width, o.a, o.b, needed & ~zeros)
  both_fit(width, o.a.max(), o.b.max())
  operand_is_unchanged(width, narrower, o.a, o.x)
  operand_is_unchanged(width, narrower, o.b, o.y)
  division_needs_no_mask(width, o.x, o.y)
  division_needs_no_mask(narrower, o.x, o.y)
  prove operator.apply(narrower, o.x, o.y) == operator.apply(width, o.x, o.y)
}

proof fn operand_is_unchanged(width: Width, narrower: Width, known: Known, word: u64) {
  require word & known.zeros == 0,
    narrower.bits <= width.bits,
    known.max() & width.mask & ~narrower.mask == 0
  claim word & narrower.mask == word & width.mask by bits
}

proof fn division_needs_no_mask(width: Width, left: u64, right: u64) {
  spec (x, y) = (left & width.mask, right & width.mask)
  claim Operator.divide.apply(width, left, right) == if y == 0 { 0 } else { x / y }
  claim Operator.remainder.apply(width, left, right) == if y == 0 { x } else { x % y }
}
