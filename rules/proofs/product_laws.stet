// The products' cases of the laws. They all follow from a product's low bits depending only on its
// factors' low bits.

part of proved

proof fn product_needs_suffice(width: Width, o: Operands, new: Change) {
  claim needs_suffice(:multiply, width, o, new)

  spec wanted = new.needed & width.mask
  spec count = wanted.bit_width()
  if (o.x ^ new.x) & low_bits(count) == 0 and (o.y ^ new.y) & low_bits(count) == 0 {
    masked_words_agree(o.x, new.x, width.mask, low_bits(count))
    spec (x, y, new_x, new_y) =
      (o.x & width.mask, o.y & width.mask, new.x & width.mask, new.y & width.mask)
    product_needs_only_low_bits(x, y, new_x, new_y, count)
    wanted_bits_are_low(width.mask, x *% y, new_x *% new_y, new.needed)
  }
}

proof fn masked_words_agree(word: u64, other: u64, mask: u64, bits: u64) {
  require (word ^ other) & bits == 0
  claim word & mask & bits == other & mask & bits
}

proof fn wanted_bits_are_low(mask: u64, before: u64, after: u64, needed: u64) {
  spec low = low_bits((needed & mask).bit_width())

  require before & low == after & low

  claim ((before & mask) ^ (after & mask)) & needed == 0 by bits
}

proof fn product_can_be_deleted(width: Width, o: Operands, needed: u64) {
  claim can_delete(:multiply, width, o, needed)

  if keeps_left(:multiply, width, o.a, o.b, needed) {
    factor_acts_as_one(width, o.a, o.b, o.x, o.y, needed)
  }

  if keeps_left(:multiply, width, o.b, o.a, needed) {
    factor_acts_as_one(width, o.b, o.a, o.y, o.x, needed)
  }
}

proof fn factor_acts_as_one(width: Width, a: Known, b: Known, x: u64, y: u64, needed: u64) {
  require a.admits(x), b.admits(y), keeps_left(:multiply, width, a, b, needed)
  claim (Operator.multiply.apply(width, x, y) ^ x) & needed == 0

  spec count = (needed & width.mask).bit_width()
  low_bits_are_one(b, y, width, count)
  product_needs_only_low_bits(x & width.mask, y & width.mask, x & width.mask, 1, count)
  wanted_bits_are_low(width.mask, (x & width.mask) *% (y & width.mask), x & width.mask, needed)
  cleared_bits_were_zeros(width, a, x, needed)
}

proof fn low_bits_are_one(known: Known, word: u64, width: Width, count: BitCount) {
  require known.admits(word), known.ones & 1 == 1, low_bits(count) & (known.max() & width.mask) == 1
  claim word & width.mask & low_bits(count) == 1 & low_bits(count) by bits
}

proof fn product_narrows(width: Width, o: Operands, needed: u64, zeros: u64) {
  claim can_narrow(:multiply, width, o, needed, zeros)

  spec narrower = narrowest_width(:multiply, width, o.a, o.b, needed & ~zeros)
  factors_need_no_mask(width, o.x, o.y)
  masks_nest(width, narrower, o.x *% o.y)
  only_zeros_are_cleared(width, narrower, Operator.multiply.apply(width, o.x, o.y), needed, zeros)
}

proof fn factors_need_no_mask(width: Width, x: u64, y: u64) {
  claim Operator.multiply.apply(width, x, y) == (x *% y) & width.mask

  product_needs_only_low_bits(x & width.mask, y & width.mask, x, y, width.bits)
}
