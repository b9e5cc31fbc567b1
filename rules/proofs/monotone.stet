// Why knowing less of the operands never means knowing more of the result. In each lemma, a and b
// are the facts that say less, and c and d are the ones that they cover.

part of results

pub spec fn is_looser(a: Known, c: Known) -> Bool { a.covers(c) and not c.is_unreached() }

pub proof fn results_are_monotone(
  operator: Operator,
  width: Width,
  a: Known,
  b: Known,
  c: Known,
  d: Known,
) {
  require is_looser(a, c), is_looser(b, d)
  claim known_result(operator, width, a, b).covers(known_result(operator, width, c, d))

  match operator {
    :add => sum_is_monotone(a, b, c, d, false, width.mask)
    :subtract => sum_is_monotone(a, inverted(b), c, inverted(d), true, width.mask)
    :bit_and | :bit_or => masks_are_monotone(width, a, b, c, d)
    :bit_xor => xor_is_monotone(a, b, c, d, width.mask)
    :shift_left | :shift_right | :shift_right_signed =>
      shifts_are_monotone(operator, width, a, b, c, d)
    :less => less_is_monotone(a, b, c, d, width.mask)
    else => uncommon_results_are_monotone(operator, width, a, b, c, d)
  }
}

spec fn inverted(known: Known) -> Known { Known { ..known, zeros: known.ones, ones: known.zeros } }

proof fn uncommon_results_are_monotone(
  operator: Operator,
  width: Width,
  left: Known,
  right: Known,
  tight_left: Known,
  tight_right: Known,
) {
  require is_looser(left, tight_left), is_looser(right, tight_right)
  require operator is :multiply | :divide | :remainder | :equal | :less_signed
  claim uncommon_result(operator, width, left, right)
    .covers(uncommon_result(operator, width, tight_left, tight_right))

  spec (a, b) = (left.truncate(width.bits), right.truncate(width.bits))
  spec (c, d) = (tight_left.truncate(width.bits), tight_right.truncate(width.bits))
  truncation_is_monotone(width, left, tight_left)
  truncation_is_monotone(width, right, tight_right)
  match operator {
    :multiply => {
      product_is_monotone(width, a, b, c, d)
      truncation_is_monotone(width, product(a, b, width), product(c, d, width))
    }
    :divide => {
      quotient_is_monotone(a, b, c, d)
      truncation_is_monotone(width, quotient(a, b), quotient(c, d))
    }
    :remainder => {
      remainder_is_monotone(a, b, c, d)
      truncation_is_monotone(width, remainder(a, b), remainder(c, d))
    }
    :equal => {
      equal_is_monotone(a, b, c, d)
      truncation_is_monotone(width, equal(a, b), equal(c, d))
    }
    else => {
      spec (sign, kept) = (exactly(width.sign_bit()), width.mask)
      spec (p, q) = (xor(a, sign, kept), xor(b, sign, kept))
      spec (r, s) = (xor(c, sign, kept), xor(d, sign, kept))
      xor_is_monotone(a, sign, c, sign, kept)
      xor_is_monotone(b, sign, d, sign, kept)
      less_is_monotone(p, q, r, s, kept)
      truncation_is_monotone(width, less(p, q, kept), less(r, s, kept))
    }
  }
}

proof fn a_constant_is_looser_than_itself(word: u64) {
  claim is_looser(exactly(word), exactly(word)) by bits
}

proof fn truncation_is_monotone(width: Width, a: Known, c: Known) {
  spec cut = c.truncate(width.bits)

  require a.covers(c)

  claim a.truncate(width.bits).covers(cut) by bits
  claim if not c.is_unreached() { not cut.is_unreached() } by bits
  claim from_masks(cut.zeros, cut.ones).covers(cut) by bits
}

proof fn within_is_monotone(kept: u64, a: Known, c: Known) {
  require a.covers(c)
  claim within(kept, a.zeros, a.ones, a.repeats)
    .covers(within(kept, c.zeros, c.ones, c.repeats)) by bits
}

proof fn sum_is_monotone(a: Known, b: Known, c: Known, d: Known, carry: Bool, kept: u64) {
  require is_looser(a, c), is_looser(b, d)
  claim sum(a, b, carry, kept).covers(sum(c, d, carry, kept))

  spec (loose, tight) = (bare_sum(a, b, carry), bare_sum(c, d, carry))
  settled_bits_agree(a, b, c.min(), d.min(), carry)
  settled_bits_agree(a, b, c.max(), d.max(), carry)
  masks_grow(a, b, c, d)
  settled_bits_grow(
    a.min() +% b.min() +% u64(carry),
    a.max() +% b.max() +% u64(carry),
    a.mask() & b.mask(),
    c.min() +% d.min() +% u64(carry),
    c.max() +% d.max() +% u64(carry),
    c.mask() & d.mask(),
  )
  within_is_monotone(kept, loose, tight)
}

spec fn bare_sum(a: Known, b: Known, carry: Bool) -> Known {
  least = a.min() +% b.min() +% u64(carry)
  settled = a.mask() & b.mask() & ~(least ^ (a.max() +% b.max() +% u64(carry)))
  Known { zeros: ~least & settled, ones: least & settled, repeats: sum_repeats(a, b) }
}

spec fn sum_repeats(a: Known, b: Known) -> u64 {
  repeats = a.repeats & b.repeats & ~1
  repeats & (repeats <<% 1)
}

proof fn masks_grow(a: Known, b: Known, c: Known, d: Known) {
  require a.covers(c), b.covers(d)
  claim a.mask() & b.mask() & ~(c.mask() & d.mask()) == 0 by bits
  claim sum_repeats(a, b) & ~sum_repeats(c, d) == 0 by bits
}

proof fn settled_bits_grow(least: u64, most: u64, known: u64, low: u64, high: u64, more: u64) {
  spec (settled, tight) = (known & ~(least ^ most), more & ~(low ^ high))

  require known & ~more == 0, (low ^ least) & settled == 0, (high ^ least) & settled == 0

  claim ~least & settled & ~(~low & tight) == 0 and least & settled & ~(low & tight) == 0 by bits
}

proof fn ends_fit(a: Known, c: Known) {
  require is_looser(a, c)
  claim c.min() & a.zeros == 0 and c.min() & a.ones == a.ones by bits
  claim c.max() & a.zeros == 0 and c.max() & a.ones == a.ones by bits
  claim ~c.mask() & ~(~a.mask()) == 0 by bits
}

proof fn fewer_bits_start_higher(fewer: u64, more: u64) {
  require fewer & ~more == 0
  claim more.trailing_zeros() <= fewer.trailing_zeros() by bits
}

proof fn masks_are_monotone(width: Width, a: Known, b: Known, c: Known, d: Known) {
  require is_looser(a, c), is_looser(b, d)
  claim known_result(:bit_and, width, a, b).covers(known_result(:bit_and, width, c, d)) by bits
  claim known_result(:bit_or, width, a, b).covers(known_result(:bit_or, width, c, d)) by bits
}

proof fn xor_is_monotone(a: Known, b: Known, c: Known, d: Known, kept: u64) {
  require is_looser(a, c), is_looser(b, d)
  claim is_looser(xor(a, b, kept), xor(c, d, kept)) by bits
}

proof fn less_is_monotone(a: Known, b: Known, c: Known, d: Known, kept: u64) {
  require is_looser(a, c), is_looser(b, d)
  claim less(a, b, kept).covers(less(c, d, kept)) by bits
}

proof fn equal_is_monotone(a: Known, b: Known, c: Known, d: Known) {
  require is_looser(a, c), is_looser(b, d)
  claim equal(a, b).covers(equal(c, d))

  a_verdict_stands(a, b, c, d)
}

proof fn a_verdict_stands(a: Known, b: Known, c: Known, d: Known) {
  spec differences = (a.ones & b.zeros) | (a.zeros & b.ones)
  spec tight = (c.ones & d.zeros) | (c.zeros & d.ones)

  require is_looser(a, c), is_looser(b, d)

  claim if differences != 0 { tight != 0 } by bits
  claim if differences == 0 and ~(a.mask() & b.mask()) == 0 {
    tight == 0 and ~(c.mask() & d.mask()) == 0
  } by bits
}

proof fn range_is_wider(a: Known, c: Known) {
  require is_looser(a, c)
  claim a.min() <= c.min() <= c.max() <= a.max() by bits
  claim a.max().trailing_zeros() <= c.max().trailing_zeros() by bits
  claim (~a.mask()).trailing_zeros() <= (~c.mask()).trailing_zeros()
  claim Known { ..a, repeats: 0 }.admits(c.ones)

  ends_fit(a, c)
  fewer_bits_start_higher(~c.mask(), ~a.mask())
}

proof fn between_is_monotone(least: u64, low: u64, high: u64, most: u64) {
  require least <= low <= high <= most
  claim between(least, most).covers(between(low, high))

  spec (settled, tight) =
    (~low_bits((least ^ most).bit_width()), ~low_bits((low ^ high).bit_width()))
  a_range_shares_its_top(least, low, most)
  a_range_shares_its_top(least, high, most)
  a_shared_top_is_settled(least, low, high, (least ^ most).bit_width())
  more_settled_bits_say_more(least, settled, low, tight)
}

proof fn a_range_shares_its_top(least: u64, word: u64, most: u64) {
  require least <= word <= most
  claim (word ^ least) & ~low_bits((least ^ most).bit_width()) == 0 by bits
}

proof fn a_shared_top_is_settled(least: u64, low: u64, high: u64, count: BitCount) {
  require (low ^ least) & ~low_bits(count) == 0, (high ^ least) & ~low_bits(count) == 0
  claim ~low_bits(count) & low_bits((low ^ high).bit_width()) == 0 by bits
}

proof fn more_settled_bits_say_more(word: u64, settled: u64, other: u64, more: u64) {
  require (other ^ word) & settled == 0, settled & ~more == 0
  claim from_masks(~word & settled, word & settled)
    .covers(from_masks(~other & more, other & more)) by bits
}

proof fn product_is_monotone(width: Width, a: Known, b: Known, c: Known, d: Known) {
  require is_looser(a, c), is_looser(b, d)
  claim product(a, b, width).covers(product(c, d, width))

  range_is_wider(a, c)
  range_is_wider(b, d)
  low_product_is_right(Known { ..a, repeats: 0 }, Known { ..b, repeats: 0 }, c.ones, d.ones)
  low_bits_grow(settled_count(a, b), settled_count(c, d))
  high_zeros_are_monotone(a, b, c, d)
  signed_size_is_monotone(width, a, c)
  sign_repeats_are_monotone(
    width,
    a.signed_size(width),
    b.signed_size(width),
    c.signed_size(width),
    d.signed_size(width),
  )
  parts_are_monotone(product_parts(width, a, b), product_parts(width, c, d))
}

data ProductParts { low: u64, settled: u64, zeros: u64, repeats: u64 }

spec fn product_parts(width: Width, a: Known, b: Known) -> ProductParts {
  ProductParts {
    low: a.ones *% b.ones,
    settled: low_bits(settled_count(a, b)),
    zeros: high_zeros(a, b),
    repeats: sign_repeats(width, a.signed_size(width), b.signed_size(width)),
  }
}

spec fn ProductParts.joined(self) -> Known {
  from_masks(@zeros | (~@low & @settled), @low & @settled, @repeats)
}

proof fn parts_are_monotone(a: ProductParts, c: ProductParts) {
  require c.low & a.settled == a.low & a.settled, a.settled & ~c.settled == 0
  require a.zeros & ~c.zeros == 0, a.repeats & ~c.repeats == 0
  claim a.joined().covers(c.joined()) by bits
}

proof fn low_bits_grow(fewer: BitCount, more: BitCount) {
  require fewer <= more
  claim low_bits(fewer) & ~low_bits(more) == 0 by bits
}

proof fn high_zeros_are_monotone(a: Known, b: Known, c: Known, d: Known) {
  require c.max() <= a.max(), d.max() <= b.max()
  claim high_zeros(a, b) & ~high_zeros(c, d) == 0

  product_grows(c.max(), d.max(), a.max(), b.max())
  if a.max().checked_mul(b.max()) is some(most) and c.max().checked_mul(d.max()) is some(high) {
    between_is_monotone(0, 0, high, most)
  }
}

proof fn signed_size_is_monotone(width: Width, a: Known, c: Known) {
  require a.covers(c)
  claim c.signed_size(width) <= a.signed_size(width) by bits
}

proof fn sign_repeats_are_monotone(
  width: Width,
  a: BitCount,
  b: BitCount,
  c: BitCount,
  d: BitCount,
) {
  require c <= a, d <= b
  claim sign_repeats(width, a, b) & ~sign_repeats(width, c, d) == 0 by bits
}

proof fn quotient_is_monotone(a: Known, b: Known, c: Known, d: Known) {
  require is_looser(a, c), is_looser(b, d)
  claim quotient(a, b).covers(quotient(c, d))

  range_is_wider(a, c)
  range_is_wider(b, d)
  prove exactly(0) == between(0, 0)
  if d.max() == 0 {
    between_is_monotone(0, 0, 0, if b.max() == 0 { 0 } else { a.max() })
  } else if d.min() == 0 {
    between_is_monotone(0, 0, c.max(), a.max())
  } else {
    spec (low, high) = (c.min() / d.max(), c.max() / d.min())
    if b.min() == 0 {
      between_is_monotone(0, low, high, a.max())
    } else {
      between_is_monotone(a.min() / b.max(), low, high, a.max() / b.min())
    }
  }
}

proof fn remainder_is_monotone(a: Known, b: Known, c: Known, d: Known) {
  require is_looser(a, c), is_looser(b, d), from_masks(c.zeros, c.ones).covers(c)
  claim remainder(a, b).covers(remainder(c, d))

  range_is_wider(a, c)
  range_is_wider(b, d)
  if b.max() == 0 or a.max() < b.min() { return }
  if a.constant() is not none and b.constant() is not none {
    a_constant_is_looser_than_itself(a.ones % b.ones)
    return
  }

  spec (most, untouched) = (largest_remainder(a, b), low_bits(b.max().trailing_zeros()))
  if d.max() == 0 or c.max() < d.min() {
    ends_cover_the_dividend(a, c, most, untouched)
  } else if c.constant() is not none and d.constant() is not none {
    remainder_is_right(Known { ..a, repeats: 0 }, Known { ..b, repeats: 0 }, c.ones, d.ones)
    a_true_fact_covers_the_word(remainder(a, b), c.ones % d.ones)
  } else {
    between_is_monotone(0, 0, largest_remainder(c, d), most)
    ends_are_monotone(
      a,
      c,
      at_most(most),
      at_most(largest_remainder(c, d)),
      untouched,
      low_bits(d.max().trailing_zeros()),
    )
  }
}

spec fn largest_remainder(a: Known, b: Known) -> u64 {
  if b.min() == 0 or b.max() == 0 { a.max() } else { min(a.max(), b.max() - 1) }
}

spec fn both_ends(dividend: Known, high: Known, untouched: u64) -> Known {
  from_masks(high.zeros | (dividend.zeros & untouched), dividend.ones & untouched)
}

proof fn ends_cover_the_dividend(a: Known, c: Known, most: u64, untouched: u64) {
  require a.covers(c), from_masks(c.zeros, c.ones).covers(c), c.max() <= most
  claim both_ends(a, at_most(most), untouched).covers(c) by bits
}

proof fn a_true_fact_covers_the_word(known: Known, word: u64) {
  require known.admits(word)
  claim known.covers(exactly(word)) by bits
}

proof fn ends_are_monotone(
  a: Known,
  c: Known,
  high: Known,
  tight_high: Known,
  fewer: u64,
  more: u64,
) {
  require a.covers(c), high.covers(tight_high), fewer & ~more == 0
  claim both_ends(a, high, fewer).covers(both_ends(c, tight_high, more)) by bits
}
