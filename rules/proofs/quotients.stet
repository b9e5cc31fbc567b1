// Why what's known of a quotient or a remainder is true.

part of results

pub proof fn division_is_right(
  operator: Operator,
  width: Width,
  a: Known,
  b: Known,
  x: u64,
  y: u64,
) {
  require operator is :divide | :remainder, a.admits(x), b.admits(y)
  claim known_result(operator, width, a, b).admits(operator.apply(width, x, y))

  spec (left, right) = (a.truncate(width.bits), b.truncate(width.bits))
  spec (dividend, divisor) = (x & width.mask, y & width.mask)
  if operator is :divide {
    quotient_is_right(left, right, dividend, divisor)
  } else {
    remainder_is_right(left, right, dividend, divisor)
  }
}

proof fn word_is_in_range(known: Known, word: u64) {
  require known.admits(word)
  claim known.min() <= word <= known.max()
}

proof fn between_is_right(least: u64, most: u64, word: u64) {
  require least <= word <= most
  claim between(least, most).admits(word) by bits
}

proof fn quotient_is_right(a: Known, b: Known, x: u64, y: u64) {
  require a.admits(x), b.admits(y)
  claim quotient(a, b).admits(if y == 0 { 0 } else { x / y })

  word_is_in_range(a, x)
  word_is_in_range(b, y)
  if b.min() == 0 {
    between_is_right(0, a.max(), if y == 0 { 0 } else { x / y })
  } else {
    between_is_right(a.min() / b.max(), a.max() / b.min(), x / y)
  }
}

proof fn remainder_is_right(a: Known, b: Known, x: u64, y: u64) {
  require a.admits(x), b.admits(y)
  claim remainder(a, b).admits(if y == 0 { x } else { x % y })

  spec rest = if y == 0 { x } else { x % y }
  word_is_in_range(a, x)
  word_is_in_range(b, y)
  if b.max() != 0 and a.max() >= b.min() {
    spec most = if b.min() == 0 { a.max() } else { min(a.max(), b.max() - 1) }
    spec count = b.max().trailing_zeros()
    between_is_right(0, most, rest)
    low_zeros_are_zeros(b.zeros, y)
    if y != 0 { remainder_keeps_low_bits(x, y, count) }
    both_ends_are_right(a, x, rest, at_most(most).zeros, low_bits(count))
  }
}

proof fn low_zeros_are_zeros(zeros: u64, word: u64) {
  require word & zeros == 0
  claim word & low_bits((~zeros).trailing_zeros()) == 0 by bits
}

proof fn both_ends_are_right(a: Known, x: u64, rest: u64, high_zeros: u64, untouched: u64) {
  require a.admits(x), rest & high_zeros == 0, rest & untouched == x & untouched
  claim from_masks(high_zeros | (a.zeros & untouched), a.ones & untouched).admits(rest) by bits
}

proof fn remainder_keeps_low_bits(x: u64, y: u64, count: BitCount) {
  require y != 0, y & low_bits(count) == 0
  claim (x % y) & low_bits(count) == x & low_bits(count)

  low_bits_are_a_remainder(x, count)
  remainder_by_a_factor(x, y, 1 << count)
}

proof fn low_bits_are_a_remainder(word: u64, count: BitCount) {
  claim word & low_bits(count) == Int(word) % (1 << count)
}

proof fn remainder_by_a_factor(x: Int, y: Int, factor: Int) {
  require x >= 0, y > 0, factor > 0, y % factor == 0
  claim x % y % factor == x % factor
}
