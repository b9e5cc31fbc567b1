// Why what's known of a quotient or a remainder is true.

part of results

pub proof fn division_is_right(
  operator: Operator,
  width: Width,
  a: Known,
  b: Known,
  x: u64,
  y: u64,
) {
  require operator is :divide | :remainder, a.admits(x), b.admits(y)
  claim known_result(operator, width, a, b).admits(operator.apply(width, x, y))

  spec (left, right) = (a.truncate(width.bits), b.truncate(width.bits))
  spec (dividend, divisor) = (x & width.mask, y & width.mask)
  truncation_is_right(width, a, x)
  truncation_is_right(width, b, y)
  if operator is :divide {
    quotient_is_right(left, right, dividend, divisor)
    truncation_is_right(
      width,
      quotient(left, right),
      if divisor == 0 { 0 } else { dividend / divisor },
    )
  } else {
    remainder_is_right(left, right, dividend, divisor)
    truncation_is_right(
      width,
      remainder(left, right),
      if divisor == 0 { dividend } else { dividend % divisor },
    )
  }
}

proof fn word_is_in_range(known: Known, word: u64) {
  require known.admits(word)
  claim known.min() <= word <= known.max()
}

proof fn between_is_right(least: u64, most: u64, word: u64) {
  require least <= word <= most
  claim between(least, most).admits(word) by bits
}

proof fn quotient_is_right(a: Known, b: Known, x: u64, y: u64) {
  require a.admits(x), b.admits(y)
  claim quotient(a, b).admits(if y == 0 { 0 } else { x / y })

  word_is_in_range(a, x)
  word_is_in_range(b, y)
  if b.min() == 0 {
    between_is_right(0, a.max(), if y == 0 { 0 } else { x / y })
  } else {
    quotient_grows(a.min(), b.max(), x, y)
    quotient_grows(x, y, a.max(), b.min())
    between_is_right(a.min() / b.max(), a.max() / b.min(), x / y)
  }
}

proof fn quotient_grows(x: Int, y: Int, larger_x: Int, smaller_y: Int) {
  require 0 <= x <= larger_x, 0 < smaller_y <= y
  claim x / y <= larger_x / smaller_y

  mul_monotonic(smaller_y, y, x / y)
  quotient_bound(larger_x, smaller_y, x / y)
}

proof fn remainder_is_right(a: Known, b: Known, x: u64, y: u64) {
  require a.admits(x), b.admits(y)
  claim remainder(a, b).admits(if y == 0 { x } else { x % y })

  spec rest = if y == 0 { x } else { x % y }
  word_is_in_range(a, x)
  word_is_in_range(b, y)
  if b.max() == 0 or a.max() < b.min() {
    prove rest == x
  } else {
    spec most = if b.min() == 0 { a.max() } else { min(a.max(), b.max() - 1) }
    spec count = b.max().trailing_zeros()
    between_is_right(0, most, rest)
    low_zeros_are_zeros(b.zeros, y)
    if y != 0 { remainder_keeps_low_bits(x, y, count) }
    both_ends_are_right(a, x, rest, at_most(most).zeros, low_bits(count))
  }
}

proof fn low_zeros_are_zeros(zeros: u64, word: u64) {
  require word & zeros == 0
  claim word & low_bits((~zeros).trailing_zeros()) == 0 by bits
}

proof fn both_ends_are_right(a: Known, x: u64, rest: u64, high_zeros: u64, untouched: u64) {
  require a.admits(x), rest & high_zeros == 0, rest & untouched == x & untouched
  claim from_masks(high_zeros | (a.zeros & untouched), a.ones & untouched).admits(rest) by bits
}

proof fn remainder_keeps_low_bits(x: u64, y: u64, count: BitCount) {
  require y != 0, y & low_bits(count) == 0
  claim (x % y) & low_bits(count) == x & low_bits(count)

  low_bits_are_a_remainder(x, count)
  low_bits_are_a_remainder(y, count)
  low_bits_are_a_remainder(x % y, count)
  remainder_by_a_factor(x, y, 1 << count)
}

proof fn low_bits_are_a_remainder(word: u64, count: BitCount) {
  claim word & low_bits(count) == Int(word) % (1 << count) by { cases count }
}

proof fn remainder_by_a_factor(x: Int, y: Int, factor: Int) {
  require x >= 0, y > 0, factor > 0, y % factor == 0
  claim x % y % factor == x % factor

  prove x == x % y + x / y * (y / factor) * factor

  multiples_drop_out(x % y, x / y * (y / factor), factor)
}

proof fn multiples_drop_out(n: Int, times: Int, modulus: Int) {
  require n >= 0, modulus > 0, n + times * modulus >= 0
  claim (n + times * modulus) % modulus == n % modulus

  division_is_unique(n + times * modulus, modulus, n / modulus + times, n % modulus)
}
