// Why what's known of a product is true: its low bits, its high zeros and its repeated sign.

part of results

pub proof fn product_is_right(width: Width, a: Known, b: Known, x: u64, y: u64) {
  require a.admits(x), b.admits(y)
  claim known_result(:multiply, width, a, b).admits(Operator.multiply.apply(width, x, y))

  spec (left, right) = (a.truncate(width.bits), b.truncate(width.bits))
  whole_product_is_right(width, left, right, x & width.mask, y & width.mask)
}

spec fn settled_count(a: Known, b: Known) -> BitCount {
  min(
    min(
      (~a.mask()).trailing_zeros() + b.max().trailing_zeros(),
      (~b.mask()).trailing_zeros() + a.max().trailing_zeros(),
    ),
    64,
  )
}

spec fn high_zeros(a: Known, b: Known) -> u64 {
  if a.max().checked_mul(b.max()) is some(most) { at_most(most).zeros } else { 0 }
}

spec fn sign_repeats(width: Width, left_size: BitCount, right_size: BitCount) -> u64 {
  width.mask & ~low_bits(min(left_size + right_size, 64))
}

proof fn whole_product_is_right(width: Width, a: Known, b: Known, x: u64, y: u64) {
  require a.admits(x), b.admits(y)
  claim product(a, b, width).admits(x *% y)

  low_product_is_right(a, b, x, y)
  high_product_is_right(a, b, x, y)
  signed_size_is_right(width, a, x)
  signed_sizes_add_up(width, x, y, a.signed_size(width), b.signed_size(width))
  three_parts_are_right(
    x *% y,
    a.ones *% b.ones,
    low_bits(settled_count(a, b)),
    high_zeros(a, b),
    sign_repeats(width, a.signed_size(width), b.signed_size(width)),
  )
}

proof fn three_parts_are_right(word: u64, low: u64, settled: u64, zeros: u64, repeats: u64) {
  require word & settled == low & settled, word & zeros == 0, (word ^ (word <<% 1)) & repeats == 0
  claim from_masks(zeros | (~low & settled), low & settled, repeats).admits(word) by bits
}

proof fn high_product_is_right(a: Known, b: Known, x: u64, y: u64) {
  require a.admits(x), b.admits(y)
  claim (x *% y) & high_zeros(a, b) == 0

  word_is_in_range(a, x)
  product_grows(x, y, a.max(), b.max())
  if a.max().checked_mul(b.max()) is some(most) { between_is_right(0, most, x *% y) }
}

// x * y is a.ones * b.ones, plus two terms that each end in enough zeros.
proof fn low_product_is_right(a: Known, b: Known, x: u64, y: u64) {
  require a.admits(x), b.admits(y)
  claim (x *% y) & low_bits(settled_count(a, b))
    == (a.ones *% b.ones) & low_bits(settled_count(a, b))

  spec count = settled_count(a, b)
  word_splits(a, x)
  word_splits(b, y)
  zeros_add_up(x & ~a.mask(), y, (~a.mask()).trailing_zeros(), b.max().trailing_zeros(), count)
  zeros_add_up(y & ~b.mask(), a.ones, (~b.mask()).trailing_zeros(), a.max().trailing_zeros(), count)
  terms_drop_out(x, y, a.ones, b.ones, x & ~a.mask(), y & ~b.mask(), 1 << count)
  low_product_is_a_remainder(x, y, count)
  low_product_is_a_remainder(a.ones, b.ones, count)
}

proof fn word_splits(known: Known, word: u64) {
  require known.admits(word)
  claim word == known.ones + (word & ~known.mask()) by bits
  claim word & ~known.mask() & low_bits((~known.mask()).trailing_zeros()) == 0 by bits
  claim word & low_bits(known.max().trailing_zeros()) == 0 by bits
  claim known.ones & low_bits(known.max().trailing_zeros()) == 0 by bits
}

proof fn zeros_add_up(x: u64, y: u64, left: BitCount, right: BitCount, count: BitCount) {
  require x & low_bits(left) == 0, y & low_bits(right) == 0, count <= left + right
  claim Int(x) * Int(y) % (1 << count) == 0

  low_bits_are_a_remainder(x, left)
  low_bits_are_a_remainder(y, right)
  shift_of_sum(count, left + right - count)
}

proof fn terms_drop_out(
  x: Int,
  y: Int,
  least_x: Int,
  least_y: Int,
  more_x: Int,
  more_y: Int,
  modulus: Int,
) {
  require least_x >= 0, least_y >= 0, more_x >= 0, more_y >= 0, modulus > 0
  require x == least_x + more_x, y == least_y + more_y
  require more_x * y % modulus == 0, more_y * least_x % modulus == 0
  claim x * y % modulus == least_x * least_y % modulus
}

proof fn low_product_is_a_remainder(x: u64, y: u64, count: BitCount) {
  claim (x *% y) & low_bits(count) == Int(x) * Int(y) % (1 << count)

  low_bits_are_a_remainder(x *% y, count)
  prove (1 << 64) % (1 << count) == 0
}

pub proof fn product_needs_only_low_bits(x: u64, y: u64, new_x: u64, new_y: u64, count: BitCount) {
  require x & low_bits(count) == new_x & low_bits(count),
    y & low_bits(count) == new_y & low_bits(count)
  claim (x *% y) & low_bits(count) == (new_x *% new_y) & low_bits(count)

  factors_reduce(x, y, count)
  factors_reduce(new_x, new_y, count)
}

proof fn factors_reduce(x: u64, y: u64, count: BitCount) {
  claim (x *% y) & low_bits(count)
    == Int(x & low_bits(count)) * Int(y & low_bits(count)) % (1 << count)

  low_product_is_a_remainder(x, y, count)
  low_bits_are_a_remainder(x, count)
  low_bits_are_a_remainder(y, count)
}

// Whether a word, read as a signed number of this width, fits in `size` bits.
spec fn fits_signed(width: Width, word: u64, size: BitCount) -> Bool {
  size > 0
    and (Int(word & width.mask) < 1 << (size - 1)
      or Int(word & width.mask) >= (1 << width.bits) - (1 << (size - 1)))
}

proof fn signed_size_is_right(width: Width, known: Known, word: u64) {
  require known.admits(word)
  claim fits_signed(width, word, known.signed_size(width))

  prove (word ^ (word <<% 1)) & (width.mask & ~low_bits(known.signed_size(width))) == 0 by bits
}

proof fn fitting_is_repeating(width: Width, word: u64, size: BitCount) {
  require 0 < size <= width.bits
  claim fits_signed(width, word, size)
    == ((word ^ (word <<% 1)) & (width.mask & ~low_bits(size)) == 0) by bits
}

proof fn signed_sizes_add_up(width: Width, x: u64, y: u64, left: BitCount, right: BitCount) {
  require fits_signed(width, x, left), fits_signed(width, y, right)
  claim ((x *% y) ^ ((x *% y) <<% 1)) & sign_repeats(width, left, right) == 0

  if left + right < width.bits {
    factors_reduce(x, y, width.bits)
    shift_of_sum(left - 1, right - 1)
    small_product(
      x & width.mask,
      y & width.mask,
      1 << (left - 1),
      1 << (right - 1),
      1 << width.bits,
    )
    fitting_is_repeating(width, x *% y, left + right)
  }
}

// Numbers that are close to a multiple of the modulus have a product that's close to one too.
proof fn small_product(x: Int, y: Int, left: Int, right: Int, modulus: Int) {
  require 0 <= x < modulus, 0 <= y < modulus
  require x < left or x >= modulus - left, y < right or y >= modulus - right
  claim x * y % modulus <= left * right or x * y % modulus >= modulus - left * right

  spec (i, j) = (if x < left { 0 } else { 1 }, if y < right { 0 } else { 1 })
  spec signed = (x - i * modulus) * (y - j * modulus)
  signed_product_is_bounded(x - i * modulus, y - j * modulus, left, right)
  near_a_multiple(x * y, signed, i * y + j * x - i * j * modulus, left * right, modulus)
}

proof fn signed_product_is_bounded(x: Int, y: Int, left: Int, right: Int) {
  require -left <= x <= left, -right <= y <= right
  claim -(left * right) <= x * y <= left * right
}

proof fn near_a_multiple(n: Int, offset: Int, times: Int, limit: Int, modulus: Int) {
  require n >= 0, modulus > 0, n == offset + times * modulus, -limit <= offset <= limit
  claim n % modulus <= limit or n % modulus >= modulus - limit
}
