// Why what's known of a sum is true.

part of results

// An inverted operand has the same repeats, apart from bit 0.
pub proof fn sum_is_right(a: Known, b: Known, x: u64, y: u64, carry: Bool, width: Width) {
  require a.admits(x), Known { ..b, repeats: b.repeats & ~1 }.admits(y)
  claim sum(a, b, carry, width.mask).admits((x +% y +% u64(carry)) & width.mask)

  spec total = x +% y +% u64(carry)
  spec least = a.min() +% b.min() +% u64(carry)
  spec settled = a.mask() & b.mask() & ~(least ^ (a.max() +% b.max() +% u64(carry)))
  spec repeats = a.repeats & b.repeats & ~1
  settled_bits_agree(a, b, x, y, carry)
  prove (total ^ (total <<% 1)) & (repeats & (repeats <<% 1)) == 0 by bits
  within_is_right(width.mask, ~least & settled, least & settled, repeats & (repeats <<% 1), total)
}

proof fn settled_bits_agree(a: Known, b: Known, x: u64, y: u64, carry: Bool) {
  require x & a.zeros == 0, x & a.ones == a.ones, y & b.zeros == 0, y & b.ones == b.ones

  spec least = a.min() +% b.min() +% u64(carry)
  spec most = a.max() +% b.max() +% u64(carry)
  claim ((x +% y +% u64(carry)) ^ least) & (a.mask() & b.mask() & ~(least ^ most)) == 0 by bits
}
