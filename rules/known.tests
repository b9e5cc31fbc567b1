test "a merge keeps what both sides agree on" {
  either = exactly(0b1100).merge(exactly(0b1010))
  expect either.min() == 0b1000 and either.max() == 0b1110 and either.constant() is none
  expect either.merge(unreached) == either and either.merge(unknown) == unknown
  expect exactly(5).constant() == 5
}

test "a sign extension is remembered even if the sign isn't known" {
  extended = unknown.extract(Field.signed(4, 12, :w32))
  expect extended.mask() == 0xffff_ffff_0000_0000
  expect extended.signed_size(:w32) == 12 and extended.signed_size(:w64) == 33
  expect extended.admits(0xffff_f800) and extended.admits(0x7ff) and not extended.admits(0x800)
}

test "small numbers of either sign merge into a small signed number" {
  expect exactly(3).merge(exactly(u64.wrap(-4))).signed_size(:w64) == 3
}

test "admits agrees with a reading of each bit" (word: u64) {
  for at in 0..64 {
    bit = u64(1) << at
    is_set = word & bit != 0
    is_set_below = word & (bit >> 1) != 0
    expect Known { ..unknown, zeros: bit }.admits(word) == not is_set
    expect Known { ..unknown, ones: bit }.admits(word) == is_set
    expect Known { ..unknown, repeats: bit }.admits(word) == (is_set == is_set_below)
  }
}
