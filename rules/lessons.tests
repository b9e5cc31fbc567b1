import ./known { from_masks }

const byte = from_masks(~0xff, 0)
const flag = from_masks(~0x80, 0)

test "a condition is 0 on one side, and has its only possible 1 on the other" {
  expect byte.refine(condition_lesson(false, byte)) == exactly(0)
  expect flag.refine(condition_lesson(true, flag)) == exactly(0x80)
  expect condition_lesson(true, byte) == unknown
}

test "a side that goes against what's known can't be taken" {
  expect condition_lesson(true, exactly(0)) == unreached
  expect exactly(2).refine(condition_lesson(false, exactly(2))) == unreached
  expect relation_lesson(:below, :w8, unknown, exactly(0x100)) == unreached
  expect relation_lesson(:different, :w8, exactly(0x105), exactly(5)) == unreached
}

test "equal values share their known bits, as far as they're compared" {
  lesson = relation_lesson(:same, :w8, unknown, exactly(0x1234))
  expect lesson.zeros == 0xcb and lesson.ones == 0x34
}

test "unequal values differ in the only bit where they can" {
  expect relation_lesson(:different, :w64, flag, exactly(0)).ones == 0x80
  expect relation_lesson(:different, :w64, flag, exactly(0x80)).zeros == 0x80
  expect relation_lesson(:different, :w64, flag, exactly(1)) == unknown
}

test "a limit clears the bits that no value within it has" {
  expect relation_lesson(:below, :w64, unknown, exactly(256)).max() == 0xff
  expect relation_lesson(:at_most, :w64, unknown, exactly(256)).max() == 0x1ff
  expect relation_lesson(:below, :w32, unknown, byte).zeros == 0xffff_ff00
}

test "a signed comparison gives the sign only if it's with zero" {
  expect relation_lesson(:signed_below, :w8, unknown, exactly(0)).ones == 0x80
  expect relation_lesson(:signed_at_least, :w16, unknown, exactly(0)).zeros == 0x8000
  expect relation_lesson(:signed_below, :w8, unknown, exactly(1)) == unknown
}

test "a lesson goes back to just the bits that the result came from" {
  zero = exactly(0)
  expect before_mask(:w8, zero, exactly(0x1f0)).zeros == 0xf0
  expect before_shift(:w16, zero, exactly(20)).zeros == 0xfff0
  expect before_shift(:w16, zero, byte) == unknown
  expect before_extraction(Field.unsigned(4, 8), exactly(1)) == from_masks(0xfe0, 0x10)
}
