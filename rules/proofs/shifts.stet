// Why what's known of a shift is true, whether or not its amount is known.

part of results

// What's known after the first few stages of the barrel shifter.
spec fn after_stages(
  direction: Direction,
  first: Known,
  doubtful: Position,
  stages: Stages,
) -> Known {
  claim if doubtful == 0 { result == first }

  if stages == 0 { return first }
  (known, by) = (after_stages(direction, first, doubtful, stages - 1), 1 << (stages - 1))
  if doubtful & by != 0 { known.merge(shift_by(direction, known, by)) } else { known }
}

fn moved(direction: Direction, word: u64, by: Position) -> u64 {
  match direction {
    :left => word <<% by
    :right => word >> by
    :right_signed => shift_signed(word, by)
  }
}

proof fn moves_add_up(direction: Direction, word: u64, by: Position, stage: Stages) {
  require stage < 6, by + (1 << stage) < 64
  claim moved(direction, moved(direction, word, by), 1 << stage)
    == moved(direction, word, by + (1 << stage)) by bits
}

proof fn stages_are_right(
  direction: Direction,
  first: Known,
  word: u64,
  amount: Position,
  doubtful: Position,
  stages: Stages,
) {
  require first.admits(moved(direction, word, applied(amount, doubtful, 0)))
  claim after_stages(direction, first, doubtful, stages)
    .admits(moved(direction, word, applied(amount, doubtful, stages)))

  if stages > 0 {
    spec stage = stages - 1
    spec by = applied(amount, doubtful, stage)
    stages_are_right(direction, first, word, amount, doubtful, stage)
    one_more_stage(amount, doubtful, stage)
    if applied(amount, doubtful, stages) != by { moves_add_up(direction, word, by, stage) }
  }
}

proof fn barrel_is_right(direction: Direction, width: Width, a: Known, b: Known, x: u64, y: u64) {
  require a.admits(x), b.admits(y)
  claim shift(direction, a, b, width).admits(moved(direction, x, shift_amount(width, y)))

  spec (amount, least) = (shift_amount(width, y), shift_amount(width, b.min()))
  spec doubtful = shift_amount(width, ~b.mask())
  stages_cover_the_amount(width, b, y)
  stages_are_right(direction, shift_by(direction, a, least), x, amount, doubtful, 6)
}

proof fn fixed_left_is_right(width: Width, a: Known, x: u64, by: Position) {
  require a.admits(x)
  claim within(width.mask, ~(a.max() <<% by), a.ones <<% by, a.repeats <<% by)
    .admits(((x & width.mask) <<% by) & width.mask) by bits
}

proof fn fixed_right_is_right(width: Width, a: Known, x: u64, by: Position) {
  require a.admits(x)
  claim within(width.mask >> by, a.zeros >> by, a.ones >> by, (a.repeats >> by) & ~1)
    .admits(((x & width.mask) >> by) & width.mask) by bits
}

proof fn fixed_signed_is_right(width: Width, a: Known, x: u64, by: Position) {
  require a.admits(x), by < width.bits
  claim a.extended(by, width.bits - by, width.mask)
    .admits(shift_signed(sign_extend(x & width.mask, width.bits), by) & width.mask) by bits
}

pub proof fn shift_is_right(operator: Operator, width: Width, a: Known, b: Known, x: u64, y: u64) {
  require operator is :shift_left | :shift_right | :shift_right_signed, a.admits(x), b.admits(y)
  claim known_result(operator, width, a, b).admits(operator.apply(width, x, y))

  spec by = shift_amount(width, y)
  if is_fixed(b, width) {
    prove shift_amount(width, b.ones) == by and by < width.bits by bits
    match operator {
      :shift_left => prove known_result(:shift_left, width, a, b)
          .admits(Operator.shift_left.apply(width, x, y)) by {
        fixed_left_is_right(width, a, x, by)
      }
      :shift_right => prove known_result(:shift_right, width, a, b)
          .admits(Operator.shift_right.apply(width, x, y)) by {
        fixed_right_is_right(width, a, x, by)
      }
      else => prove known_result(:shift_right_signed, width, a, b)
          .admits(Operator.shift_right_signed.apply(width, x, y)) by {
        fixed_signed_is_right(width, a, x, by)
      }
    }
  } else {
    any_shift_is_right(operator, width, a, b, x, y)
  }
}

proof fn any_shift_is_right(operator: Operator, width: Width, a: Known, b: Known, x: u64, y: u64) {
  require operator is :shift_left | :shift_right | :shift_right_signed, a.admits(x), b.admits(y)
  claim uncommon_result(operator, width, a, b).admits(operator.apply(width, x, y))

  spec is_signed = operator is :shift_right_signed
  spec direction: Direction = if is_signed {
    :right_signed
  } else if operator is :shift_left {
    :left
  } else {
    :right
  }

  spec known = if is_signed {
    a.truncate(width.bits).sign_extend(width.bits)
  } else {
    a.truncate(width.bits)
  }

  spec word = if is_signed { sign_extend(x & width.mask, width.bits) } else { x & width.mask }
  spec answer = moved(direction, word, shift_amount(width, y & width.mask))
  prove operator.apply(width, x, y) == answer & width.mask by {
    prove shift_amount(width, y & width.mask) == shift_amount(width, y) by bits
  }

  barrel_is_right(direction, width, known, b.truncate(width.bits), word, y & width.mask)
}
