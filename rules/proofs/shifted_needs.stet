// Why a shift needs no more of its operand than `shifted_needs` says.

part of needs

// The bits that the first few stages of a barrel shifter could move to a wanted one.
spec fn before_stages(
  operator: Operator,
  width: Width,
  wanted: u64,
  doubtful: Position,
  stages: Stages,
) -> u64 {
  claim if doubtful == 0 { result == wanted }

  if stages == 0 { return wanted }
  (sources, by) = (before_stages(operator, width, wanted, doubtful, stages - 1), 1 << (stages - 1))
  if doubtful & by != 0 { sources | unshift(operator, width, sources, by) } else { sources }
}

pub proof fn shifted_needs_suffice(
  operator: Operator,
  width: Width,
  amount: Known,
  wanted: u64,
  x: u64,
  new_x: u64,
  y: u64,
) {
  require operator is :shift_left | :shift_right | :shift_right_signed, amount.admits(y)
  claim if (x ^ new_x) & shifted_needs(operator, width, amount, wanted) == 0 {
    (operator.apply(width, x, y) ^ operator.apply(width, new_x, y)) & wanted == 0
  }

  has_each_amount(operator, width, amount, wanted, y)
  unshift_suffices(operator, width, wanted, x, new_x, y)
}

proof fn has_each_amount(operator: Operator, width: Width, amount: Known, wanted: u64, y: u64) {
  require amount.admits(y)
  claim unshift(operator, width, wanted, shift_amount(width, y))
      & ~shifted_needs(operator, width, amount, wanted)
    == 0

  stages_cover_the_amount(width, amount, y)
  stages_have_the_amount(
    operator,
    width,
    wanted,
    shift_amount(width, y),
    shift_amount(width, ~amount.mask()),
    6,
  )
}

proof fn stages_have_the_amount(
  operator: Operator,
  width: Width,
  wanted: u64,
  amount: Position,
  doubtful: Position,
  stages: Stages,
) {
  spec first = unshift(operator, width, wanted, applied(amount, doubtful, 0))
  claim unshift(operator, width, wanted, applied(amount, doubtful, stages))
      & ~before_stages(operator, width, first, doubtful, stages)
    == 0

  if stages > 0 {
    spec stage = stages - 1
    spec by = applied(amount, doubtful, stage)
    stages_have_the_amount(operator, width, wanted, amount, doubtful, stage)
    one_more_stage(amount, doubtful, stage)
    if applied(amount, doubtful, stages) != by {
      unshifts_add_up(operator, width, wanted, by, stage)
      spec (exact, sources) = (
        unshift(operator, width, wanted, by),
        before_stages(operator, width, first, doubtful, stage),
      )
      unshift_is_monotone(operator, width, exact, sources, 1 << stage)
      subsets_chain(
        unshift(operator, width, wanted, by + (1 << stage)),
        unshift(operator, width, exact, 1 << stage),
        unshift(operator, width, sources, 1 << stage),
        sources,
      )
    }
  }
}

proof fn unshifts_add_up(
  operator: Operator,
  width: Width,
  wanted: u64,
  by: Position,
  stage: Stages,
) {
  require stage < 6, by + (1 << stage) < 64
  claim unshift(operator, width, wanted, by + (1 << stage))
      & ~unshift(operator, width, unshift(operator, width, wanted, by), 1 << stage)
    == 0 by bits
}

proof fn unshift_is_monotone(
  operator: Operator,
  width: Width,
  fewer: u64,
  more: u64,
  by: Position,
) {
  require fewer & ~more == 0
  claim unshift(operator, width, fewer, by) & ~unshift(operator, width, more, by) == 0 by bits
}

proof fn unshift_suffices(
  operator: Operator,
  width: Width,
  wanted: u64,
  x: u64,
  new_x: u64,
  y: u64,
) {
  require operator is :shift_left | :shift_right | :shift_right_signed
  claim if (x ^ new_x) & unshift(operator, width, wanted, shift_amount(width, y)) == 0 {
    (operator.apply(width, x, y) ^ operator.apply(width, new_x, y)) & wanted == 0
  }

  match operator {
    :shift_left => prove Operator.shift_left.apply(width, x, y) ^ Operator.shift_left.apply(width, new_x, y) == Operator.shift_left.apply(width, x ^ new_x, y) by bits
    :shift_right => prove Operator.shift_right.apply(width, x, y) ^ Operator.shift_right.apply(width, new_x, y) == Operator.shift_right.apply(width, x ^ new_x, y) by bits
    else => prove Operator.shift_right_signed.apply(width, x, y) ^ Operator.shift_right_signed.apply(width, new_x, y) == Operator.shift_right_signed.apply(width, x ^ new_x, y) by bits
  }

  changes_miss(width, wanted, x ^ new_x, shift_amount(width, y))
}

proof fn changes_miss(width: Width, wanted: u64, changed: u64, by: Position) {
  require by < width.bits
  claim if changed & unshift(:shift_left, width, wanted, by) == 0 {
    ((changed & width.mask) <<% by) & width.mask & wanted == 0
  } by bits

  claim if changed & unshift(:shift_right, width, wanted, by) == 0 {
    ((changed & width.mask) >> by) & width.mask & wanted == 0
  } by bits

  claim if changed & unshift(:shift_right_signed, width, wanted, by) == 0 {
    shift_signed(sign_extend(changed & width.mask, width.bits), by) & width.mask & wanted == 0
  } by {
    sign_fills_the_top(width, changed, by)
    prove changed & unshift(:shift_right, width, wanted, by) == 0
    right_changes_miss(width, wanted, changed, by)
    copies_miss(width, wanted, changed, unshift(:shift_right, width, wanted, by), by)
    neither_meets((changed & width.mask) >> by, sign_copies(width, changed, by), wanted)
  }
}

proof fn right_changes_miss(width: Width, wanted: u64, changed: u64, by: Position) {
  claim if changed & unshift(:shift_right, width, wanted, by) == 0 {
    ((changed & width.mask) >> by) & wanted == 0
  } by bits
}

pub spec fn sign_copies(width: Width, word: u64, by: Position) -> u64 {
  if word & width.sign_bit() == 0 { 0 } else { width.mask & ~(width.mask >> by) }
}

pub proof fn sign_fills_the_top(width: Width, word: u64, by: Position) {
  claim shift_signed(sign_extend(word & width.mask, width.bits), by) & width.mask
    == ((word & width.mask) >> by) | sign_copies(width, word, by) by bits
}

proof fn neither_meets(first: u64, second: u64, wanted: u64) {
  require first & wanted == 0, second & wanted == 0
  claim (first | second) & wanted == 0
}

proof fn subsets_chain(least: u64, middle: u64, most: u64, others: u64) {
  require least & ~middle == 0, middle & ~most == 0
  claim least & ~(others | most) == 0
}

proof fn copies_miss(width: Width, wanted: u64, changed: u64, others: u64, by: Position) {
  require wanted & ~(width.mask >> by) == 0 or changed & (others | width.sign_bit()) == 0
  claim sign_copies(width, changed, by) & wanted == 0 by bits
}
