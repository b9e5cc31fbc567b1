// Why the rules for shifts and extractions are monotone too.

part of results

pub proof fn extraction_is_monotone(field: Field, a: Known, c: Known) {
  require a.covers(c)
  claim a.extract(field).covers(c.extract(field))

  spec (up, down) = (64 - Int(field.offset) - field.length, 64 - Int(field.length))
  moves_keep_subsets(a.zeros, c.zeros, up, down)
  moves_keep_subsets(a.ones, c.ones, up, down)
  spec (loose, tight) = (bare_field(a, up, down), bare_field(c, up, down))
  complements_swap((~c.repeats <<% up) >> down, (~a.repeats <<% up) >> down)
  within_is_monotone(low_bits(field.extent), loose, tight)
}

spec fn bare_field(known: Known, up: Position, down: Position) -> Known {
  Known {
    zeros: shift_signed(known.zeros <<% up, down),
    ones: shift_signed(known.ones <<% up, down),
    repeats: ~((~known.repeats <<% up) >> down) & ~1,
  }
}

proof fn complements_swap(fewer: u64, more: u64) {
  require fewer & ~more == 0
  claim ~more & ~1 & ~(~fewer & ~1) == 0
}

proof fn moves_keep_subsets(fewer: u64, more: u64, up: Position, down: Position) {
  require fewer & ~more == 0
  claim shift_signed(fewer <<% up, down) & ~shift_signed(more <<% up, down) == 0 by bits
  claim ((fewer <<% up) >> down) & ~((more <<% up) >> down) == 0 by bits
}

proof fn shifts_are_monotone(
  operator: Operator,
  width: Width,
  a: Known,
  b: Known,
  c: Known,
  d: Known,
) {
  require operator is :shift_left | :shift_right | :shift_right_signed,
    is_looser(a, c),
    is_looser(b, d)
  claim known_result(operator, width, a, b).covers(known_result(operator, width, c, d))

  shortcut_changes_nothing(operator, width, a, b)
  shortcut_changes_nothing(operator, width, c, d)
  spec (value, tight_value) =
    (shifted_operand(operator, width, a), shifted_operand(operator, width, c))
  spec (amount, tight_amount) = (b.truncate(width.bits), d.truncate(width.bits))
  truncation_is_monotone(width, a, c)
  truncation_is_monotone(width, b, d)
  extension_is_monotone(width, a.truncate(width.bits), c.truncate(width.bits))
  spec direction = direction_of(operator)
  barrel_is_monotone(direction, width, value, amount, tight_value, tight_amount)
  truncation_is_monotone(
    width,
    shift(direction, value, amount, width),
    shift(direction, tight_value, tight_amount, width),
  )
}

spec fn direction_of(operator: Operator) -> Direction {
  match operator {
    :shift_left => :left
    :shift_right => :right
    else => :right_signed
  }
}

spec fn shifted_operand(operator: Operator, width: Width, known: Known) -> Known {
  cut = known.truncate(width.bits)
  if operator is :shift_right_signed { cut.sign_extend(width.bits) } else { cut }
}

proof fn extension_is_monotone(width: Width, a: Known, c: Known) {
  require a.covers(c)
  claim a.sign_extend(width.bits).covers(c.sign_extend(width.bits))
}

// The rules for a known amount give just what the barrel shifter would.
proof fn shortcut_changes_nothing(operator: Operator, width: Width, a: Known, b: Known) {
  spec whole = shift(
    direction_of(operator),
    shifted_operand(operator, width, a),
    b.truncate(width.bits),
    width,
  )

  require operator is :shift_left | :shift_right | :shift_right_signed

  claim known_result(operator, width, a, b) == whole.truncate(width.bits)

  if is_fixed(b, width) {
    amount_survives_truncation(width, b)
    fixed_shifts_agree(width, a, shift_amount(width, b.ones))
  }
}

proof fn amount_survives_truncation(width: Width, amount: Known) {
  spec cut = amount.truncate(width.bits)
  claim shift_amount(width, cut.min()) == shift_amount(width, amount.ones) by bits
  claim shift_amount(width, ~cut.mask()) == shift_amount(width, ~amount.mask()) by bits
}

proof fn fixed_shifts_agree(width: Width, a: Known, by: Position) {
  spec cut = a.truncate(width.bits)

  require by < width.bits

  claim within(width.mask, ~(a.max() <<% by), a.ones <<% by, a.repeats <<% by)
    == cut.shift_left(by).truncate(width.bits) by bits
  claim within(width.mask >> by, a.zeros >> by, a.ones >> by, (a.repeats >> by) & ~1)
    == cut.shift_right(by).truncate(width.bits) by bits
  claim a.extended(by, width.bits - by, width.mask)
    == cut.sign_extend(width.bits).shift_right_signed(by).truncate(width.bits) by bits
}

proof fn barrel_is_monotone(
  direction: Direction,
  width: Width,
  a: Known,
  b: Known,
  c: Known,
  d: Known,
) {
  require a.covers(c), is_looser(b, d)
  claim shift(direction, a, b, width).covers(shift(direction, c, d, width))

  spec (least, low) = (shift_amount(width, b.min()), shift_amount(width, d.min()))
  spec (doubtful, tight) = (shift_amount(width, ~b.mask()), shift_amount(width, ~d.mask()))
  amounts_nest(width, b, d)
  shift_by_is_monotone(direction, a, c, low)
  shifts_add_up(direction, a, least, low - least)
  shifts_add_up(direction, a, least, 0)
  spec first = shift_by(direction, a, least)
  stages_are_monotone(
    direction,
    first,
    doubtful,
    shift_by(direction, c, low),
    tight,
    low - least,
    6,
  )
  stages_lose_nothing_to_zero(direction, first, doubtful, 6)
}

proof fn amounts_nest(width: Width, b: Known, d: Known) {
  spec extra = shift_amount(width, d.min()) - shift_amount(width, b.min())

  require is_looser(b, d)

  claim extra >= 0
    and splits(shift_amount(width, ~b.mask()), shift_amount(width, ~d.mask()), extra) by bits
}

// Of a loose amount's `doubtful` bits, a tight one still doubts some, and knows `extra` to be ones.
spec fn splits(doubtful: Position, tight: Position, extra: Position) -> Bool {
  (u64(tight) | u64(extra)) & ~u64(doubtful) == 0 and u64(tight) & u64(extra) == 0
}

// The part of an amount that the stages so far haven't applied.
spec fn still_to_go(amount: Position, stages: Stages) -> Position {
  Int(u64(amount) & ~low_bits(stages))
}

proof fn one_stage_less(doubtful: Position, tight: Position, extra: Position, stage: Stages) {
  require stage < 6, splits(doubtful, tight, extra)
  claim if tight & (1 << stage) != 0 { doubtful & (1 << stage) != 0 } by bits
  claim still_to_go(extra, stage + 1) + (1 << stage) < 64 by bits
  claim still_to_go(extra, stage) == still_to_go(extra, stage + 1)
    or (doubtful & (1 << stage) != 0
      and tight & (1 << stage) == 0
      and still_to_go(extra, stage) == still_to_go(extra, stage + 1) + (1 << stage)) by bits
}

// The tight fact was shifted by `extra` at the start, and the loose one catches up stage by stage.
proof fn stages_are_monotone(
  direction: Direction,
  a: Known,
  doubtful: Position,
  c: Known,
  tight: Position,
  extra: Position,
  stages: Stages,
) {
  require splits(doubtful, tight, extra), shift_by(direction, a, extra).covers(c)
  claim shift_by(
    direction,
    after_stages(direction, a, doubtful, stages),
    still_to_go(extra, stages),
  ).covers(after_stages(direction, c, tight, stages))

  if stages > 0 {
    spec stage = stages - 1
    spec (by, rest) = (1 << stage, still_to_go(extra, stages))
    spec (known, tight_known) =
      (after_stages(direction, a, doubtful, stage), after_stages(direction, c, tight, stage))
    stages_are_monotone(direction, a, doubtful, c, tight, extra, stage)
    one_stage_less(doubtful, tight, extra, stage)
    a_stage_covers_both(direction, known, tight_known, by, rest)
  }
}

proof fn a_stage_covers_both(
  direction: Direction,
  a: Known,
  c: Known,
  by: Position,
  rest: Position,
) {
  spec merged = a.merge(shift_by(direction, a, by))
  spec loose = shift_by(direction, merged, rest)

  require rest + by < 64

  claim if shift_by(direction, a, rest + by).covers(c) { loose.covers(c) }
  claim if shift_by(direction, a, rest).covers(c) {
    loose.covers(c) and loose.covers(c.merge(shift_by(direction, c, by)))
  }

  shift_by_is_monotone(direction, merged, a, rest)
  shifts_add_up(direction, a, by, rest)
  shifts_add_up(direction, a, rest, by)
  if shift_by(direction, a, rest).covers(c) {
    a_cover_of_both_covers_their_merge(loose, c, shift_by(direction, c, by))
  }
}

proof fn a_cover_of_both_covers_their_merge(loose: Known, a: Known, b: Known) {
  require loose.covers(a), loose.covers(b)
  claim loose.covers(a.merge(b)) by bits
}

proof fn shift_by_is_monotone(direction: Direction, a: Known, c: Known, by: Position) {
  require a.covers(c)
  claim shift_by(direction, a, by).covers(shift_by(direction, c, by))

  if by == 0 {
    small_shifts_are_monotone(direction, a, c)
  } else {
    shift_by_is_monotone(direction, a, c, by - 1)
    small_shifts_are_monotone(
      direction,
      shift_by(direction, a, by - 1),
      shift_by(direction, c, by - 1),
    )
    shifts_add_up(direction, a, by - 1, 1)
  }
}

proof fn small_shifts_are_monotone(direction: Direction, a: Known, c: Known) {
  require a.covers(c)
  claim shift_by(direction, a, 0).covers(shift_by(direction, c, 0)) by bits
  claim shift_by(direction, a, 1).covers(shift_by(direction, c, 1)) by bits
}

proof fn shifts_add_up(direction: Direction, known: Known, first: Position, second: Position) {
  require first + second < 64
  claim shift_by(direction, shift_by(direction, known, first), second)
    == shift_by(direction, known, first + second)

  if second == 0 {
    small_shifts_add_up(direction, known, first)
  } else {
    shifts_add_up(direction, known, first, second - 1)
    small_shifts_add_up(direction, known, first + second - 1)
    small_shifts_add_up(direction, shift_by(direction, known, first), second - 1)
  }
}

proof fn small_shifts_add_up(direction: Direction, known: Known, by: Position) {
  spec shifted = shift_by(direction, known, by)
  claim shift_by(direction, shifted, 0) == shifted by bits
  claim if by < 63 {
    shift_by(direction, shifted, 1) == shift_by(direction, known, by + 1)
  } by bits
}

proof fn stages_lose_nothing_to_zero(
  direction: Direction,
  first: Known,
  doubtful: Position,
  stages: Stages,
) {
  spec known = after_stages(direction, first, doubtful, stages)

  require shift_by(direction, first, 0) == first

  claim shift_by(direction, known, 0) == known

  if stages > 0 {
    spec (before, by) = (after_stages(direction, first, doubtful, stages - 1), 1 << (stages - 1))
    stages_lose_nothing_to_zero(direction, first, doubtful, stages - 1)
    shifts_add_up(direction, before, by, 0)
    a_merge_loses_nothing_to_zero(direction, before, shift_by(direction, before, by))
  }
}

proof fn a_merge_loses_nothing_to_zero(direction: Direction, a: Known, b: Known) {
  require shift_by(direction, a, 0) == a, shift_by(direction, b, 0) == b
  claim shift_by(direction, a.merge(b), 0) == a.merge(b) by bits
}
