// The shifts' cases of the laws.

part of proved

spec fn is_shift(operator: Operator) -> Bool {
  operator is :shift_left | :shift_right | :shift_right_signed
}

proof fn shift_needs_suffice(operator: Operator, width: Width, o: Operands, new: Change) {
  require is_shift(operator)
  claim needs_suffice(operator, width, o, new)

  spec wanted = new.needed & width.mask
  spec needs = operand_needs(operator, width, o.a, o.b, new.needed)
  spec (before, after) = (operator.apply(width, o.x, o.y), operator.apply(width, new.x, new.y))
  result_fits_width(operator, width, o.x, o.y)
  only_wanted_bits_differ(width, before, after, new.needed)
  if wanted != 0 and (o.x ^ new.x) & needs.left == 0 and (o.y ^ new.y) & needs.right == 0 {
    shifted_needs_suffice(operator, width, o.b, wanted, o.x, new.x, o.y)
    only_the_amount_counts(operator, width, new.x, o.y, new.y)
  }
}

proof fn result_fits_width(operator: Operator, width: Width, x: u64, y: u64) {
  claim operator.apply(width, x, y) & ~width.mask == 0
}

proof fn only_wanted_bits_differ(width: Width, before: u64, after: u64, needed: u64) {
  require before & ~width.mask == 0, after & ~width.mask == 0
  claim (before ^ after) & needed == (before ^ after) & (needed & width.mask)
}

proof fn only_the_amount_counts(operator: Operator, width: Width, x: u64, y: u64, new_y: u64) {
  require is_shift(operator), (y ^ new_y) & u64(width.bits - 1) == 0
  claim operator.apply(width, x, new_y) == operator.apply(width, x, y)

  prove shift_amount(width, y) == shift_amount(width, new_y) by bits
}

proof fn shift_can_be_deleted(operator: Operator, width: Width, o: Operands, needed: u64) {
  require is_shift(operator)
  claim can_delete(operator, width, o, needed)

  if keeps_left(operator, width, o.a, o.b, needed) {
    shift_by_zero(operator, width, o.x, o.y)
    cleared_bits_were_zeros(width, o.a, o.x, needed)
  }
}

proof fn amount_is_at_most(width: Width, known: Known, y: u64) {
  require y & known.zeros == 0
  claim shift_amount(width, y) <= shift_amount(width, known.max()) by bits
  claim shift_amount(width, known.max() & width.mask) == shift_amount(width, known.max()) by bits
}

proof fn shift_by_zero(operator: Operator, width: Width, x: u64, y: u64) {
  require is_shift(operator), shift_amount(width, y) == 0
  claim operator.apply(width, x, y) == x & width.mask

  prove shift_signed(sign_extend(x & width.mask, width.bits), 0) & width.mask
    == x & width.mask by bits
}

proof fn cleared_bits_were_zeros(width: Width, known: Known, x: u64, needed: u64) {
  require x & known.zeros == 0, needed & ~width.mask & ~known.zeros == 0
  claim ((x & width.mask) ^ x) & needed == 0
}

proof fn shift_narrows(operator: Operator, width: Width, o: Operands, needed: u64, zeros: u64) {
  require is_shift(operator)
  claim can_narrow(operator, width, o, needed, zeros)

  spec live = needed & ~zeros
  spec narrower = narrowest_width(operator, width, o.a, o.b, live)
  spec (answer, by) = (operator.apply(width, o.x, o.y), shift_amount(width, o.y))
  result_fits_width(operator, width, o.x, o.y)
  match operator {
    :shift_left => {
      amount_fits(width, narrower, live, o.b, o.y)
      left_shift_narrows(width, narrower, o.x, by)
      only_zeros_are_cleared(width, narrower, answer, needed, zeros)
    }
    :shift_right => {
      spec sources = shifted_needs(:shift_right, width, o.b, live)
      spec low_part = o.x & (narrower.mask | ~width.mask)
      amount_fits(width, narrower, sources & o.a.max(), o.b, o.y)
      sources_are_kept(width, narrower, o.a, o.x, sources)
      shifted_needs_suffice(:shift_right, width, o.b, live, o.x, low_part, o.y)
      right_shift_narrows(width, narrower, o.x, by)
      zeros_stay(answer, Operator.shift_right.apply(narrower, o.x, o.y), needed, zeros)
    }
    else => {
      amount_fits(width, narrower, live | ~o.a.repeats, o.b, o.y)
      dropped_bits_repeat(width, narrower, o.a, o.x, live)
      signed_shift_narrows(width, narrower, o.x, o.y)
      only_zeros_are_cleared(width, narrower, answer, needed, zeros)
    }
  }
}

proof fn amount_fits(width: Width, narrower: Width, others: u64, known: Known, y: u64) {
  require y & known.zeros == 0
  require narrower
    == width_holding((others | (u64(1) << shift_amount(width, known.max()))) & width.mask)
  claim narrower.bits <= width.bits
  claim others & width.mask & ~narrower.mask == 0
  claim shift_amount(narrower, y) == shift_amount(width, y)

  amount_is_unchanged(width, narrower, known.zeros, y)
}

proof fn both_fit(width: Width, first: u64, second: u64) {
  spec narrower = width_holding((first | second) & width.mask)
  claim narrower.bits <= width.bits
  claim first & width.mask & ~narrower.mask == 0 and second & width.mask & ~narrower.mask == 0
}

proof fn amount_is_unchanged(width: Width, narrower: Width, zeros: u64, y: u64) {
  require y & zeros == 0, narrower.bits <= width.bits
  require shift_amount(width, ~zeros) < narrower.bits
  claim shift_amount(narrower, y) == shift_amount(width, y) by bits
}

proof fn left_shift_narrows(width: Width, narrower: Width, x: u64, by: Position) {
  require narrower.bits <= width.bits
  claim ((x & narrower.mask) <<% by) & narrower.mask
    == ((x & width.mask) <<% by) & width.mask & narrower.mask by bits
}

proof fn only_zeros_are_cleared(
  width: Width,
  narrower: Width,
  answer: u64,
  needed: u64,
  zeros: u64,
) {
  require answer & ~width.mask == 0, needed & ~zeros & width.mask & ~narrower.mask == 0
  claim if answer & zeros == 0 { ((answer & narrower.mask) ^ answer) & needed == 0 }
}

proof fn sources_are_kept(width: Width, narrower: Width, known: Known, x: u64, sources: u64) {
  require x & known.zeros == 0, sources & known.max() & width.mask & ~narrower.mask == 0
  claim (x ^ (x & (narrower.mask | ~width.mask))) & sources == 0
}

proof fn right_shift_narrows(width: Width, narrower: Width, x: u64, by: Position) {
  spec narrow = ((x & narrower.mask) >> by) & narrower.mask

  require narrower.bits <= width.bits

  claim narrow == ((x & (narrower.mask | ~width.mask) & width.mask) >> by) & width.mask by bits
  claim narrow & ~(((x & width.mask) >> by) & width.mask) == 0 by bits
}

proof fn zeros_stay(answer: u64, narrow: u64, needed: u64, zeros: u64) {
  require narrow & ~answer == 0, (answer ^ narrow) & (needed & ~zeros) == 0
  claim if answer & zeros == 0 { (narrow ^ answer) & needed == 0 }
}

proof fn dropped_bits_repeat(width: Width, narrower: Width, known: Known, x: u64, live: u64) {
  require known.admits(x),
    narrower.bits <= width.bits,
    (live | ~known.repeats) & width.mask & ~narrower.mask == 0
  claim live & width.mask & ~narrower.mask == 0
  claim sign_extend(x & narrower.mask, narrower.bits)
    == sign_extend(x & width.mask, width.bits) by bits
}

proof fn signed_shift_narrows(width: Width, narrower: Width, x: u64, y: u64) {
  require narrower.bits <= width.bits, shift_amount(narrower, y) == shift_amount(width, y)
  require sign_extend(x & narrower.mask, narrower.bits) == sign_extend(x & width.mask, width.bits)
  claim Operator.shift_right_signed.apply(narrower, x, y)
    == Operator.shift_right_signed.apply(width, x, y) & narrower.mask
}

proof fn masks_nest(width: Width, narrower: Width, word: u64) {
  require narrower.bits <= width.bits
  claim word & width.mask & narrower.mask == word & narrower.mask by bits
}

proof fn shift_drops_its_sign(width: Width, o: Operands, needed: u64) {
  require without_sign(:shift_right_signed, width, o.a, o.b, needed) is :shift_right
  claim (Operator.shift_right.apply(width, o.x, o.y)
        ^ Operator.shift_right_signed.apply(width, o.x, o.y))
      & needed
    == 0

  spec by = shift_amount(width, o.y)
  amount_is_at_most(width, o.b, o.y)
  sign_fills_the_top(width, o.x, by)
  copies_are_unneeded(width, o.a.zeros, o.x, by, shift_amount(width, o.b.max()), needed)
}

proof fn copies_are_unneeded(
  width: Width,
  zeros: u64,
  x: u64,
  by: Position,
  most: Position,
  needed: u64,
) {
  require x & zeros == 0, by <= most
  require zeros & width.sign_bit() != 0 or needed & (width.mask & ~(width.mask >> most)) == 0
  claim sign_copies(width, x, by) & needed == 0 by bits
}
