// The laws of single instructions, for every width, fact and word.

part proofs/shift_laws, proofs/division_laws, proofs/product_laws, proofs/field_laws

import ./known { Known }
import ./narrowing { narrowest_field, narrowest_width, width_holding, without_sign }
import ./needs {
  field_needs, operand_needs, shifted_needs, shifted_needs_suffice, sign_copies, sign_fills_the_top,
}
import ./proofs/bits { bit_of_field, bit_of_left_shift, bit_of_low_bits, first_difference }
import ./redundancy { keeps_left, keeps_operand, keeps_right, restores_source }
import ./results {
  division_is_right, known_choice, known_load, known_result, product_is_right,
  product_needs_only_low_bits, shift_is_right, sum_is_right,
}
import ../machine/interpreter { Memory, a_load_reads_low_bytes }
import ../machine/operations { Field, Operator }
import ../machine/word {
  BitCount, Position, Width, low_bits, shift_amount, shift_signed, sign_extend,
}

// Two operands, x and y, and what's known of each.
pub data Operands { x: u64, y: u64, a: Known, b: Known } where a.admits(x) and b.admits(y)

fn fits_known(operator: Operator, width: Width, o: Operands) -> Bool {
  known_result(operator, width, o.a, o.b).admits(operator.apply(width, o.x, o.y))
}

pub proof fn known_bits_are_right(operator: Operator, width: Width, o: Operands) {
  claim fits_known(operator, width, o)

  match operator {
    :add => {
      sum_is_right(o.a, o.b, o.x, o.y, false, width)
      prove fits_known(:add, width, o) by { high_bits_are_ignored(width, o.x, o.y) }
    }
    :subtract => {
      sum_is_right(o.a, Known { ..o.b, zeros: o.b.ones, ones: o.b.zeros }, o.x, ~o.y, true, width)
      prove o.x +% ~o.y +% 1 == o.x -% o.y
      prove fits_known(:subtract, width, o) by { high_bits_are_ignored(width, o.x, o.y) }
    }
    :multiply => product_is_right(width, o.a, o.b, o.x, o.y)
    :divide | :remainder => division_is_right(operator, width, o.a, o.b, o.x, o.y)
    :bit_and => prove fits_known(:bit_and, width, o) by bits
    :bit_or => prove fits_known(:bit_or, width, o) by bits
    :bit_xor => prove fits_known(:bit_xor, width, o) by bits
    :shift_left | :shift_right | :shift_right_signed =>
      shift_is_right(operator, width, o.a, o.b, o.x, o.y)
    :equal => prove fits_known(:equal, width, o) by bits
    :less => prove fits_known(:less, width, o)
    else => prove fits_known(:less_signed, width, o) by bits
  }
}

pub proof fn known_bits_of_a_select_are_right(condition: Known, tested: u64, o: Operands) {
  require condition.admits(tested)
  claim known_choice(condition, o.a, o.b).admits(if tested != 0 { o.x } else { o.y })
}

// Other words that are used in place of the operands, and the bits of the result that are needed.
pub data Change { x: u64, y: u64, needed: u64 }

fn needs_suffice(operator: Operator, width: Width, o: Operands, new: Change) -> Bool {
  needs = operand_needs(operator, width, o.a, o.b, new.needed)
  if (o.x ^ new.x) & needs.left != 0 or (o.y ^ new.y) & needs.right != 0 { return true }
  (operator.apply(width, o.x, o.y) ^ operator.apply(width, new.x, new.y)) & new.needed == 0
}

pub proof fn unneeded_bits_do_not_matter(
  operator: Operator,
  width: Width,
  o: Operands,
  new: Change,
) {
  claim needs_suffice(operator, width, o, new)

  match operator {
    :add => sum_needs_suffice(width, o, new)
    :subtract => difference_needs_suffice(width, o, new)
    :multiply => product_needs_suffice(width, o, new)
    :divide | :remainder => division_needs_suffice(operator, width, o, new)
    :bit_and | :bit_or => mask_needs_suffice(width, o, new)
    :bit_xor => prove needs_suffice(:bit_xor, width, o, new) by bits
    :shift_left | :shift_right | :shift_right_signed => shift_needs_suffice(operator, width, o, new)
    :equal => prove needs_suffice(:equal, width, o, new) by bits
    :less => prove needs_suffice(:less, width, o, new) by bits
    else => prove needs_suffice(:less_signed, width, o, new) by bits
  }
}

proof fn sum_needs_suffice(width: Width, o: Operands, new: Change) {
  claim needs_suffice(:add, width, o, new)

  spec wanted = new.needed & width.mask
  spec needs = operand_needs(:add, width, o.a, o.b, new.needed)
  spec stops = (o.a.zeros & o.b.zeros) | (o.a.ones & o.b.ones)
  prove (o.x ^ o.y) & stops == 0
  if (o.x ^ new.x) & needs.left == 0 and (o.y ^ new.y) & needs.left == 0 {
    carries_stay_inside(o.x, o.y, new.x, new.y, wanted, needs.left, stops)
  }
}

proof fn difference_needs_suffice(width: Width, o: Operands, new: Change) {
  claim needs_suffice(:subtract, width, o, new)

  spec wanted = new.needed & width.mask
  spec needs = operand_needs(:subtract, width, o.a, o.b, new.needed)
  spec stops = (o.a.zeros & o.b.ones) | (o.a.ones & o.b.zeros)
  prove ~(o.x ^ o.y) & stops == 0
  if (o.x ^ new.x) & needs.left == 0 and (o.y ^ new.y) & needs.left == 0 {
    carries_stay_inside(o.x, o.y, new.x, new.y, wanted, needs.left, stops)
  }
}

// If `kept` has every bit from which a carry can reach a wanted one, the other bits don't matter.
proof fn carries_stay_inside(
  x: u64,
  y: u64,
  new_x: u64,
  new_y: u64,
  wanted: u64,
  kept: u64,
  stops: u64,
) {
  require wanted & ~kept == 0, ((wanted | (kept & ~stops)) >> 1) & ~kept == 0
  require (x ^ new_x) & kept == 0, (y ^ new_y) & kept == 0
  claim if (x ^ y) & stops == 0 { ((x +% y) ^ (new_x +% new_y)) & wanted == 0 } by bits
  claim if ~(x ^ y) & stops == 0 { ((x -% y) ^ (new_x -% new_y)) & wanted == 0 } by bits
}

proof fn high_bits_are_ignored(width: Width, x: u64, y: u64) {
  claim Operator.add.apply(width, x, y) == (x +% y) & width.mask by bits
  claim Operator.subtract.apply(width, x, y) == (x -% y) & width.mask by bits
}

proof fn mask_needs_suffice(width: Width, o: Operands, new: Change) {
  claim needs_suffice(:bit_and, width, o, new) by bits
  claim needs_suffice(:bit_or, width, o, new) by bits
}

fn can_delete(operator: Operator, width: Width, o: Operands, needed: u64) -> Bool {
  answer = operator.apply(width, o.x, o.y)
  (not keeps_left(operator, width, o.a, o.b, needed) or (answer ^ o.x) & needed == 0)
    and (not keeps_right(operator, width, o.a, o.b, needed) or (answer ^ o.y) & needed == 0)
}

pub proof fn deleting_changes_no_needed_bit(
  operator: Operator,
  width: Width,
  o: Operands,
  needed: u64,
) {
  claim can_delete(operator, width, o, needed)

  match operator {
    :add => prove can_delete(:add, width, o, needed) by bits
    :subtract => prove can_delete(:subtract, width, o, needed) by bits
    :multiply => product_can_be_deleted(width, o, needed)
    :divide | :remainder => division_can_be_deleted(operator, width, o, needed)
    :bit_and => prove can_delete(:bit_and, width, o, needed) by bits
    :bit_or => prove can_delete(:bit_or, width, o, needed) by bits
    :bit_xor => prove can_delete(:bit_xor, width, o, needed) by bits
    :shift_left | :shift_right | :shift_right_signed =>
      shift_can_be_deleted(operator, width, o, needed)
    else => {}
  }
}

pub proof fn a_field_needs_no_other_bits(field: Field, x: u64, new_x: u64, needed: u64) {
  require (x ^ new_x) & field_needs(field, needed) == 0
  claim (field.extract(x) ^ field.extract(new_x)) & needed == 0

  spec at = first_difference((field.extract(x) ^ field.extract(new_x)) & needed, 0)
  spec inside = min(at, field.length - 1)

  // A bit of the result is a copy of one bit of the operand.
  bit_of_field(field, x, at)
  bit_of_field(field, new_x, at)

  // That bit is needed, so it hasn't changed.
  bit_of_difference(x, new_x, field_needs(field, needed), field.offset + inside)
  if has_bit(needed, at) and at < field.extent { source_bit_is_needed(field, needed, at) }
}

pub proof fn narrowing_a_field_changes_no_needed_bit(
  field: Field,
  x: u64,
  needed: u64,
  zeros: u64,
) {
  require field.extract(x) & zeros == 0
  claim (narrowest_field(field, needed & ~zeros).extract(x) ^ field.extract(x)) & needed == 0

  spec narrower = narrowest_field(field, needed & ~zeros)
  live_bits_stay_in_the_field(field, needed & ~zeros)
  smaller_mask_clears_only_zeros(
    sign_extend(x >> field.offset, field.length),
    low_bits(field.extent),
    low_bits(narrower.extent),
    needed,
    zeros,
  )
}

pub proof fn a_field_that_is_shifted_back_is_its_source(
  field: Field,
  width: Width,
  amount: u64,
  source: Known,
  outcome: Known,
  x: u64,
  needed: u64,
) {
  spec answer = Operator.shift_left.apply(width, field.extract(x), amount)

  require source.admits(x), outcome.admits(answer)
  require restores_source(field, width, amount, source, outcome, needed)

  claim (answer ^ x) & needed == 0

  field_goes_back(field, width, x)
  the_rest_is_zeros(
    answer,
    x,
    (low_bits(field.length) <<% field.offset) & width.mask,
    outcome.zeros,
    source.zeros,
    needed,
  )
}

pub proof fn deleting_an_extension_changes_no_needed_bit(
  field: Field,
  known: Known,
  x: u64,
  needed: u64,
) {
  require known.admits(x), keeps_operand(field, known, needed)
  claim (field.extract(x) ^ x) & needed == 0

  spec inside = low_bits(field.extent)
  spec top = (needed & ~(needed & ~inside)).bit_width()
  spec extended = sign_extend(x, field.length)
  prove needed & ~inside & x == 0
  prove needed & inside & ~low_bits(top) == 0
  repeats_are_an_extension(x, field.length, top)
  prove ((extended & inside) ^ x) & needed == 0
}

proof fn repeats_are_an_extension(x: u64, length: BitCount, top: BitCount) {
  require length > 0
  claim if (x ^ (x <<% 1)) & low_bits(top) & ~low_bits(length) == 0 {
    (sign_extend(x, length) ^ x) & low_bits(top) == 0
  }
}

// `zeros` is any set of bits that are known to be zero in the result.
fn can_narrow(operator: Operator, width: Width, o: Operands, needed: u64, zeros: u64) -> Bool {
  answer = operator.apply(width, o.x, o.y)
  narrower = narrowest_width(operator, width, o.a, o.b, needed & ~zeros)
  answer & zeros != 0 or (operator.apply(narrower, o.x, o.y) ^ answer) & needed == 0
}

pub proof fn narrowing_changes_no_needed_bit(
  operator: Operator,
  width: Width,
  o: Operands,
  needed: u64,
  zeros: u64,
) {
  claim can_narrow(operator, width, o, needed, zeros)

  match operator {
    :add => prove can_narrow(:add, width, o, needed, zeros) by bits
    :subtract => prove can_narrow(:subtract, width, o, needed, zeros) by bits
    :multiply => product_narrows(width, o, needed, zeros)
    :divide | :remainder => division_narrows(operator, width, o, needed, zeros)
    :bit_and => prove can_narrow(:bit_and, width, o, needed, zeros) by bits
    :bit_or => prove can_narrow(:bit_or, width, o, needed, zeros) by bits
    :bit_xor => prove can_narrow(:bit_xor, width, o, needed, zeros) by bits
    :shift_left | :shift_right | :shift_right_signed =>
      shift_narrows(operator, width, o, needed, zeros)
    :equal => prove can_narrow(:equal, width, o, needed, zeros) by {
      comparison_narrows(width, narrowest_width(:equal, width, o.a, o.b, needed & ~zeros), o)
    }
    :less => prove can_narrow(:less, width, o, needed, zeros) by {
      comparison_narrows(width, narrowest_width(:less, width, o.a, o.b, needed & ~zeros), o)
    }
    else => signed_comparison_narrows(width, o.a, o.b, o.x, o.y, needed & ~zeros)
  }
}

proof fn comparison_narrows(width: Width, narrower: Width, o: Operands) {
  spec unsigned = (o.a.max() | o.b.max()) & width.mask
  spec signed = ~(o.a.repeats & o.b.repeats) & width.mask

  require narrower.bits <= width.bits
  require (min(unsigned, signed) & width.mask) & ~narrower.mask == 0

  claim Operator.equal.apply(narrower, o.x, o.y) == Operator.equal.apply(width, o.x, o.y)
  claim Operator.less.apply(narrower, o.x, o.y) == Operator.less.apply(width, o.x, o.y)

  spec dropped = width.mask & ~narrower.mask
  if unsigned <= signed {
    prove unsigned & dropped == 0  // The narrower width was chosen to hold the smaller mask.
    prove (o.x | o.y) & dropped == 0
  } else {
    prove signed & dropped == 0
    prove ((o.x ^ (o.x <<% 1)) | (o.y ^ (o.y <<% 1))) & dropped == 0
  }

  extensions_compare_alike(width, narrower, o.x, o.y)
}

// The bits that are dropped are all zeros, or all repeat.
proof fn extensions_compare_alike(width: Width, narrower: Width, x: u64, y: u64) {
  spec dropped = width.mask & ~narrower.mask

  require narrower.bits <= width.bits
  require (x | y) & dropped == 0 or ((x ^ (x <<% 1)) | (y ^ (y <<% 1))) & dropped == 0

  claim Operator.equal.apply(narrower, x, y) == Operator.equal.apply(width, x, y) by bits
  claim Operator.less.apply(narrower, x, y) == Operator.less.apply(width, x, y) by bits
}

proof fn signed_comparison_narrows(width: Width, a: Known, b: Known, x: u64, y: u64, live: u64) {
  require a.admits(x), b.admits(y)
  claim Operator.less_signed.apply(narrowest_width(:less_signed, width, a, b, live), x, y)
    == Operator.less_signed.apply(width, x, y) by bits
}

pub proof fn dropping_a_sign_changes_no_needed_bit(
  operator: Operator,
  width: Width,
  o: Operands,
  needed: u64,
) {
  spec simpler = without_sign(operator, width, o.a, o.b, needed)
  claim (simpler.apply(width, o.x, o.y) ^ operator.apply(width, o.x, o.y)) & needed == 0

  if operator is :shift_right_signed and simpler is :shift_right {
    shift_drops_its_sign(width, o, needed)
  } else if operator is :less_signed and simpler is :less {
    prove Operator.less.apply(width, o.x, o.y)
      == Operator.less_signed.apply(width, o.x, o.y) by bits
  }
}

pub proof fn known_bits_of_a_load_are_right(memory: Memory, width: Width, address: u64) {
  claim known_load(width).admits(memory.load(width, address))

  a_load_reads_low_bytes(memory, width, address)
}

pub proof fn narrowing_a_load_changes_no_needed_bit(
  memory: Memory,
  width: Width,
  address: u64,
  needed: u64,
) {
  spec narrower = width_holding(needed & ~known_load(width).zeros)
  claim (memory.load(narrower, address) ^ memory.load(width, address)) & needed == 0

  // It reads no byte that it didn't before.
  claim narrower.bits <= width.bits

  a_load_reads_low_bytes(memory, width, address)
  a_load_reads_low_bytes(memory, narrower, address)
}
