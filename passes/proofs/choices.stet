// Puts the laws of single rules together. A new instruction that follows them gives the needed bits
// on the old operands, which fit what's known. Its own needs then carry that over to the new ones.

part of simplify

spec fn Chooser.follows_the_rules(self, at: Size, needed: u64) -> Bool {
  @planned(at) is some(new)
    and is_allowed(@code, @known, at, new, needed)
    and is_supplied(new, @known, @demand.needed, needed)
}

spec fn is_allowed(
  code: [Instruction],
  known: [Known],
  at: Size,
  new: Instruction,
  needed: u64,
) -> Bool {
  if at >= code.size or at >= known.size { return false }
  if new is :constant(word) {
    return word == known[at].ones and needed & ~known[at].mask() == 0
  }

  live = needed & ~known[at].zeros
  match code[at] {
    :binary(operator, width, a, b) => {
      if Int(a) >= known.size or Int(b) >= known.size { return false }
      (left, right) = (known[Int(a)], known[Int(b)])
      if new is :move(source) {
        return (source == a and keeps_left(operator, width, left, right, needed))
          or (source == b and keeps_right(operator, width, left, right, needed))
          or (operator is :shift_left and shifts_back(code, known, at, source, needed))
      }

      simpler = without_sign(operator, width, left, right, needed)
      new == :binary(simpler, narrowest_width(simpler, width, left, right, live), a, b)
    }
    :extract(field, a) => new == :extract(narrowest_field(field, live), a)
      or (new == :move(a) and Int(a) < known.size and keeps_operand(field, known[Int(a)], needed))
    :load(_, address) => new == :load(width_holding(live), address)
    :select(condition, a, b) => new == code[at]
      or (Int(condition) < known.size
        and ((new == :move(a) and known[Int(condition)].min() != 0)
          or (new == :move(b) and known[Int(condition)].max() == 0)))
    :move(_) => new == code[at]
    else => false
  }
}

spec fn shifts_back(
  code: [Instruction],
  known: [Known],
  at: Size,
  source: Value,
  needed: u64,
) -> Bool {
  code.get(at) is some(:binary(:shift_left, width, a, b))
    and at < known.size
    and Int(a) < code.size
    and Int(b) < known.size
    and Int(source) < known.size
    and known[Int(b)].constant() is some(amount)
    and as_extraction(code, code[Int(a)]) is some(found)
    and found.source == source
    and restores_source(found.field, width, amount, known[Int(source)], known[at], needed)
}

proof fn the_plan_holds_the_field(field: Field, live: u64) {
  spec narrower = narrowest_field(field, live)
  claim narrower.offset == field.offset and narrower.length == field.length
  claim if narrower.is_signed() {
    width_holding(low_bits(narrower.extent)).bits == narrower.extent
  }
}

proof fn following_the_rules_is_safe(chooser: Chooser, at: Size, needed: u64) {
  spec (code, known) = (chooser.code, chooser.known)

  require chooser.follows_the_rules(at, needed)

  claim chooser.planned(at) is some(new) and every runs: Runs {
    if is_possible(code, known, at, runs) and runs.agree(chooser.demand.needed) {
      runs.keep_bits(code[at], new, needed)
    }
  }

  if chooser.planned(at) is some(planned) {
    prove every runs: Runs {
      if is_possible(code, known, at, runs) and runs.agree(chooser.demand.needed) {
        runs.keep_bits(code[at], planned, needed)
      }
    } by {
      old_operands_give_the_same(code, known, at, planned, needed, runs)
      supplies_suffice(planned, known, chooser.demand.needed, needed, runs)
      agreement_chains(
        computed(code[at], runs.before, runs.memory),
        computed(planned, runs.before, runs.memory),
        computed(planned, runs.after, runs.memory),
        needed,
      )
    }
  }
}

proof fn old_operands_give_the_same(
  code: [Instruction],
  known: [Known],
  at: Size,
  new: Instruction,
  needed: u64,
  runs: Runs,
) {
  require is_possible(code, known, at, runs), is_allowed(code, known, at, new, needed)
  claim (computed(code[at], runs.before, runs.memory) ^ computed(new, runs.before, runs.memory))
      & needed
    == 0
  claim new is not :binary(_, _, _, _) or operands_fit(known, runs.before, new)
  claim new.has_result()

  spec (words, zeros) = (runs.before, known[at].zeros)
  if new is :constant(_) {
    known_bits_are_constant(known[at], computed(code[at], words, runs.memory), needed)
    return
  }

  match code[at] {
    :binary(operator, width, a, b) => {
      spec o = Operands {
        x: word_of(words, a),
        y: word_of(words, b),
        a: known[Int(a)],
        b: known[Int(b)],
      }

      if new is :move(source) {
        laws.deleting_changes_no_needed_bit(operator, width, o, needed)
        if shifts_back(code, known, at, source, needed) {
          shifting_back_gives_the_source(code, known, at, source, needed, runs)
        }
      } else {
        dropping_a_sign_and_narrowing(operator, width, o, needed, zeros)
      }
    }
    :extract(field, a) => if new is :move(_) {
      laws.deleting_an_extension_changes_no_needed_bit(
        field,
        known[Int(a)],
        word_of(words, a),
        needed,
      )
    } else {
      laws.narrowing_a_field_changes_no_needed_bit(field, word_of(words, a), needed, zeros)
    }
    :load(width, address) => laws.narrowing_a_load_changes_no_needed_bit(
      runs.memory,
      width,
      word_of(words, address),
      needed,
    )
    :select(condition, _, _) => if new is :move(_) {
      condition_is_known(known[Int(condition)], word_of(words, condition))
      prove computed(code[at], words, runs.memory) == computed(new, words, runs.memory)
    }
    else => {}
  }
}

proof fn known_bits_are_constant(known: Known, word: u64, needed: u64) {
  require known.admits(word), needed & ~known.mask() == 0
  claim (word ^ known.ones) & needed == 0
}

proof fn condition_is_known(known: Known, word: u64) {
  require known.admits(word)
  claim if known.min() != 0 { word != 0 }
  claim if known.max() == 0 { word == 0 }
  claim if known.constant() is some(constant) { word == constant }
}

proof fn shifting_back_gives_the_source(
  code: [Instruction],
  known: [Known],
  at: Size,
  source: Value,
  needed: u64,
  runs: Runs,
) {
  require is_possible(code, known, at, runs), shifts_back(code, known, at, source, needed)
  claim (computed(code[at], runs.before, runs.memory) ^ word_of(runs.before, source)) & needed == 0

  if code[at] is :binary(_, width, a, b) and as_extraction(code, code[Int(a)]) is some(found) {
    spec run = Run { words: runs.before, memory: runs.memory }
    condition_is_known(known[Int(b)], word_of(run.words, b))
    prove run.result(found.instruction()) == run.result(code[Int(a)])
    prove word_of(run.words, a) == found.field.extract(word_of(run.words, source))
    laws.a_field_that_is_shifted_back_is_its_source(
      found.field,
      width,
      word_of(run.words, b),
      known[Int(source)],
      known[at],
      word_of(run.words, source),
      needed,
    )
  }
}

// `zeros` are those of the signed result, so the unsigned one only has the ones that are needed.
proof fn dropping_a_sign_and_narrowing(
  operator: Operator,
  width: Width,
  o: Operands,
  needed: u64,
  zeros: u64,
) {
  spec simpler = without_sign(operator, width, o.a, o.b, needed)
  spec narrower = narrowest_width(simpler, width, o.a, o.b, needed & ~zeros)
  spec (answer, narrow) = (operator.apply(width, o.x, o.y), simpler.apply(narrower, o.x, o.y))

  require answer & zeros == 0

  claim (answer ^ narrow) & needed == 0

  spec unsigned = simpler.apply(width, o.x, o.y)
  laws.dropping_a_sign_changes_no_needed_bit(operator, width, o, needed)
  needed_zeros_stay(answer, unsigned, needed, zeros)
  laws.narrowing_changes_no_needed_bit(simpler, width, o, needed, zeros & needed)
  agreement_chains(narrow, unsigned, answer, needed)
}

proof fn needed_zeros_stay(answer: u64, other: u64, needed: u64, zeros: u64) {
  require answer & zeros == 0, (other ^ answer) & needed == 0
  claim other & (zeros & needed) == 0
  claim needed & ~(zeros & needed) == needed & ~zeros
}
