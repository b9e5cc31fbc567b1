// The laws of `evaluate`, on which the forward pass relies.

part of circuit

spec fn is_evaluated(instruction: Instruction) -> Bool {
  instruction is :binary(_, _, _, _) | :extract(_, _) | :move(_) | :select(_, _, _)
}

// If what's known of the operands is true, so is what's known of the result.
pub proof fn evaluation_is_right(instruction: Instruction, facts: [Known], run: Run) {
  require is_evaluated(instruction), operands_fit(facts, run.words, instruction)
  claim evaluate(instruction, facts).admits(run.result(instruction))

  match instruction {
    :binary(operator, width, a, b) => {
      spec o = Operands {
        x: word_of(run.words, a),
        y: word_of(run.words, b),
        a: facts[Int(a)],
        b: facts[Int(b)],
      }

      a_true_fact_is_reached(o.a, o.x)
      known_bits_are_right(operator, width, o)
    }
    :extract(_, a) => a_true_fact_is_reached(facts[Int(a)], word_of(run.words, a))
    :select(condition, a, b) => {
      spec o = Operands {
        x: word_of(run.words, a),
        y: word_of(run.words, b),
        a: facts[Int(a)],
        b: facts[Int(b)],
      }

      known_bits_of_a_select_are_right(facts[Int(condition)], word_of(run.words, condition), o)
    }
    else => {}
  }
}

proof fn a_true_fact_is_reached(known: Known, word: u64) {
  require known.admits(word)
  claim not known.is_unreached()
}

// Knowing less of the operands never means knowing more of the result, even if one is unreached.
pub proof fn evaluation_is_monotone(instruction: Instruction, loose: [Known], tight: [Known]) {
  require is_evaluated(instruction), instruction.reads_before(loose.size), loose.size == tight.size
  require every at in 0..loose.size { loose[at].covers(tight[at]) }
  claim evaluate(instruction, loose).covers(evaluate(instruction, tight))

  match instruction {
    :binary(operator, width, a, b) => binary_facts_are_monotone(
      operator,
      width,
      loose[Int(a)],
      loose[Int(b)],
      tight[Int(a)],
      tight[Int(b)],
    )
    :extract(field, a) => field_facts_are_monotone(field, loose[Int(a)], tight[Int(a)])
    :select(condition, a, b) => choices_are_monotone(
      loose[Int(condition)],
      loose[Int(a)],
      loose[Int(b)],
      tight[Int(condition)],
      tight[Int(a)],
      tight[Int(b)],
    )
    else => {}
  }
}

proof fn binary_facts_are_monotone(
  operator: Operator,
  width: Width,
  a: Known,
  b: Known,
  c: Known,
  d: Known,
) {
  require a.covers(c), b.covers(d)
  claim binary_fact(operator, width, a, b).covers(binary_fact(operator, width, c, d))

  reached_stays_reached(a, c)
  if not c.is_unreached() and not d.is_unreached() {
    results_are_monotone(operator, width, a, b, c, d)
  }
}

proof fn field_facts_are_monotone(field: Field, a: Known, c: Known) {
  require a.covers(c)
  claim field_fact(field, a).covers(field_fact(field, c))

  extraction_is_monotone(field, a, c)
}

proof fn choices_are_monotone(
  condition: Known,
  a: Known,
  b: Known,
  tight_condition: Known,
  c: Known,
  d: Known,
) {
  require condition.covers(tight_condition), a.covers(c), b.covers(d)
  claim known_choice(condition, a, b).covers(known_choice(tight_condition, c, d))

  merging_is_monotone(
    if condition.max() != 0 { a } else { unreached },
    if condition.min() == 0 { b } else { unreached },
    if tight_condition.max() != 0 { c } else { unreached },
    if tight_condition.min() == 0 { d } else { unreached },
  )
}

proof fn merging_is_monotone(a: Known, b: Known, c: Known, d: Known) {
  require a.covers(c), b.covers(d)
  claim a.merge(b).covers(c.merge(d)) by bits
}

proof fn reached_stays_reached(loose: Known, tight: Known) {
  require loose.covers(tight)
  claim if loose.is_unreached() { tight.is_unreached() } by bits
}

// It goes down whenever a fact loses a bit.
pub spec fn amount_known(facts: [Known]) -> Int {
  claim result >= 0

  facts.sum(fact => weight(fact))
}

spec fn weight(fact: Known) -> Int { Int(fact.zeros) + Int(fact.ones) + Int(fact.repeats) }

pub proof fn merging_says_less(fact: Known, other: Known) {
  claim fact.merge(other) == fact or weight(fact.merge(other)) < weight(fact)
}
