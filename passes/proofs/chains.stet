// Applies the laws of merged fields to a function's code.

part of combine

proof fn a_value_has_its_result(code: [Instruction], value: Value, run: Run) {
  require run.follows(code)
  claim if code.get(Int(value))
      is some(:constant(_) | :move(_) | :binary(_, _, _, _) | :extract(_, _)) {
    word_of(run.words, value) == run.result(code[Int(value)])
  }
}

proof fn a_move_is_its_source(code: [Instruction], source: Value) {
  require code.get(Int(source)) is some(:binary(_, _, _, _) | :extract(_, _))
  claim are_equivalent(code, :move(source), code[Int(source)], all_bits)
}

proof fn a_link_is_its_field(code: [Instruction], instruction: Instruction, link: Link) {
  require stands_for(code, link, instruction)
  claim if as_field(link.operator, link.width, link.constant) is some(field) {
    are_equivalent(code, :extract(field, link.source), instruction, all_bits)
  }

  if as_field(link.operator, link.width, link.constant) is some(field) {
    prove every run: Run { run.result(:extract(field, link.source)) == link.result(run) } by {
      a_shift_or_mask_is_its_field(
        link.operator,
        link.width,
        link.constant,
        word_of(run.words, link.source),
      )
    }
  }
}

spec fn Link.result(self, run: Run) -> u64 {
  @operator.apply(@width, word_of(run.words, @source), @constant)
}

spec fn stands_for(code: [Instruction], link: Link, instruction: Instruction) -> Bool {
  every run: Run {
    if run.follows(code) { run.result(instruction) == link.result(run) }
  }
}

proof fn a_field_merges(
  code: [Instruction],
  outer: Extraction,
  inner: Field,
  source: Value,
  needed: u64,
) {
  require code.get(Int(outer.source)) == :extract(inner, source)
  claim if through_field(outer.field, inner, needed) is some(field) {
    are_equivalent(code, :extract(field, source), outer.instruction(), needed)
  }

  if through_field(outer.field, inner, needed) is some(field) {
    prove every run: Run {
      if run.follows(code) {
        run.result(:extract(field, source)) & needed == run.result(outer.instruction()) & needed
      }
    } by {
      a_value_has_its_result(code, outer.source, run)
      two_fields_merge(outer.field, inner, needed, word_of(run.words, source))
    }
  }
}

proof fn a_link_merges(code: [Instruction], outer: Extraction, link: Link, needed: u64) {
  require Int(outer.source) < code.size, code[Int(outer.source)] is :binary(_, _, _, _)
  require stands_for(code, link, code[Int(outer.source)])
  claim if through_operator(outer.field, link.operator, link.width, link.constant, needed)
      is some(field) {
    are_equivalent(code, :extract(field, link.source), outer.instruction(), needed)
  }

  if through_operator(outer.field, link.operator, link.width, link.constant, needed)
      is some(field) {
    prove every run: Run {
      if run.follows(code) {
        run.result(:extract(field, link.source)) & needed
          == run.result(outer.instruction()) & needed
      }
    } by {
      a_field_merges_with_an_operator(
        outer.field,
        link.operator,
        link.width,
        link.constant,
        needed,
        word_of(run.words, link.source),
      )
    }
  }
}
