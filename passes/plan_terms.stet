// The terms in which `Chooser.choose` states its claims.

part of simplify

// The instruction that `compact` will put in this one's place, or none if the plan makes no sense.
spec fn Chooser.planned(self, at: Size) -> Instruction? {
  (instruction, fate) = (try @code.get(at), try @fates.get(at))
  match (instruction, fate) {
    (_, :constant) => :constant((try @known.get(at)).ones)
    (_, :left | :right | :source) => :move(try moved_value(@code, instruction, fate))
    (:binary(operator, _, a, b), _) =>
      :binary(planned_operator(operator, fate), try @widths.get(at), a, b)
    (:extract(field, a), _) => {
      extent = planned_extent(field, fate, try @widths.get(at))
      if extent < field.length { return none }
      :extract(Field { ..field, extent }, a)
    }
    (:load(_, address), _) => :load(try @widths.get(at), address)
    else => instruction
  }
}

spec fn moved_value(code: [Instruction], instruction: Instruction, fate: Fate) -> Value? {
  match (instruction, fate) {
    (:move(a) | :binary(_, _, a, _) | :extract(_, a) | :select(_, a, _), :left) => a
    (:binary(_, _, _, b) | :select(_, _, b), :right) => b
    (:binary(_, _, a, _), :source) => (try as_extraction(code, try code.get(Int(a)))).source
    else => none
  }
}

// Whether all that has changed is one instruction's plan, and that more bits are needed.
spec fn Chooser.has_only_planned(self, before: Chooser, at: Size) -> Bool {
  @code == before.code
    and @known == before.known
    and only_grew(before.demand.needed, @demand.needed)
    and @demand.has_progressed(before.demand)
    and every other: Size {
      other == at
        or (@fates.get(other) == before.fates.get(other)
          and @widths.get(other) == before.widths.get(other))
    }
}

// Whether the list of moves has been given the one that's now planned, if that's new, and no other.
spec fn Chooser.has_listed_the_move(self, before: Chooser, at: Size) -> Bool {
  fate = @fates.get(at) else return false
  if fate is not :left | :right | :source or before.fates.get(at) == fate {
    return @moves == before.moves
  }

  @moves.last() is some(move)
    and @moves == before.moves + [move]
    and Int(move.at) == at
    and move.fate == fate
    and @planned(at) == :move(move.source)
}

spec fn is_computation(instruction: Instruction) -> Bool {
  instruction is :move(_) | :binary(_, _, _, _) | :extract(_, _) | :select(_, _, _) | :load(_, _)
}

// Whether a run of the old function fits the facts that one instruction's choice may rely on.
spec fn is_possible(code: [Instruction], known: [Known], at: Size, runs: Runs) -> Bool {
  if at >= code.size or at >= known.size { return false }
  (run, instruction) = (Run { words: runs.before, memory: runs.memory }, code[at])
  if instruction is :load(width, _) and known[at] != known_load(width) { return false }
  if moved_value(code, instruction, :source) is some(source)
      and not fits(known, run.words, source) {
    return false
  }

  run.follows(code)
    and operands_fit(known, run.words, instruction)
    and known[at].admits(run.result(instruction))
}
