// Replaces each instruction with the cheapest that gets its needed bits right.
//
// The choices are made during a backward pass, so that each one passes on what it relies on. Every
// value of the new function then agrees with the old one's in its needed bits. The known bits
// describe the old function, and may not hold of the new one.

part plan_terms, proofs/choices

import ./backward { BackwardPass, Demand, Turn, only_grew, sweep_backward }
import ./combine { Extraction, as_extraction, combine }
import ./forward { Findings, find_known }
import ./proofs/supplies { is_supplied, supplies_suffice }
import ./runs { Run, Runs, computed, fits, has_needs, operands_fit, word_of }
import ../machine/compact {
  Compacted, Fate, Move, Plan, compact_and_find_uses, planned_extent, planned_operator,
}
import ../machine/operations { Field, Operator }
import ../machine/prune { needs_pruning, pruned }
import ../machine/ssa { Function, Instruction, Value }
import ../machine/uses { Uses }
import ../machine/word { Width, all_bits, low_bits }
import ../rules/known { Known }
import ../rules/narrowing { narrowest_field, narrowest_width, width_holding, without_sign }
import ../rules/needs { field_needs, operand_needs }
import ../rules/proofs/bits { agreement_chains }
import ../rules/proved as laws { Operands }
import ../rules/redundancy { keeps_left, keeps_operand, keeps_right, restores_source }
import ../rules/results { known_load }

// The two rounds differ only in what else they do as they carry out the plan.
pub fn simplify_and_combine(function: Function) -> Function {
  (smaller, plan) = prune_and_plan(function)
  combine(smaller else function, plan)
}

pub fn simplify_and_find_uses(take function: Function) -> (Compacted, Uses) {
  (smaller, plan) = prune_and_plan(function)
  compact_and_find_uses(smaller else function, plan)
}

// If there's anything to prune, this returns the pruned function, and the plan is for that.
fn prune_and_plan(function: Function) -> (Function?, Plan) {
  findings = find_known(function)
  smaller = if needs_pruning(function, findings.flow) {
    pruned(function, findings.flow)
  } else {
    none
  }

  plan = choose_all(smaller else function, findings)
  (smaller, plan)
}

simd fn choose_all(function: Function, take findings: Findings) -> Plan {
  require findings.known.size >= function.code.size

  code = function.code[..]
  findings.known.truncate(code.size)
  var chooser = Chooser {
    code,
    known: take findings.known,
    fates: List.filled(code.size, Fate.kept),
    widths: List.filled(code.size, Width.w8),
    demand: Demand.new(code.size),
  }

  sweep_backward(function, edit findings.readings, edit chooser)

  // A constant's needed bits are finished with, so its number takes their place.
  Chooser { known, fates, widths, moves, demand, .. } = take chooser
  var words = take demand.needed
  for at, fact in known[..code.size] {
    // A branch here would be hard to predict.
    words[at] ^= (words[at] ^ fact.ones) * u64(fates[at] is :constant)
  }

  Plan { fates, words, widths, moves }
}

type Chooser {
  code: [Instruction],
  known: List<Known>,  // In the block of the instruction that's being chosen.
  fates: List<Fate>,
  widths: List<Width>,
  moves: List<Move> = [],
  demand: Demand,
}

Chooser is BackwardPass {
  inline fn visit(edit self, function: Function, at: Size, turn: Turn) {
    @choose(function, at, turn)
  }

  inline fn swap_fact(edit self, value: Value, edit fact: Known) {
    swap(edit @known[Int(value)], edit fact)
  }

  inline fn pop_grown(edit self) -> Size? { @demand.pop_grown() }
  spec fn demand_so_far(self) -> Demand { @demand }
}

inline fn Chooser.choose(edit self, function: Function, at: Size, turn: Turn) {
  spec instruction = old @code[at]
  spec needed = old @demand.needed[at]

  // The new instruction gets the old one's needed bits right, however its operands change in the
  // bits that it leaves unneeded, and even if they then no longer fit what was known of them.
  claim if is_computation(instruction) {
    @planned(at) is some(new) and every runs: Runs {
      if is_possible(@code, @known, at, runs) and runs.agree(@demand.needed) {
        runs.keep_bits(instruction, new, needed)
      }
    }
  } by {
    following_the_rules_is_safe(self, at, needed)
  }

  claim every runs: Runs {
    if not instruction.has_result() and runs.agree(@demand.needed) { runs.keep_effect(instruction) }
  } by {
    supplies_suffice(instruction, @known, @demand.needed, needed, runs)
  }

  claim if not instruction.has_result() or instruction is :parameter { @fates == old @fates }

  claim if instruction is :phi(phi) {
    if @fates[at] is :constant {
      needed & ~@known[at].mask() == 0
    } else {
      @fates[at] is :kept
        and every input in function.inputs(phi) { has_needs(@demand.needed, input.value, needed) }
    }
  }

  claim @has_only_planned(old self, at)
  claim if is_computation(instruction) {
    @has_listed_the_move(old self, at)
  } else {
    @moves == old @moves
  }

  match @code[at] {
    :constant(_) => @fates[at] = :constant
    :parameter | :label(_) | :jump(_) => {}
    :store(width, address, a) => {
      @demand.add(address, all_bits, turn)
      @demand.add(a, width.mask, turn)
    }
    :branch(a, _, _) | :ret(a) => @demand.add(a, all_bits, turn)

    // Each common operator gets its own copy of the rules, with the other cases folded away.
    :binary(operator, width, a, b) => match operator {
      :add => @choose_binary(at, :add, width, a, b, turn)
      :subtract => @choose_binary(at, :subtract, width, a, b, turn)
      :multiply => @choose_binary(at, :multiply, width, a, b, turn)
      :bit_and => @choose_binary(at, :bit_and, width, a, b, turn)
      :bit_or => @choose_binary(at, :bit_or, width, a, b, turn)
      :bit_xor => @choose_binary(at, :bit_xor, width, a, b, turn)
      :shift_left => @choose_binary(at, :shift_left, width, a, b, turn)
      :shift_right => @choose_binary(at, :shift_right, width, a, b, turn)
      :shift_right_signed => @choose_binary(at, :shift_right_signed, width, a, b, turn)
      :less => @choose_binary(at, :less, width, a, b, turn)
      else => @choose_binary(at, operator, width, a, b, turn)
    }
    :extract(field, a) => @choose_extraction(at, field, a, turn)
    :load(_, address) => @choose_load(at, address, turn)
    :phi(phi) => if not @becomes_constant(at) {
      @fates[at] = :kept
      @demand.add_to_inputs(at, function.inputs(phi), turn)
    }
    :move(a) => if not @becomes_constant(at) { @replace(at, :left, a, turn) }
    :select(condition, a, b) => @choose_select(at, condition, a, b, turn)
  }

  prove if is_computation(instruction) { @follows_the_rules(at, needed) }
}

inline fn Chooser.choose_binary(
  edit self,
  at: Size,
  operator: Operator,
  width: Width,
  a: Value,
  b: Value,
  turn: Turn,
) {
  claim @has_only_planned(old self, at)
  claim if @code.get(at) == :binary(operator, width, a, b) {
    @follows_the_rules(at, old @demand.needed[at]) and @has_listed_the_move(old self, at)
  }

  if @becomes_constant(at) { return }
  (left, right, needed) = (@known[Int(a)], @known[Int(b)], @needed(at))
  if keeps_left(operator, width, left, right, needed) { return @replace(at, :left, a, turn) }
  if keeps_right(operator, width, left, right, needed) { return @replace(at, :right, b, turn) }
  if operator is :shift_left
      and right.constant() is some(amount)
      and as_extraction(@code, @code[Int(a)]) is some(Extraction { field, source })
      and restores_source(field, width, amount, @known[Int(source)], @known[at], needed) {
    return @replace(at, :source, source, turn)
  }

  simpler = without_sign(operator, width, left, right, needed)
  narrower = narrowest_width(simpler, width, left, right, @live(at))
  needs = operand_needs(simpler, narrower, left, right, needed)
  @keep(at, narrower, simpler != operator)
  @demand.add(a, needs.left, turn)
  @demand.add(b, needs.right, turn)
}

inline fn Chooser.choose_extraction(edit self, at: Size, field: Field, a: Value, turn: Turn) {
  claim @has_only_planned(old self, at)
  claim if @code.get(at) == :extract(field, a) {
    @follows_the_rules(at, old @demand.needed[at]) and @has_listed_the_move(old self, at)
  }

  if @becomes_constant(at) { return }
  if keeps_operand(field, @known[Int(a)], @needed(at)) { return @replace(at, :left, a, turn) }
  narrower = narrowest_field(field, @live(at))
  proof the_plan_holds_the_field(field, @live(at))
  @keep(at, width_holding(low_bits(narrower.extent)), not narrower.is_signed())
  @demand.add(a, field_needs(narrower, @needed(at)), turn)
}

inline fn Chooser.choose_load(edit self, at: Size, address: Value, turn: Turn) {
  claim @has_only_planned(old self, at)
  claim if @code.get(at) is some(:load(_, operand)) and operand == address {
    @follows_the_rules(at, old @demand.needed[at]) and @has_listed_the_move(old self, at)
  }

  if @becomes_constant(at) { return }
  @keep(at, width_holding(@live(at)))
  @demand.add(address, all_bits, turn)
}

inline fn Chooser.choose_select(
  edit self,
  at: Size,
  condition: Value,
  a: Value,
  b: Value,
  turn: Turn,
) {
  claim @has_only_planned(old self, at)
  claim if @code.get(at) == :select(condition, a, b) {
    @follows_the_rules(at, old @demand.needed[at]) and @has_listed_the_move(old self, at)
  }

  if @becomes_constant(at) { return }
  if @known[Int(condition)].min() != 0 { return @replace(at, :left, a, turn) }
  if @known[Int(condition)].max() == 0 { return @replace(at, :right, b, turn) }
  @fates[at] = :kept
  @demand.add(condition, all_bits, turn)
  @demand.add(a, @needed(at), turn)
  @demand.add(b, @needed(at), turn)
}

inline fn Chooser.needed(self, at: Size) -> u64 { @demand.needed[at] }

// The needed bits that aren't known to be zero.
inline fn Chooser.live(self, at: Size) -> u64 { @needed(at) & ~@known[at].zeros }

// This also deletes dead code, which has no needed bits.
inline fn Chooser.becomes_constant(edit self, at: Size) -> Bool {
  if @needed(at) & ~@known[at].mask() != 0 { return false }
  @fates[at] = :constant
  true
}

inline fn Chooser.keep(edit self, at: Size, width: Width, loses_sign: Bool = false) {
  @fates[at] = if loses_sign { :unsigned } else { :kept }
  @widths[at] = width
}

inline fn Chooser.replace(edit self, at: Size, fate: Fate, source: Value, turn: Turn) {
  if @fates[at] != fate { @moves.push(Move { at: Value(at), source, fate }) }
  @fates[at] = fate
  @demand.add(source, @needed(at), turn)
}
