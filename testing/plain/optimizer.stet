// The whole optimizer with no shortcuts, for the tests to compare with. It prunes, simplifies,
// combines and moves loads, and each of those steps makes a new listing.

import ./analysis { Listing, plain_needed }
import ./knowledge { Knowledge, plain_known }
import ./loads { plain_move_loads }
import ./pruning { plain_prune, with_operands }
import ../../machine/operations { Field, Operator }
import ../../machine/ssa { Incoming, Inputs, Instruction, Value }
import ../../machine/word { Width }
import ../../rules/fields { as_field, through_field, through_operator }
import ../../rules/known { Known }
import ../../rules/narrowing { narrowest_field, narrowest_width, width_holding, without_sign }
import ../../rules/redundancy { keeps_left, keeps_operand, keeps_right, restores_source }

pub fn plain_optimize(listing: Listing) -> Listing {
  (first, first_needed) = simplify(listing)
  (second, needed) = simplify(combine(first, first_needed))
  moved = plain_move_loads(second, needed, listing)
  compact(moved, moved.code)
}

// Also returns the needed bits of each new value.
fn simplify(given: Listing) -> (Listing, List<u64>) {
  knowledge = plain_known(given)
  listing = plain_prune(given, knowledge.taken)
  var chosen = copy listing.code
  needs = plain_needed(
    listing,
    (value, at) => knowledge.known_at(value, at),
    (at, needed) => {
      chosen[at] = cheapest(listing.code, knowledge, at, needed)
      chosen[at]
    },
  )

  numbered = Listing { ..listing, origins: List.filled_by(chosen.size, at => Value(at)) }
  (compact(listing, chosen), compact(numbered, chosen).origins.map(at => needs[Int(at)]))
}

fn cheapest(code: [Instruction], knowledge: Knowledge, at: Int, needed: u64) -> Instruction {
  (instruction, outcome) = (code[at], knowledge.facts[at])
  if instruction.is_preset() or not instruction.has_result() { return instruction }

  // This also deletes dead code, which has no needed bits.
  if needed & ~outcome.mask() == 0 { return :constant(outcome.ones) }

  live = needed & ~outcome.zeros
  match instruction {
    :binary(operator, width, a, b) => {
      (left, right) = (knowledge.known_at(a, at), knowledge.known_at(b, at))
      if keeps_left(operator, width, left, right, needed) { return :move(a) }
      if keeps_right(operator, width, left, right, needed) { return :move(b) }
      if operator is :shift_left
          and right.constant() is some(amount)
          and as_extraction(code, code[Int(a)]) is some(Extraction { field, source })
          and restores_source(
            field,
            width,
            amount,
            knowledge.known_at(source, at),
            outcome,
            needed,
          ) {
        return :move(source)
      }

      simpler = without_sign(operator, width, left, right, needed)
      :binary(simpler, narrowest_width(simpler, width, left, right, live), a, b)
    }
    :extract(field, a) if keeps_operand(field, knowledge.known_at(a, at), needed) => :move(a)
    :extract(field, a) => :extract(narrowest_field(field, live), a)
    :load(_, address) => :load(width_holding(live), address)
    :select(condition, a, _) if knowledge.known_at(condition, at).min() != 0 => :move(a)
    :select(condition, _, b) if knowledge.known_at(condition, at).max() == 0 => :move(b)
    else => instruction
  }
}

type Extraction { field: Field, source: Value }

fn combine(listing: Listing, needed: [u64]) -> Listing {
  var code = copy listing.code
  for at in 0..code.size { code[at] = combined(code, code[at], needed[at]) }
  compact(listing, code)
}

fn combined(code: [Instruction], instruction: Instruction, needed: u64) -> Instruction {
  var extraction = as_extraction(code, instruction) else return instruction
  var best = instruction
  for _ in 0..4 {
    inner = extraction.source
    extraction = look_through(code, extraction, needed) else break

    // If the whole chain extracts what its first link does, the rest did nothing.
    if as_extraction(code, code[Int(inner)]) == extraction { return :move(inner) }
    best = :extract(extraction.field, extraction.source)
  }

  best
}

fn as_extraction(code: [Instruction], instruction: Instruction) -> Extraction? {
  if instruction is :extract(field, source) { return Extraction { field, source } }
  link = try with_constant(code, instruction)
  Extraction { field: try as_field(link.operator, link.width, link.constant), source: link.source }
}

fn look_through(code: [Instruction], outer: Extraction, needed: u64) -> Extraction? {
  inner = code[Int(outer.source)]
  if inner is :move(source) { return Extraction { ..outer, source } }
  if inner is :extract(field, source) {
    return Extraction { field: try through_field(outer.field, field, needed), source }
  }

  link = try with_constant(code, inner)
  merged = try through_operator(outer.field, link.operator, link.width, link.constant, needed)
  Extraction { field: merged, source: link.source }
}

// An operator that's applied to a value and a constant, in that order.
type Link { operator: Operator, width: Width, source: Value, constant: u64 }

fn with_constant(code: [Instruction], instruction: Instruction) -> Link? {
  :binary(operator, width, a, b) = instruction else return none
  if code[Int(b)] is :constant(constant) { return Link { operator, width, source: a, constant } }
  if operator is :bit_and and code[Int(a)] is :constant(constant) {
    return Link { operator, width, source: b, constant }
  }

  none
}

// Leaves out the moves, and places each constant where it's first used.
fn compact(listing: Listing, replacements: [Instruction]) -> Listing {
  var output = Output { replacements, origins: listing.origins }
  for at, instruction in replacements {
    if instruction is :constant(_) { continue }
    renumbered = with_operands(instruction, operand => output.position(operand))
    if renumbered is :move(source) {
      output.positions[at] = source
    } else {
      output.place(at, renumbered)
    }
  }

  for at in 0..output.listing.code.size {
    :phi(phi) = output.listing.code[at] else continue
    output.listing.code[at] = :phi(Inputs { ..phi, first: u32(output.listing.incoming.size) })
    for input in listing.inputs(phi) {
      value = output.position(input.value)
      output.listing.incoming.push(Incoming { ..input, value })
    }
  }

  Listing { ..output.listing, blocks: listing.blocks }
}

type Output {
  replacements: [Instruction],
  origins: [Value],
  listing: Listing = Listing { code: [], incoming: [], origins: [], blocks: [] },
  positions: Map<Int, Value> = Map(),
}

fn Output.position(edit self, value: Value) -> Value {
  at = Int(value)
  if not @positions.has(at) { @place(at, @replacements[at]) }
  @positions.get(at) else panic("it has been placed")
}

fn Output.place(edit self, at: Int, instruction: Instruction) {
  @positions[at] = Value(@listing.code.size)
  @listing.code.push(instruction)
  @listing.origins.push(@origins[at])
}
