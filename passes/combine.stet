// Turns chains of shifts, masks and extractions into single extractions. No needed bit changes, and
// the instructions that are bypassed are left for simplify.stet to delete.

part proofs/chains

import ./runs { Run, word_of }
import ../machine/compact { Plan, compact }
import ../machine/operations { Field, Operator }
import ../machine/ssa { Function, Instruction, Value }
import ../machine/word { Width, all_bits }
import ../rules/fields {
  a_field_merges_with_an_operator, a_shift_or_mask_is_its_field, as_field, through_field,
  through_operator, two_fields_merge,
}

// A chain's earlier links have already been merged, so a real one is seldom more than two deep.
// Without a limit, many reads of a long chain of masks would take quadratic time.
const max_links = 4

pub data Extraction { field: Field, source: Value }

pub spec fn Extraction.instruction(self) -> Instruction { :extract(@field, @source) }

// Whether two instructions that come after `code` agree in some of their bits, for every input.
pub spec fn are_equivalent(
  code: [Instruction],
  first: Instruction,
  second: Instruction,
  bits: u64,
) -> Bool {
  every run: Run {
    if run.follows(code) { run.result(first) & bits == run.result(second) & bits }
  }
}

// Carries out a plan, and combines the instructions as they're placed.
pub simd fn combine(take function: Function, take plan: Plan) -> Function {
  compacted = compact(
    function,
    plan,
    watch: (_, _) => {},
    revise: (edit code, instruction, needed) => {
      may_extend_a_chain(code, instruction) and combine_last(edit code, needed)
    },
  )

  take compacted.function
}

inline fn may_extend_a_chain(code: [Instruction], instruction: Instruction) -> Bool {
  match instruction {
    :extract(_, source) => may_be_link(code[Int(source)])
    :binary(:shift_left | :shift_right | :shift_right_signed, _, source, _) =>
      may_be_link(code[Int(source)])
    :binary(:bit_and, _, a, _) => may_be_link(code[Int(a)]) or code[Int(a)] is :constant(_)
    else => false
  }
}

inline fn may_be_link(instruction: Instruction) -> Bool {
  instruction is :move(_)
    | :extract(_, _)
    | :binary(:bit_and | :shift_left | :shift_right | :shift_right_signed, _, _, _)
}

// Returns true if the last instruction has become a move.
simd fn combine_last(edit code: [Instruction], needed: u64) -> Bool {
  spec end = old code.size - 1

  // Only the last instruction changes, and it computes the same needed bits.
  claim code[..end] == (old code)[..end]
  claim are_equivalent(code[..end], code[end], (old code)[end], needed)
  claim if (old code)[end] is not :move(_) { result == (code[end] is :move(_)) }

  last = code.size - 1
  var extraction = as_extraction(code[..last], code[last]) else return false
  for _ in 0..max_links {
    invariant are_equivalent(code[..last], extraction.instruction(), (old code)[last], needed)

    inner = extraction.source
    extraction = look_through(code[..last], extraction, needed) else break

    // If the whole chain extracts what its first link does, the rest did nothing.
    if as_extraction(code[..last], code[Int(inner)]) == extraction {
      proof a_move_is_its_source(code[..last], inner)
      code[last] = :move(inner)
      return true
    }

    code[last] = :extract(extraction.field, extraction.source)
  }

  false
}

pub inline fn as_extraction(code: [Instruction], instruction: Instruction) -> Extraction? {
  claim if result is some(found) {
    are_equivalent(code, found.instruction(), instruction, all_bits)
  }

  if instruction is :extract(field, source) { return Extraction { field, source } }
  link = try with_constant(code, instruction)
  proof a_link_is_its_field(code, instruction, link)
  Extraction { field: try as_field(link.operator, link.width, link.constant), source: link.source }
}

inline fn look_through(code: [Instruction], outer: Extraction, needed: u64) -> Extraction? {
  claim if result is some(found) {
    are_equivalent(code, found.instruction(), outer.instruction(), needed)
  }

  inner = code[Int(outer.source)]
  if inner is :move(source) { return Extraction { ..outer, source } }
  if inner is :extract(field, source) {
    proof a_field_merges(code, outer, field, source, needed)
    return Extraction { field: try through_field(outer.field, field, needed), source }
  }

  link = try with_constant(code, inner)
  proof a_link_merges(code, outer, link, needed)
  merged = try through_operator(outer.field, link.operator, link.width, link.constant, needed)
  Extraction { field: merged, source: link.source }
}

// An operator that's applied to a value and a constant, in that order.
type Link { operator: Operator, width: Width, source: Value, constant: u64 }

inline fn with_constant(code: [Instruction], instruction: Instruction) -> Link? {
  claim if result is some(link) { stands_for(code, link, instruction) }

  :binary(operator, width, a, b) = instruction else return none
  if code[Int(b)] is :constant(constant) { return Link { operator, width, source: a, constant } }
  if operator is :bit_and and code[Int(a)] is :constant(constant) {
    return Link { operator, width, source: b, constant }
  }

  none
}
