// Turns chains of shifts, masks and extractions into single extractions. No value changes, and the
// instructions that are bypassed are left for simplify.stet to delete.

import ../machine/compact { compact }
import ../machine/operations { Field, Operator }
import ../machine/ssa { Function, Instruction, Value }
import ../machine/word { Width }
import ../rules/fields { as_field, through_field, through_operator }

// A chain's earlier links have already been merged, so a real one is seldom more than two deep.
// Without a limit, many reads of a long chain of masks would take quadratic time.
const max_links = 4

pub data Extraction { field: Field, source: Value }

pub fn combine(function: Function) -> Function {
  var code = copy function.code
  for at in 0..code.size { code[at] = combined(code, code[at]) }
  compact(function, code)
}

fn combined(code: [Instruction], instruction: Instruction) -> Instruction {
  var extraction = as_extraction(code, instruction) else return instruction
  var best = instruction
  for _ in 0..max_links {
    inner = extraction.source
    extraction = look_through(code, extraction) else break

    // If the whole chain extracts what its first link does, the rest did nothing.
    if as_extraction(code, code[Int(inner)]) == extraction { return :move(inner) }
    best = :extract(extraction.field, extraction.source)
  }

  best
}

pub fn as_extraction(code: [Instruction], instruction: Instruction) -> Extraction? {
  if instruction is :extract(field, source) { return Extraction { field, source } }
  link = try with_constant(code, instruction)
  Extraction { field: try as_field(link.operator, link.width, link.constant), source: link.source }
}

fn look_through(code: [Instruction], outer: Extraction) -> Extraction? {
  inner = code[Int(outer.source)]
  if inner is :move(source) { return Extraction { ..outer, source } }
  if inner is :extract(field, source) {
    return Extraction { field: try through_field(outer.field, field), source }
  }

  link = try with_constant(code, inner)
  merged = try through_operator(outer.field, link.operator, link.width, link.constant)
  Extraction { field: merged, source: link.source }
}

// An operator that's applied to a value and a constant, in that order.
type Link { operator: Operator, width: Width, source: Value, constant: u64 }

fn with_constant(code: [Instruction], instruction: Instruction) -> Link? {
  :binary(operator, width, a, b) = instruction else return none
  if code[Int(b)] is :constant(constant) { return Link { operator, width, source: a, constant } }
  if operator is :bit_and and code[Int(a)] is :constant(constant) {
    return Link { operator, width, source: b, constant }
  }

  none
}
