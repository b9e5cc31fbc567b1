// Replaces each instruction with the cheapest that gets its needed bits right.
//
// The choices are made during the backward pass, so that each one passes on what it relies on.
// Every value of the new function then agrees with the old one's in its needed bits. The known bits
// describe the old function, and may not hold of the new one.

import ./backward { find_needed }
import ./combine { Extraction, as_extraction }
import ./forward { find_known }
import ../machine/compact { compact }
import ../machine/ssa { Function, Instruction }
import ../rules/known { Known }
import ../rules/narrowing { narrowest_field, narrowest_width, width_holding, without_sign }
import ../rules/redundancy { keeps_left, keeps_operand, keeps_right, restores_source }

pub fn simplify(function: Function) -> Function { compact(function, choose_all(function)) }

fn choose_all(function: Function) -> List<Instruction> {
  known = find_known(function)
  var chosen = copy function.code
  _ = find_needed(function, known, (at, needed) => {
    chosen[at] = cheapest(function.code, known, at, needed)
    chosen[at]
  })

  chosen
}

fn cheapest(code: [Instruction], known: [Known], at: Int, needed: u64) -> Instruction {
  (instruction, outcome) = (code[at], known[at])
  if instruction.is_preset() or not instruction.has_result() { return instruction }

  // This also deletes dead code, which has no needed bits.
  if needed & ~outcome.mask() == 0 { return :constant(outcome.ones) }

  live = needed & ~outcome.zeros
  match instruction {
    :binary(operator, width, a, b) => {
      (left, right) = (known[Int(a)], known[Int(b)])
      if keeps_left(operator, width, left, right, needed) { return :move(a) }
      if keeps_right(operator, width, left, right, needed) { return :move(b) }
      if operator is :shift_left
          and right.constant() is some(amount)
          and as_extraction(code, code[Int(a)]) is some(Extraction { field, source })
          and restores_source(field, width, amount, known[Int(source)], outcome, needed) {
        return :move(source)
      }

      simpler = without_sign(operator, width, left, right, needed)
      :binary(simpler, narrowest_width(simpler, width, left, right, live), a, b)
    }
    :extract(field, a) if keeps_operand(field, known[Int(a)], needed) => :move(a)
    :extract(field, a) => :extract(narrowest_field(field, live), a)
    :load(_, address) => :load(width_holding(live), address)
    :select(condition, a, _) if known[Int(condition)].min() != 0 => :move(a)
    :select(condition, _, b) if known[Int(condition)].max() == 0 => :move(b)
    else => instruction
  }
}
