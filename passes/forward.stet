// Pushes facts about known bits forward through a function.

import graph { Graph }

import ./worklist { Worklist }
import ../machine/ssa { Function, Instruction }
import ../rules/known { Known, exactly, from_masks, unknown, unreached }
import ../rules/results { known_choice, known_result }

// Returns what's known of each instruction's result.
//
// Each value starts as unreached, and its fact only ever loses bits. So it changes a bounded number
// of times, and each change costs one step for each use, whatever the function's shape.
pub fn find_known(function: Function) -> List<Known> {
  var facts = function.code.map(instruction => if instruction.is_preset() {
    evaluate(function, instruction, [])
  } else {
    unreached
  })

  var has_late_input = false, changed = Worklist.new(facts.size)

  // One sweep settles everything but the phis whose inputs come after them.
  for at, instruction in function.code {
    facts[at] = evaluate(function, instruction, facts)
    :phi(phi) = instruction else continue
    for input in function.inputs(phi) {
      if Int(input.value) > at {
        changed.add(Int(input.value))
        has_late_input = true
      }
    }
  }

  if has_late_input { settle(function, edit changed, edit facts) }
  facts
}

// Taking the earliest change first lets a loop settle before the code after it is looked at again.
fn settle(function: Function, edit changed: Worklist, edit facts: [Known]) {
  users = Graph
    .of(function.code, (edit operands, instruction) => {
      function.each_operand(instruction, operand => operands.add(Int(operand)))
    })
    .reversed()

  while changed.pop_first() is some(at) {
    for user in users.successors(at) {
      // A phi takes in just the input that changed, or a wide one would take quadratic time.
      instruction = function.code[user]
      latest = if instruction is :phi(_) {
        facts[at]
      } else {
        evaluate(function, instruction, facts)
      }

      merged = facts[user].merge(latest)
      if merged != facts[user] {
        facts[user] = merged
        changed.add(user)
      }
    }
  }
}

fn evaluate(function: Function, instruction: Instruction, facts: [Known]) -> Known {
  match instruction {
    :constant(word) => exactly(word)
    :move(a) => facts[Int(a)]
    :binary(operator, width, a, b) => {
      (left, right) = (facts[Int(a)], facts[Int(b)])
      if left.is_unreached() or right.is_unreached() { return unreached }
      known_result(operator, width, left, right)
    }
    :extract(field, a) => if facts[Int(a)].is_unreached() {
      unreached
    } else {
      facts[Int(a)].extract(field)
    }
    :select(condition, a, b) => known_choice(facts[Int(condition)], facts[Int(a)], facts[Int(b)])
    :load(width, _) => from_masks(~width.mask, 0)
    :phi(phi) => {
      var known = unreached
      for input in function.inputs(phi) { known = known.merge(facts[Int(input.value)]) }
      known
    }
    :parameter | :store(_, _, _) | :label(_) | :jump(_) | :branch(_, _, _) | :ret(_) => unknown
  }
}
