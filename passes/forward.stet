// Pushes facts about known bits forward through a function.
//
// Each value starts as unreached, and its fact only ever loses bits. The rules are monotone, so the
// facts end up the same in whatever order they're worked out, and a bit that's sure to be lost can
// be dropped early.

import graph { Graph }

import ./cycles { Tag, skip_ahead, step_counter }
import ./worklist { Worklist }
import ../machine/ssa { Function, Incoming, Instruction, Value }
import ../rules/known { Known, exactly, from_masks, unknown, unreached }
import ../rules/results { known_choice, known_result }

// A phi is open from when the sweep passes it until its last input has been computed.
type OpenPhi { at: Size, tag: Tag }

// Returns what's known of each instruction's result.
//
// One sweep settles all that doesn't depend on an open phi. The rest is gone over again as soon as
// no phi is open, so that the code after a loop sees its final facts.
pub simd fn find_known(function: Function) -> List<Known> {
  code = function.code[..]
  var facts = List.filled(code.size, unknown), tags = List.filled(code.size, Tag(0))
  var unsettled = List.filled(code.size, u32(0)), unsettled_count: Size = 0
  var open = List<OpenPhi>(), last_input = 0
  for at, instruction in code {
    var tag = Tag(0)
    facts[at] = match instruction {
      :phi(phi) => {
        start = start_phi(code, at, function.inputs(phi), edit facts, tags)
        tag = start.tag
        if start.last_input > at {
          own = Tag(1) << (open.size % 8)
          open.push(OpenPhi { at, tag: own })
          (tag, last_input) = (tag | own, max(last_input, start.last_input))
        }

        start.known
      }
      :jump(_) | :branch(_, _, _) | :ret(_) => {
        if not open.is_empty() and at > last_input {
          settle(function, open, unsettled[..unsettled_count], tags, edit facts)
          for value in unsettled[..unsettled_count] { tags[value] = 0 }
          open.clear()
          unsettled_count = 0
        }

        continue
      }
      else => evaluate(instruction, operand => {
        tag |= tags[Int(operand)]
        facts[Int(operand)]
      })
    }

    tags[at] = tag
    unsettled[unsettled_count] = u32(at)
    unsettled_count += Int(tag != 0)
  }

  facts
}

// `last_input` is after the phi if that has to stay open.
type Start { known: Known, tag: Tag = 0, last_input: Size = 0 }

inline fn start_phi(
  code: [Instruction],
  at: Size,
  inputs: [Incoming],
  edit facts: [Known],
  tags: [Tag],
) -> Start {
  var start = Start { known: unreached }, late_count = 0
  for input in inputs {
    source = Int(input.value)
    if source >= at {
      if code[source] is :constant(word) {
        facts[source] = exactly(word)
      } else if code[source] is not :parameter {
        start.last_input = max(start.last_input, source)
        late_count += 1
        continue
      }
    }

    start.known = start.known.merge(facts[source])
    start.tag |= tags[source]
  }

  if start.known == unknown { return Start { known: unknown } }
  if late_count == 1
      and start.tag == 0
      and step_counter(code, Value(at), start.known, code[start.last_input]) is some(known) {
    return Start { known }
  }

  start
}

// Sweeping is the quickest way to settle a few values, or many that need only a few sweeps.
const sweeps_for_any_size = 3
const steps_for_sweeps = 1024

simd fn settle(
  function: Function,
  open: [OpenPhi],
  unsettled: [u32],
  tags: [Tag],
  edit facts: [Known],
) {
  var sweeps = 0
  while sweeps < sweeps_for_any_size or sweeps * unsettled.size < steps_for_sweeps {
    var has_changed = false
    for phi in open {
      merged = merge_inputs(function, phi.at, facts)
      if merged != facts[phi.at] {
        facts[phi.at] = skip_ahead(function, phi.at, phi.tag, merged, facts, tags)
        has_changed = true
      }
    }

    if not has_changed { return }
    for at in unsettled {
      facts[at] = if function.code[at] is :phi(_) {
        merge_inputs(function, at, facts)
      } else {
        evaluate(function.code[at], operand => facts[Int(operand)])
      }
    }

    sweeps += 1
  }

  follow_changes(function, unsettled, tags, edit facts)
}

inline fn merge_inputs(function: Function, at: Size, facts: [Known]) -> Known {
  :phi(phi) = function.code[at] else panic("only a phi has inputs")
  var known = facts[at]
  for input in function.inputs(phi) { known = known.merge(facts[Int(input.value)]) }
  known
}

// A fact changes a bounded number of times, and here each change costs one step for each use,
// whatever the function's shape. Taking the earliest first lets an inner loop settle before the
// code after it is looked at again.
simd fn follow_changes(function: Function, unsettled: [u32], tags: [Tag], edit facts: [Known]) {
  first = Int(unsettled[0])
  size = Int(unsettled[unsettled.size - 1]) + 1 - first
  users = Graph
    .filled_by(size, (edit operands, offset) => {
      if tags[first + offset] == 0 { return }
      function.each_operand(function.code[first + offset], operand => {
        if tags[Int(operand)] != 0 { operands.add(Int(operand) - first) }
      })
    })
    .reversed()

  var changed = Worklist.new(size)
  for at in unsettled {
    if function.code[at] is not :phi(_) { continue }
    facts[at] = merge_inputs(function, at, facts)
    changed.add(at - first)
  }

  while changed.pop_first() is some(offset) {
    for user in users.successors(offset) {
      // A phi takes in just the input that changed, or a wide one would take quadratic time.
      (at, instruction) = (first + user, function.code[first + user])
      latest = if instruction is :phi(_) {
        facts[at].merge(facts[first + offset])
      } else {
        evaluate(instruction, operand => facts[Int(operand)])
      }

      if latest != facts[at] {
        facts[at] = latest
        changed.add(user)
      }
    }
  }
}

// Only asks about the operands that the result depends on.
inline fn evaluate(instruction: Instruction, fact_of: fn(Value) -> Known) -> Known {
  match instruction {
    :constant(word) => exactly(word)
    :move(a) => fact_of(a)
    :binary(operator, width, a, b) => {
      (left, right) = (fact_of(a), fact_of(b))
      if left.is_unreached() or right.is_unreached() { return unreached }
      known_result(operator, width, left, right)
    }
    :extract(field, a) => {
      source = fact_of(a)
      if source.is_unreached() { unreached } else { source.extract(field) }
    }
    :select(condition, a, b) => known_choice(fact_of(condition), fact_of(a), fact_of(b))
    :load(width, _) => from_masks(~width.mask, 0)
    :phi(_) => panic("the caller merges a phi's inputs")
    :parameter | :store(_, _, _) | :label(_) | :jump(_) | :branch(_, _, _) | :ret(_) => unknown
  }
}
