// Pushes facts about known bits forward through a function.
//
// Each value starts as unreached, and its fact only ever loses bits. The rules are monotone, so the
// facts end up the same in whatever order they're worked out, and a bit that's sure to be lost can
// be dropped early.

part proofs/evaluation

import graph { Graph }
import masks

import ./cycles { Tag, skip_ahead, step_counter, survives_step }
import ./runs { Run, operands_fit, word_of }
import ./worklist { Worklist }
import ../machine/operations { Field, Operator }
import ../machine/word { Width }
import ../machine/ssa { Function, Incoming, Instruction, Value }
import ../rules/known { Known, exactly, unknown, unreached }
import ../rules/proved { Operands, known_bits_are_right, known_bits_of_a_select_are_right }
import ../rules/results {
  extraction_is_monotone, known_choice, known_load, known_result, results_are_monotone,
}

// A phi is open from when the sweep passes it until its last input has been computed.
type OpenPhi { at: Size, tag: Tag }

// Returns what's known of each instruction's result.
//
// One sweep settles all that doesn't depend on an open phi. The rest is gone over again as soon as
// no phi is open, so that the code after a loop sees its final facts.
pub simd fn find_known(function: Function) -> List<Known> {
  code = function.code[..]
  var facts = List.filled(code.size, unknown), tags = List.filled(code.size, Tag(0))
  var loops = Loops {}
  for at, instruction in code {
    match instruction {
      :constant(word) => facts[at] = exactly(word)
      :binary(operator, width, a, b) => {
        tags[at] = tags[Int(a)] | tags[Int(b)]
        facts[at] = binary_fact(operator, width, facts[Int(a)], facts[Int(b)])
      }
      :extract(field, a) => {
        tags[at] = tags[Int(a)]
        facts[at] = field_fact(field, facts[Int(a)])
      }
      :load(width, _) => facts[at] = known_load(width)
      :move(a) => (tags[at], facts[at]) = (tags[Int(a)], facts[Int(a)])
      :select(condition, a, b) => {
        tags[at] = tags[Int(condition)] | tags[Int(a)] | tags[Int(b)]
        facts[at] = known_choice(facts[Int(condition)], facts[Int(a)], facts[Int(b)])
      }
      :parameter | :store(_, _, _) | :label(_) => {}
      :phi(phi) => loops.start_phi(code, at, function.inputs(phi), edit facts, edit tags)
      :jump(_) | :branch(_, _, _) | :ret(_) => if loops.last_input is some(last) and at > last {
        loops.close(function, at, edit facts, edit tags)
      }
    }
  }

  facts
}

type Loops {
  open: List<OpenPhi> = [],
  last_input: u32? = none,    // Of any open phi.
  unsettled: List<u32> = [],  // It's only kept to reuse its memory.
}

simd fn Loops.start_phi(
  edit self,
  code: [Instruction],
  at: Size,
  inputs: [Incoming],
  edit facts: [Known],
  edit tags: [Tag],
) {
  // No input is overlooked. Unless nothing is known of the phi, it takes in an early one's fact and
  // tags. It waits for a late one, or else that's a counter's step, which keeps its fact true.
  claim if code.get(at) is some(:phi(_))
      and (old facts).get(at) == unknown
      and facts[at] != unknown {
    every input in inputs {
      if is_late(code, at, input.value) {
        Int(input.value) == at
          or @waits_for(at, input.value)
          or survives_step(code, Value(at), facts[at], code[Int(input.value)])
      } else {
        takes_in(facts[at], tags.get(at) else 0, code, at, old facts, old tags, input.value)
      }
    }
  }

  var known = unreached, tag = Tag(0), late_count = 0, last_input = u32(0)
  for i, input in inputs {
    invariant late_count > 0 or last_input == 0
    invariant every done in inputs[..i] {
      if is_late(code, at, done.value) {
        u32(done.value) <= last_input
          and late_count > 0
          and (late_count > 1 or u32(done.value) == last_input)
      } else {
        takes_in(known, tag, code, at, old facts, tags, done.value)
      }
    }

    invariant every other in 0..facts.size {
      facts[other] == (old facts)[other] or (other >= at and code.get(other) is some(:constant(_)))
    }

    source = Int(input.value)
    if source >= at {
      if code[source] is :constant(word) {
        facts[source] = exactly(word)
      } else if code[source] is not :parameter {
        last_input = max(last_input, u32(input.value))
        late_count += 1
        continue
      }
    }

    known = known.merge(facts[source])
    tag |= tags[source]
  }

  if known == unknown { return }
  if late_count == 1
      and tag == 0
      and step_counter(code, Value(at), known, code[last_input]) is some(final) {
    facts[at] = final
    return
  }

  if last_input > at {
    own = Tag(1) << (@open.size % 8)
    @open.push(OpenPhi { at, tag: own })
    @last_input = max(@last_input else 0, last_input)
    tag |= own
  }

  (facts[at], tags[at]) = (known, tag)
}

spec fn is_late(code: [Instruction], phi: Size, input: Value) -> Bool {
  phi <= Int(input) < code.size and not code[Int(input)].is_preset()
}

spec fn Loops.waits_for(self, phi: Size, input: Value) -> Bool {
  @open.last() is some(open) and open.at == phi and @last_input is some(last) and last >= u32(input)
}

spec fn takes_in(
  known: Known,
  tag: Tag,
  code: [Instruction],
  phi: Size,
  facts: [Known],
  tags: [Tag],
  input: Value,
) -> Bool {
  source = Int(input)
  if source >= facts.size or source >= tags.size or tags[source] & ~tag != 0 { return false }
  known.covers(
    if source >= phi and code.get(source) is some(:constant(word)) {
      exactly(word)
    } else {
      facts[source]
    }
  )
}

simd fn Loops.close(
  edit self,
  function: Function,
  end: Size,
  edit facts: [Known],
  edit tags: [Tag],
) {
  first = @open[0].at
  @unsettled.clear()
  for start in first..end by 64 {
    var tagged = tagged_from(tags, start)
    while tagged != 0 {
      @unsettled.push(u32(start + tagged.trailing_zeros()))
      tagged &= tagged - 1
    }
  }

  settle(function, @open, @unsettled, tags, edit facts)
  tags[first..end].fill(0)
  @open.clear()
  @last_input = none
}

// Has a bit for each of the next 64 values that has a tag.
inline fn tagged_from(tags: [Tag], start: Size) -> u64 {
  if start + 64 <= tags.size { return masks.bitmask_x64(k => tags[start + k] != 0) }
  var tagged = u64(0)
  for k, tag in tags[start..] { tagged |= u64(tag != 0) << k }
  tagged
}

// Sweeping is the quickest way to settle a few values, or many that need only a few sweeps.
const sweeps_for_any_size = 3
const steps_for_sweeps = 1024

simd fn settle(
  function: Function,
  open: [OpenPhi],
  unsettled: [u32],
  tags: [Tag],
  edit facts: [Known],
) {
  require not unsettled.is_empty()

  var sweeps = 0
  while sweeps < sweeps_for_any_size or sweeps * unsettled.size < steps_for_sweeps {
    decreases steps_for_sweeps - sweeps

    var has_changed = false
    for phi in open {
      merged = merge_inputs(function, phi.at, facts)
      if merged != facts[phi.at] {
        facts[phi.at] = skip_ahead(function, phi.at, phi.tag, merged, facts, tags)
        has_changed = true
      }
    }

    if not has_changed { return }
    for at in unsettled {
      facts[at] = if function.code[at] is :phi(_) {
        merge_inputs(function, at, facts)
      } else {
        evaluate(function.code[at], facts)
      }
    }

    sweeps += 1
  }

  follow_changes(function, unsettled, tags, edit facts)
}

inline fn merge_inputs(function: Function, at: Size, facts: [Known]) -> Known {
  :phi(phi) = function.code[at] else panic("only a phi has inputs")
  var known = facts[at]
  for input in function.inputs(phi) { known = known.merge(facts[Int(input.value)]) }
  known
}

// A fact changes a bounded number of times, and here each change costs one step for each use,
// whatever the function's shape. Taking the earliest first lets an inner loop settle before the
// code after it is looked at again.
simd fn follow_changes(function: Function, unsettled: [u32], tags: [Tag], edit facts: [Known]) {
  first = Int(unsettled[0])
  size = Int(unsettled[unsettled.size - 1]) + 1 - first
  users = Graph
    .filled_by(size, (edit operands, offset) => {
      if tags[first + offset] == 0 { return }
      function.each_operand(function.code[first + offset], operand => {
        if tags[Int(operand)] != 0 { operands.add(Int(operand) - first) }
      })
    })
    .reversed()

  var changed = Worklist.new(size)
  for at in unsettled {
    if function.code[at] is not :phi(_) { continue }
    facts[at] = merge_inputs(function, at, facts)
    changed.add(at - first)
  }

  while changed.pop_first() is some(offset) {
    decreases (amount_known(facts), changed.size())

    spec (known_before, waiting) = (amount_known(facts), changed.size())
    for user in users.successors(offset) {
      invariant amount_known(facts) < known_before
        or (amount_known(facts) == known_before and changed.size() == waiting)

      // A phi takes in just the input that changed, or a wide one would take quadratic time.
      (at, instruction) = (first + user, function.code[first + user])
      new = if instruction is :phi(_) {
        facts[first + offset]
      } else {
        evaluate(instruction, facts)
      }

      // The rules are monotone, so only a phi needs this merge. But with it, the loop plainly ends.
      latest = facts[at].merge(new)
      proof merging_says_less(facts[at], new)
      if latest != facts[at] {
        facts[at] = latest
        changed.add(user)
      }
    }
  }
}

inline fn evaluate(instruction: Instruction, facts: [Known]) -> Known {
  match instruction {
    :binary(operator, width, a, b) => binary_fact(operator, width, facts[Int(a)], facts[Int(b)])
    :extract(field, a) => field_fact(field, facts[Int(a)])
    :move(a) => facts[Int(a)]
    :select(condition, a, b) => known_choice(facts[Int(condition)], facts[Int(a)], facts[Int(b)])
    else => panic("no other instruction but a phi depends on its operands' facts")
  }
}

inline fn binary_fact(operator: Operator, width: Width, a: Known, b: Known) -> Known {
  if a.is_unreached() or b.is_unreached() { return unreached }
  known_result(operator, width, a, b)
}

inline fn field_fact(field: Field, a: Known) -> Known {
  if a.is_unreached() { unreached } else { a.extract(field) }
}
