// Pushes facts about known bits forward through a function, along the sides that may be taken.
//
// Each value and block starts as unreached, and its fact only ever loses bits. The rules are
// monotone, so the facts end up the same in whatever order they're worked out, and a bit that's
// sure to be lost can be dropped early.

import graph { Graph }
import masks

import ./branches { Branches }
import ./circuit { Circuit, Input, Tag, amount_known, binary_fact, field_fact, merging_says_less }
import ./cycles { skip_ahead }
import ./readings { Readings }
import ./views { Change, Views }
import ./worklist { Worklist }
import ../machine/flow { Flow, Place }
import ../machine/ssa { Function, Instruction }
import ../machine/word { low_bits }
import ../rules/known { Known, exactly, unknown, unreached }
import ../rules/results { known_choice, known_load }

pub data Findings {
  // Of each instruction's result, and then of the circuit's other nodes. Nothing is known of a
  // result that's never computed.
  known: List<Known>,
  flow: Flow,        // It has just the sides that may be taken.
  ranks: List<u32>,  // Of each block, as the changes count them.
  changes: List<Change>,
  readings: Readings,
}

// A block that loses a way in may be left with only one, whose lessons then hold there. That takes
// another pass, which may close more ways in turn. Without a limit, that could take quadratic time.
const max_passes = 4

pub fn find_known(function: Function) -> Findings {
  var flow = Flow.of(function)
  for _ in 1..max_passes {
    findings = find_along(function, flow)
    if not findings.flow.has_lost_a_way_in(flow) { return findings }
    flow = take findings.flow
  }

  find_along(function, flow)
}

// One sweep settles all that doesn't depend on an open phi. The rest is gone over again as soon as
// no phi is open, so that the code after a loop sees its final facts.
simd fn find_along(function: Function, flow: Flow) -> Findings {
  var circuit = Circuit.new(function.code, usual_steps_per_block * flow.order.size)
  var branches = Branches.new(function, flow, edit circuit), loops = Loops {}
  var views = Views.new(function.code.size, flow.order.size), swept = 0
  for rank, block in flow.order {
    place = flow.places[Int(block)]
    for at in swept..place.label { circuit.set_if_constant(at) }
    swept = max(swept, Int(place.end) + 1)

    guard = branches.enter(block, edit circuit, edit views)
    sweep(function.code, place, edit circuit, edit loops, edit views)
    branches.leave(block, guard, edit circuit, edit views)
    if not loops.open.is_empty() and rank >= loops.last_rank { loops.close(edit circuit) }
  }

  for at in swept..function.code.size { circuit.set_if_constant(at) }
  taken = flow.along(block => branches.route(block, circuit))
  var known = take circuit.facts
  for place in taken.places {
    if place.is_reached { continue }
    for at in place.label..place.end {
      if not function.code[at].is_preset() { known[at] = unknown }
    }
  }

  readings = Readings.of(views.uses, known)
  Findings {
    known,
    readings,
    flow: taken,
    ranks: flow.places.map(place => place.rank),
    changes: take views.changes,
  }
}

const usual_steps_per_block = 6

// Works out the facts of one block, and replaces each operand in the circuit with its view there.
inline fn sweep(
  code: [Instruction],
  place: Place,
  edit circuit: Circuit,
  edit loops: Loops,
  edit views: Views,
) {
  end = Int(place.end)
  edit facts = circuit.facts[..]
  edit tags = circuit.tags[..]
  for at in Int(place.label)..end {
    match circuit.code[at] {
      :constant(word) => facts[at] = exactly(word)
      :binary(operator, width, left, right) => {
        (a, b) = (views.use(at, left), views.use(at, right))
        circuit.code[at] = :binary(operator, width, a, b)
        known = binary_fact(operator, width, facts[Int(a)], facts[Int(b)])

        // A fact that has nothing left to lose is settled, as an address usually is.
        may_change = Tag(known.mask() | known.repeats != 0)
        (facts[at], tags[at]) = (known, (tags[Int(a)] | tags[Int(b)]) * may_change)

        // A field that's shifted back may be replaced by its source.
        if operator is :shift_left
            and code[Int(left)] is :binary(:shift_right, _, source, _) | :extract(_, source) {
          views.use(at, source)
        }
      }
      :extract(field, source) => {
        a = views.use(at, source)
        circuit.code[at] = :extract(field, a)
        tags[at] = tags[Int(a)]
        facts[at] = field_fact(field, facts[Int(a)])
      }
      :load(width, _) => facts[at] = known_load(width)
      :move(source) => {
        a = views.use(at, source)
        (circuit.code[at], tags[at], facts[at]) = (:move(a), tags[Int(a)], facts[Int(a)])
      }
      :select(tested, first, second) => {
        (condition, a, b) = (views.use(at, tested), views.use(at, first), views.use(at, second))
        circuit.code[at] = :select(condition, a, b)
        tags[at] = tags[Int(condition)] | tags[Int(a)] | tags[Int(b)]
        facts[at] = known_choice(facts[Int(condition)], facts[Int(a)], facts[Int(b)])
      }
      :phi(phi) => {
        inputs = circuit.inputs[phi.first..Int(phi.first) + phi.count]
        loops.start_phi(at, inputs, edit facts, edit tags)
      }
      else => {}
    }
  }

  if loops.open.is_empty() { return }
  for start in Int(place.label)..end by 64 {
    var tagged = tagged_from(tags, start) & low_bits(min(end - start, 64))
    while tagged != 0 {
      circuit.unsettled.push(u32(start + tagged.trailing_zeros()))
      tagged &= tagged - 1
    }
  }
}

// Has a bit for each of the next 64 values that has a tag.
inline fn tagged_from(tags: [Tag], start: Size) -> u64 {
  if start + 64 <= tags.size { return masks.bitmask_x64(k => tags[start + k] != 0) }
  var tagged = u64(0)
  for k, tag in tags[start..] { tagged |= u64(tag != 0) << k }
  tagged
}

// A phi is open from when the sweep passes it until its last input has arrived.
type OpenPhi { at: Size, tag: Tag }

type Loops {
  open: List<OpenPhi> = [],
  last_rank: u32 = 0,     // Of any block that an open phi has an input from.
  turns: List<u32> = [],  // Where each unsettled node is in that list, once that's needed.
}

inline fn Loops.start_phi(
  edit self,
  at: Size,
  inputs: [Input],
  edit facts: [Known],
  edit tags: [Tag],
) {
  // No input is overlooked. Unless nothing is known of the phi, it takes in an early one's fact and
  // tags, and waits for a late one.
  claim if facts[at] != unknown {
    every input in inputs {
      if input.late_rank > 0 {
        @open.last() is some(open) and open.at == at and @last_rank >= input.late_rank
      } else {
        takes_in(facts[at], tags.get(at) else 0, old facts, old tags, input)
      }
    }
  }

  var known = unreached, tag = Tag(0), last_rank = u32(0)
  for i, input in inputs {
    invariant every done in inputs[..i] {
      done.late_rank <= last_rank
        and (done.late_rank > 0 or takes_in(known, tag, facts, tags, done))
    }

    last_rank = max(last_rank, input.late_rank)
    if input.late_rank > 0 { continue }
    known = known.merge(facts[Int(input.value)])
    tag |= tags[Int(input.value)]
  }

  facts[at] = known
  if known == unknown { return }
  if last_rank > 0 {
    own = Tag(1) << (@open.size % 8)
    @open.push(OpenPhi { at, tag: own })
    @last_rank = max(@last_rank, last_rank)
    tag |= own
  }

  tags[at] = tag
}

spec fn takes_in(known: Known, tag: Tag, facts: [Known], tags: [Tag], input: Input) -> Bool {
  source = Int(input.value)
  source < facts.size
    and source < tags.size
    and tags[source] & ~tag == 0
    and known.covers(facts[source])
}

simd fn Loops.close(edit self, edit circuit: Circuit) {
  @settle(edit circuit)
  for at in circuit.unsettled { circuit.tags[at] = 0 }
  circuit.unsettled.clear()
  @open.clear()
}

// Sweeping is the quickest way to settle a few values, or many that need only a few sweeps.
const sweeps_for_any_size = 3
const steps_for_sweeps = 1024

inline fn Loops.settle(edit self, edit circuit: Circuit) {
  require not circuit.unsettled.is_empty()

  count = circuit.unsettled.size
  for _ in 0..max(sweeps_for_any_size, steps_for_sweeps / count) {
    var has_changed = false
    for phi in @open {
      merged = circuit.latest_fact(phi.at)
      if merged != circuit.facts[phi.at] {
        circuit.facts[phi.at] = merged
        circuit.facts[phi.at] = skip_ahead(circuit, phi.at, phi.tag)
        has_changed = true
      }
    }

    if not has_changed { return }
    for turn in 0..count {
      at = circuit.unsettled[turn]
      circuit.facts[at] = circuit.latest_fact(at)
    }
  }

  @follow_changes(edit circuit)
}

// A fact changes a bounded number of times, and here each change costs one step for each use,
// whatever the function's shape. Taking the earliest first lets an inner loop settle before the
// code after it is looked at again.
simd fn Loops.follow_changes(edit self, edit circuit: Circuit) {
  @turns.grow_to(circuit.facts.size, 0)
  for turn, at in circuit.unsettled { @turns[at] = u32(turn) }
  users = Graph
    .of(circuit.unsettled, (edit operands, at) => circuit.each_operand(at, operand => {
      if circuit.tag(operand) != 0 { operands.add(@turns[Int(operand)]) }
    }))
    .reversed()

  var changed = Worklist.new(circuit.unsettled.size)
  for phi in @open {
    circuit.facts[phi.at] = circuit.latest_fact(phi.at)
    changed.add(@turns[phi.at])
  }

  while changed.pop_first() is some(turn) {
    decreases (amount_known(circuit.facts), changed.size())

    spec (known_before, waiting) = (amount_known(circuit.facts), changed.size())
    for user in users.successors(turn) {
      invariant amount_known(circuit.facts) < known_before
        or (amount_known(circuit.facts) == known_before and changed.size() == waiting)

      // A phi takes in just the input that changed, or a wide one would take quadratic time.
      at = circuit.unsettled[user]
      new = if circuit.phi_at(at) is none {
        circuit.latest_fact(at)
      } else {
        circuit.facts[circuit.unsettled[turn]]
      }

      // The rules are monotone, so only a phi needs this merge. But with it, the loop plainly ends.
      latest = circuit.facts[at].merge(new)
      proof merging_says_less(circuit.facts[at], new)
      if latest != circuit.facts[at] {
        circuit.facts[at] = latest
        changed.add(user)
      }
    }
  }
}
