// Pushes facts about known bits forward through a function, along the sides that may be taken.
//
// Each value and block starts as unreached, and its fact only ever loses bits. The rules are
// monotone, so the facts end up the same in whatever order they're worked out, and a bit that's
// sure to be lost can be dropped early.

import graph { Graph }

import ./branches { Branches }
import ./circuit { Circuit, Input, Tag, Unsettled, amount_known, evaluate, merging_says_less }
import ./combine { as_extraction }
import ./cycles { settle_counter, skip_ahead }
import ./readings { Readings }
import ./views { Change, Views }
import ./worklist { Worklist }
import ../machine/flow { Flow, Place }
import ../machine/ssa { Function, Inputs, Instruction, Value }
import ../rules/known { Known, exactly, unknown, unreached }
import ../rules/results { known_load }

pub data Findings {
  // Of each instruction's result, and then of the circuit's other nodes. Nothing is known of a
  // result that's never computed.
  known: List<Known>,
  flow: Flow,        // It has just the sides that may be taken.
  ranks: List<u32>,  // Of each block, as the changes count them.
  changes: List<Change>,
  readings: Readings,
}

// A block that loses a way in may be left with only one, whose lessons then hold there. That takes
// another pass, which may close more ways in turn. Without a limit, that could take quadratic time.
const max_passes = 4

pub fn find_known(function: Function) -> Findings {
  var flow = Flow.of(function)
  for _ in 1..max_passes {
    findings = find_along(function, flow)
    if not findings.flow.has_lost_a_way_in(flow) { return findings }
    flow = take findings.flow
  }

  find_along(function, flow)
}

// One sweep settles all that doesn't depend on an open phi. The rest is gone over again as soon as
// no phi is open, so that the code after a loop sees its final facts.
simd fn find_along(function: Function, flow: Flow) -> Findings {
  var circuit =
    Circuit.new(function.code.size, function.code.size + usual_steps_per_block * flow.order.size)
  var branches = Branches.new(function, flow, edit circuit), loops = Loops {}
  var views = Views.new(function.code.size, flow.order.size), swept = 0
  for rank, block in flow.order {
    place = flow.places[Int(block)]
    set_constants(function.code, swept, place.label, edit circuit)
    swept = max(swept, Int(place.end) + 1)

    var guard = branches.enter(block, edit views)
    if place.late_rank > 0 {
      inputs = branches.await_ways_in(block, guard, edit circuit)
      guard = circuit.add_settled(unknown)
      loops.start_phi(guard, inputs, edit circuit)
    }

    sweep(function.code, place, edit circuit, edit loops, edit views)
    if not circuit.fact(guard).is_unreached() {
      loops.settle_tested_counter(function.code, flow, place, edit circuit)
    }

    branches.leave(block, guard, edit circuit, edit views)
    if not loops.open.is_empty() and rank >= loops.last_rank { loops.close(edit circuit) }
  }

  set_constants(function.code, swept, function.code.size, edit circuit)
  taken = flow.along(block => branches.route(block, circuit))
  var known = take circuit.facts
  for place in taken.places {
    if place.is_reached { continue }
    for at in place.label..place.end {
      if not function.code[at].is_preset() { known[at] = unknown }
    }
  }

  views.uses.retain(use => taken.places[Int(flow.order[use.rank])].is_reached)
  readings = Readings.of(views.uses, known)
  Findings {
    known,
    readings,
    flow: taken,
    ranks: flow.places.map(place => place.rank),
    changes: take views.changes,
  }
}

const usual_steps_per_block = 6

// Constants belong to no block, so those that the sweep skips over may still be used.
inline fn set_constants(code: [Instruction], start: Int, end: Int, edit circuit: Circuit) {
  for at in start..end {
    if code[at] is :constant(word) { circuit.facts[at] = exactly(word) }
  }
}

// Works out the facts of one block, from its operands' views there.
inline fn sweep(
  code: [Instruction],
  place: Place,
  edit circuit: Circuit,
  edit loops: Loops,
  edit views: Views,
) {
  for at in Int(place.label) + 1..place.end {
    match code[at] {
      :constant(word) => circuit.facts[at] = exactly(word)
      :binary(operator, width, a, b) => {
        compute(at, :binary(operator, width, views.use(at, a), views.use(at, b)), edit circuit)

        // A field that's shifted back may be replaced by its source.
        if operator is :shift_left and as_extraction(code, code[Int(a)]) is some(field) {
          views.use(at, field.source)
        }
      }
      :extract(field, a) => compute(at, :extract(field, views.use(at, a)), edit circuit)
      :load(width, _) => circuit.facts[at] = known_load(width)
      :move(a) => compute(at, :move(views.use(at, a)), edit circuit)
      :select(tested, a, b) => {
        condition = views.use(at, tested)
        compute(at, :select(condition, views.use(at, a), views.use(at, b)), edit circuit)
      }
      :phi(phi) => loops.start_phi(Value(at), phi, edit circuit)
      else => {}
    }
  }
}

inline fn compute(at: Int, instruction: Instruction, edit circuit: Circuit) {
  known = evaluate(instruction, circuit.facts)
  circuit.facts[at] = known
  var tag = Tag(0)
  circuit.each_operand(:computed(instruction), operand => tag |= circuit.tag(operand))

  // A fact that has nothing left to lose is settled, as an address usually is.
  if tag != 0 and known != unknown { circuit.unsettle(Value(at), :computed(instruction), tag) }
}

// A phi is open from when the sweep passes it until its last input has arrived.
type OpenPhi { node: Value, inputs: Inputs, tag: Tag }

type Loops {
  open: List<OpenPhi> = [],
  last_rank: u32 = 0,  // Of any block that an open phi has an input from.
  stale: Tag = 0,      // Has the open phis that have changed since the last sweep.
}

inline fn Loops.start_phi(edit self, node: Value, phi: Inputs, edit circuit: Circuit) {
  // No input is overlooked. Unless nothing is known of the phi, it takes in an early one's fact and
  // tags, and waits for a late one.
  claim if circuit.fact(node) != unknown {
    every input in (old circuit).inputs_of(phi) {
      if input.late_rank > 0 {
        @open.last() is some(open) and open.node == node and @last_rank >= input.late_rank
      } else {
        takes_in(circuit.fact(node), circuit.tags.get(Int(node)) else 0, old circuit, input)
      }
    }
  }

  inputs = circuit.inputs_of(phi)
  var known = unreached, tag = Tag(0), last_rank = u32(0)
  for i, input in inputs {
    invariant every done in inputs[..i] {
      done.late_rank <= last_rank and (done.late_rank > 0 or takes_in(known, tag, circuit, done))
    }

    last_rank = max(last_rank, input.late_rank)
    if input.late_rank > 0 { continue }
    known = known.merge(circuit.fact(input.value))
    tag |= circuit.tag(input.value)
  }

  circuit.facts[Int(node)] = known
  if known == unknown { return }
  if last_rank > 0 {
    own = Tag(1) << (@open.size % 8)
    @open.push(OpenPhi { node, inputs: phi, tag: own })
    @last_rank = max(@last_rank, last_rank)
    tag |= own
  }

  if tag != 0 { circuit.unsettle(node, :merged(phi), tag) }
}

spec fn takes_in(known: Known, tag: Tag, circuit: Circuit, input: Input) -> Bool {
  circuit.facts.get(Int(input.value)) is some(fact)
    and known.covers(fact)
    and circuit.tags.get(Int(input.value)) is some(tags)
    and tags & ~tag == 0
}

// Most loops end by testing a counter. Settling it there opens the way out for the first sweep.
inline fn Loops.settle_tested_counter(
  edit self,
  code: [Instruction],
  flow: Flow,
  place: Place,
  edit circuit: Circuit,
) {
  :branch(test, yes, _) = code[place.end] else return
  top = flow.places[Int(yes)]
  if top.rank > place.rank or not place.route.is_fork() or u32(test) < place.label { return }
  @stale |= settle_counter(code, edit circuit, test, (phi, input) => {
    top.label < u32(phi) < top.end and input.late_rank == place.rank
  }) else 0
}

simd fn Loops.close(edit self, edit circuit: Circuit) {
  @settle(edit circuit)
  for each in circuit.unsettled { circuit.tags[Int(each.node)] = 0 }
  circuit.unsettled.clear()
  @open.clear()
}

// Sweeping is the quickest way to settle a few values, or many that need only a few sweeps.
const sweeps_for_any_size = 3
const steps_for_sweeps = 1024

inline fn Loops.settle(edit self, edit circuit: Circuit) {
  require not circuit.unsettled.is_empty()

  count = circuit.unsettled.size
  for _ in 0..max(sweeps_for_any_size, steps_for_sweeps / count) {
    var changed = replace(edit @stale, 0)
    for phi in @open {
      merged = circuit.fact(phi.node).merge(circuit.outcome(:merged(phi.inputs)))
      if merged != circuit.fact(phi.node) {
        circuit.facts[Int(phi.node)] = merged
        circuit.facts[Int(phi.node)] = skip_ahead(circuit, phi.node, phi.tag)
        changed |= phi.tag
      }
    }

    if changed == 0 { return }
    for turn in 0..count {
      Unsettled { node, step } = circuit.unsettled[turn]
      if circuit.tag(node) & changed == 0 { continue }
      circuit.facts[Int(node)] = circuit.fact(node).merge(circuit.outcome(step))
    }
  }

  @follow_changes(edit circuit)
}

// A loop may not be reached until the sweeps have given up, so it gets its own tries to skip ahead.
const skips_for_each_phi = 2

// A fact changes a bounded number of times, and here each change costs one step for each use,
// whatever the function's shape. Taking the earliest first lets an inner loop settle before the
// code after it is looked at again.
simd fn Loops.follow_changes(self, edit circuit: Circuit) {
  users = Graph
    .of(circuit.unsettled, (edit operands, user) => circuit.each_operand(user.step, operand => {
      if circuit.tag(operand) != 0 { operands.add(circuit.turns[Int(operand)]) }
    }))
    .reversed()

  var changed = Worklist.new(circuit.unsettled.size)
  var skips = List.filled(circuit.unsettled.size, u8(0))
  for phi in @open {
    circuit.facts[Int(phi.node)] =
      circuit.fact(phi.node).merge(circuit.outcome(:merged(phi.inputs)))
    changed.add(circuit.turns[Int(phi.node)])
    skips[circuit.turns[Int(phi.node)]] = skips_for_each_phi
  }

  while changed.pop_first() is some(turn) {
    decreases (amount_known(circuit.facts), changed.size())

    spec (known_before, waiting) = (amount_known(circuit.facts), changed.size())
    for user in users.successors(turn) {
      invariant amount_known(circuit.facts) < known_before
        or (amount_known(circuit.facts) == known_before and changed.size() == waiting)

      // A phi takes in just the input that changed, or a wide one would take quadratic time.
      Unsettled { node, step } = circuit.unsettled[user]
      var new = if step is :merged(_) {
        circuit.fact(circuit.unsettled[turn].node)
      } else {
        circuit.outcome(step)
      }

      before = circuit.fact(node)
      if skips[user] > 0 and not before.is_unreached() {
        skips[user] -= 1
        new = new.merge(skip_ahead(circuit, node, circuit.tag(node)))
      }

      // The rules are monotone, so only a phi needs this merge. But with it, the loop plainly ends.
      latest = before.merge(new)
      proof merging_says_less(before, new)
      if latest != before {
        circuit.facts[Int(node)] = latest
        changed.add(user)
      }
    }
  }
}
