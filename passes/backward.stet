// Pushes the set of needed bits backward, from what a function stores, tests and returns.
//
// One sweep from the end visits everything. Then whatever a loop added to after its visit is
// visited again, the latest first. That's at most 64 more times for each value.

import ./forward { Findings }
import ./proofs/supplies { is_supplied, supplies_suffice }
import ./readings { Readings }
import ./runs { Runs, has_needs, operands_fit }
import ./worklist { Worklist }
import ../machine/ssa { Function, Incoming, Value }
import ../machine/word { all_bits }
import ../rules/known { Known }
import ../rules/needs { field_needs, operand_needs }

// Returns the needed bits of each instruction's result. It leaves the findings as they were.
pub simd fn find_needed(function: Function, edit findings: Findings) -> List<u64> {
  var pass = AsWritten { known: findings.known.take(), demand: Demand.new(function.code.size) }
  sweep_backward(function, edit findings.readings, edit pass)
  findings.known = take pass.known
  take pass.demand.needed
}

// A pass keeps a fact about each value, and a Demand. These claims are why a sweep ends. A member
// that has one is only inlined if it says so here, and the sweep is much slower if it isn't.
pub trait BackwardPass {
  spec demand_so_far(self) -> Demand

  // Adds to the demand what one instruction needs of its operands.
  inline visit(edit self, function: Function, at: Size, turn: Turn)
    claim @demand_so_far().has_progressed((old self).demand_so_far())

  inline swap_fact(edit self, value: Value, edit fact: Known)
    claim @demand_so_far() == (old self).demand_so_far()

  inline pop_grown(edit self) -> Size?
    claim @demand_so_far().needed == (old self).demand_so_far().needed
    claim result is none or @demand_so_far().waiting() < (old self).demand_so_far().waiting()
}

pub inline fn sweep_backward<Pass: BackwardPass>(
  function: Function,
  edit readings: Readings,
  edit pass: Pass,
) {
  size = function.code.size
  var next_reading = readings.last_before(size)
  for at in reverse 0..size {
    if at == next_reading {
      readings.visit_in_block(function, at, :first, edit pass)
      next_reading = readings.last_before(at)
    } else {
      pass.visit(function, at, :first)
    }
  }

  while pass.pop_grown() is some(at) {
    decreases (unneeded_count(pass.demand_so_far().needed), pass.demand_so_far().waiting())

    readings.visit_in_block(function, at, :again, edit pass)
  }
}

// The pass that takes each instruction as it's written. simplify.stet has the other.
type AsWritten { known: List<Known>, demand: Demand }

AsWritten is BackwardPass {
  inline fn visit(edit self, function: Function, at: Size, turn: Turn) {
    visit(function, @known, at, edit @demand, turn)
  }

  inline fn swap_fact(edit self, value: Value, edit fact: Known) {
    swap(edit @known[Int(value)], edit fact)
  }

  inline fn pop_grown(edit self) -> Size? { @demand.pop_grown() }
  spec fn demand_so_far(self) -> Demand { @demand }
}

inline fn visit(function: Function, known: [Known], at: Size, edit demand: Demand, turn: Turn) {
  // Changing the operands' unneeded bits changes no needed bit, and nothing that's stored, tested
  // or returned.
  claim every runs: Runs {
    if operands_fit(known, runs.before, function.code[at]) and runs.agree(demand.needed) {
      if function.code[at].has_result() {
        runs.keep_bits(function.code[at], function.code[at], old demand.needed[at])
      } else {
        runs.keep_effect(function.code[at])
      }
    }
  } by {
    supplies_suffice(function.code[at], known, demand.needed, old demand.needed[at], runs)
  }

  claim if function.code[at] is :phi(phi) {
    every input in function.inputs(phi) {
      has_needs(demand.needed, input.value, old demand.needed[at])
    }
  }

  claim demand.has_progressed(old demand)

  needed = demand.needed[at]
  match function.code[at] {
    :parameter | :constant(_) | :label(_) | :jump(_) => {}
    :move(a) => demand.add(a, needed, turn)
    :binary(operator, width, a, b) => {
      needs = operand_needs(operator, width, known[Int(a)], known[Int(b)], needed)
      demand.add(a, needs.left, turn)
      demand.add(b, needs.right, turn)
    }
    :extract(field, a) => demand.add(a, field_needs(field, needed), turn)
    :select(condition, a, b) => if needed != 0 {
      demand.add(condition, all_bits, turn)
      demand.add(a, needed, turn)
      demand.add(b, needed, turn)
    }
    :load(width, address) => if needed & width.mask != 0 { demand.add(address, all_bits, turn) }
    :phi(phi) => demand.add_to_inputs(at, function.inputs(phi), turn)
    :store(width, address, a) => {
      demand.add(address, all_bits, turn)
      demand.add(a, width.mask, turn)
    }
    :branch(a, _, _) | :ret(a) => demand.add(a, all_bits, turn)
  }
}

// On a first visit, only a phi can have an operand that's been visited already.
pub type Turn = first | again

// `grown` has the values whose needed bits have grown since their last visit, counted from the end.
pub type Demand { pub needed: List<u64>, grown: Worklist }

pub inline fn Demand.new(size: Size) -> Demand {
  Demand { needed: List.filled(size, u64(0)), grown: Worklist.new(size) }
}

pub inline fn Demand.pop_grown(edit self) -> Size? {
  claim @needed == old @needed
  claim if result is not none { @waiting() < (old self).waiting() }

  @needed.size - 1 - (try @grown.pop_first())
}

pub inline fn Demand.add(edit self, operand: Value, bits: u64, turn: Turn) {
  claim has_needs(@needed, operand, bits)
  claim only_grew(old @needed, @needed) and @has_progressed(old self)

  source = Int(operand)
  if turn is :again and bits & ~@needed[source] != 0 { @grown.add(@needed.size - 1 - source) }
  proof more_bits_count_more(@needed.get(source) else 0, bits)
  @needed[source] |= bits
}

pub inline fn Demand.add_to_inputs(edit self, phi: Size, inputs: [Incoming], turn: Turn) {
  claim every input in inputs { has_needs(@needed, input.value, old @needed[phi]) }
  claim only_grew(old @needed, @needed) and @has_progressed(old self)

  bits = @needed[phi]
  for input in inputs {
    invariant only_grew(old @needed, @needed) and @has_progressed(old self)

    source = Int(input.value)
    if (bits & ~@needed[source] != 0) & ((source >= phi) | (turn is :again)) {
      @grown.add(@needed.size - 1 - source)
    }

    proof more_bits_count_more(@needed.get(source) else 0, bits)
    @needed[source] |= bits
  }
}

pub spec fn only_grew(before: [u64], after: [u64]) -> Bool {
  after.size == before.size and every at in 0..before.size { before[at] & ~after[at] == 0 }
}

pub proof fn needs_stay(before: [u64], after: [u64], value: Value, bits: u64) {
  about only_grew(before, after), has_needs(before, value, bits)

  require only_grew(before, after), has_needs(before, value, bits)

  claim has_needs(after, value, bits)
}

pub spec fn Demand.waiting(self) -> Int { @grown.size() }

// A value is only put back on the list when it gains a bit, which is why the pass ends.
pub spec fn Demand.has_progressed(self, before: Demand) -> Bool {
  (now, then) = (unneeded_count(@needed), unneeded_count(before.needed))
  now < then or (now == then and @waiting() == before.waiting())
}

pub spec fn unneeded_count(needed: [u64]) -> Int {
  claim result >= 0

  needed.sum(bits => 64 - bits.count_ones())
}

proof fn more_bits_count_more(word: u64, bits: u64) {
  claim if bits & ~word == 0 {
    word | bits == word
  } else {
    (word | bits).count_ones() > word.count_ones()
  } by bits
}
