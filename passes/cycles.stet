// Two shortcuts for loops. A sum that feeds itself loses one known bit on each trip around its
// loop, so it would take 64 trips to settle, and so would a value that's shifted on each trip.
//
// `settle_counter` is tried first. It gives its final facts to a counter that adds a constant, and
// loops while it's below a limit. For any other phi, `skip_ahead` finds the bits that it's sure to
// lose, and drops them at once.
//
// Say that the carry into a bit of the sum is unknown. Then so is that bit, and once it has come
// around the loop, so is the carry out of it. That goes on for as long as the loop brings the bits
// back. A bit of a sum only repeats if the operand's bit below does too, so the repeats go
// likewise.

import ./circuit { Circuit, Input, Tag }
import ../machine/operations { Operator }
import ../machine/ssa { Instruction, Value }
import ../machine/word { Width, all_bits, low_bits, shift_amount }
import ../rules/known { Known, exactly, unknown }
import ../rules/lessons { relation_lesson }
import ../rules/proved { Operands, known_bits_are_right }
import ../rules/results { known_result }

// Gives a counter its final facts, if `test` is a `ult` of its next value and a settled limit, and
// `goes_back` says that the test's "yes" side brings that value to the counter's phi. The test has
// to be reached. Returns the counter's tag, since whatever else has that is now out of date.
pub inline fn settle_counter(
  code: [Instruction],
  edit circuit: Circuit,
  test: Value,
  goes_back: fn(Value, Input) -> Bool,
) -> Tag? {
  claim if result is not none { survives_step(code, test, old circuit, circuit.facts) }

  if circuit.tag(test) == 0 or circuit.fact(test).max() == 0 { return none }
  :computed(:binary(:less, test_width, next, limit)) = circuit.step(test) else return none
  if circuit.tag(next) == 0 or circuit.tag(limit) != 0 { return none }
  :computed(:binary(:add, width, phi, amount)) = circuit.step(next) else return none
  if circuit.tag(phi) == 0 or circuit.tag(amount) != 0 { return none }
  :merged(inputs) = circuit.step(phi) else return none
  [a, b] = circuit.inputs_of(inputs) else return none
  (early, late) = if a.late_rank == 0 { (a, b) } else { (b, a) }
  if early.late_rank != 0 or circuit.tag(early.value) != 0 { return none }
  if late.value != next or not goes_back(phi, late) { return none }

  // The step is read from the function itself, so that the claim needn't trust the circuit's copy.
  :constant(step) = try code.get(Int(amount)) else return none
  if code[Int(next)] != :binary(:add, width, phi, amount) { return none }
  :binary(:less, compared_width, compared, _) = code[Int(test)] else return none
  if compared_width != test_width or compared != next { return none }

  tag = circuit.tag(phi)
  lesson = relation_lesson(:below, test_width, unknown, circuit.fact(limit))
  circuit.settle(phi, step_counter(width, circuit.fact(phi), step, lesson))
  circuit.settle(next, circuit.outcome(:computed(:binary(:add, width, phi, amount))))
  circuit.settle(test, circuit.outcome(:computed(:binary(:less, test_width, next, limit))))
  tag
}

// Whether `test` compares the result of an instruction that applies a constant to a phi, and is the
// phi's only late input. The phi's new fact has to hold at first, and after that instruction
// whenever the test passes, for any limit that fits what's known of it.
spec fn survives_step(code: [Instruction], test: Value, before: Circuit, facts: [Known]) -> Bool {
  code[Int(test)] is :binary(comparison, test_width, next, _)
    and code[Int(next)] is :binary(operator, width, phi, amount)
    and code[Int(amount)] is :constant(step)
    and before.step(test) is :computed(:binary(_, _, _, limit))
    and before.step(phi) is :merged(inputs)
    and (every input in before.inputs_of(inputs) { input.late_rank == 0 or input.value == next })
    and facts[Int(phi)].covers(before.fact(phi))
    and every word: u64 {
      every bound: u64 {
        if facts[Int(phi)].admits(word)
            and before.fact(limit).admits(bound)
            and comparison.apply(test_width, operator.apply(width, word, step), bound) != 0 {
          facts[Int(phi)].admits(operator.apply(width, word, step))
        }
      }
    }
}

// Returns the final fact about a counter that adds a constant, and goes on while `lesson` holds.
inline fn step_counter(width: Width, first: Known, step: u64, lesson: Known) -> Known {
  // The fact holds at first, and after each trip, so it holds however many there are.
  claim result.covers(first)
  claim every word: u64 {
    if result.admits(word) and lesson.admits(Operator.add.apply(width, word, step)) {
      result.admits(Operator.add.apply(width, word, step))
    }
  } by {
    known_bits_are_right(:add, width, Operands { x: word, y: step, a: result, b: exactly(step) })
  }

  carried = from_lowest(step) & width.mask
  lost = carried & ~from_lowest(carried & lesson.mask())
  var known = forget(first, lost, lost)
  loop {
    next = known.merge(known_result(:add, width, known, exactly(step)).refine(lesson))
    if next == known { return known }
    known = next
  }
}

// A longer cycle is settled a trip at a time, so that many phis don't take quadratic time.
const max_cycle_length = 64

// Follows one path back from a phi's last input to the phi, and returns the phi's fact without what
// trips along that path are sure to lose.
pub simd fn skip_ahead(circuit: Circuit, phi: Value, tag: Tag) -> Known {
  known = circuit.fact(phi)

  // `kept` has the phi's bits that the path brings back. They're `moved` places higher in `at`.
  var at = phi, kept = all_bits, moved = 0, carries = u64(0)
  for step in 0..max_cycle_length {
    link = link_into(circuit, at, step == 0, operand => {
      circuit.tag(operand) & tag != 0 and not circuit.fact(operand).is_unreached()
    }) else return known

    if circuit.fact(link.source).is_unreached()
        or circuit.fact(at).is_unreached()
        or circuit.tag(link.source) == 0 {
      return known
    }

    kept &= link.kept.rotate_right(moved & 63)
    carries |= link.carries.rotate_right(moved & 63)
    (at, moved) = (link.source, moved + link.moved)
    if at == phi { break }
  }

  if at != phi { return known }
  if moved != 0 { return after_shifts(known, kept, moved) }
  lost = lowest_run(from_lowest(carries & kept) & kept)
  forget(known, lost, from_lowest(lost & ~known.repeats) & lost)
}

// Each trip makes a `kept` bit unknown if the one that's `moved` places higher was.
fn after_shifts(known: Known, kept: u64, moved: Int) -> Known {
  var lost = ~known.mask(), changing = lost & ~known.repeats
  loop {
    decreases (~lost, ~changing)

    more_lost = lost | (lost.rotate_right(moved & 63) & kept)
    more_changing = changing | (changing.rotate_right(moved & 63) & kept)
    if more_lost == lost and more_changing == changing { return forget(known, lost, changing) }
    (lost, changing) = (more_lost, more_changing)
  }
}

// Each `kept` bit of a result is unknown if the source's bit that's `moved` places higher is, and
// then only repeats if that does. `carries` has the bits that get an unknown carry.
type Link { source: Value, kept: u64 = all_bits, moved: Int = 0, carries: u64 = 0 }

inline fn link_into(
  circuit: Circuit,
  at: Value,
  may_be_late: Bool,
  is_on_path: fn(Value) -> Bool,
) -> Link? {
  facts = circuit.facts[..]
  instruction = match circuit.step(at) {
    :computed(computed) => computed

    // A lesson only ever loses bits, so it will never bring back one that it doesn't have now.
    :view(source, lesson, _) => return Link {
      source,
      kept: ~(facts[Int(lesson)].mask() | facts[Int(lesson)].repeats),
    }
    :merged(phi) => {
      var latest = Value(0)
      for input in circuit.inputs_of(phi).last_items(max_cycle_length) {
        if latest < input.value
            and (may_be_late or input.late_rank == 0)
            and is_on_path(input.value) {
          latest = input.value
        }
      }

      return Link { source: latest }
    }
    else => return none
  }

  match instruction {
    :move(source) => Link { source }
    :extract(field, source) => Link { source, kept: low_bits(field.length), moved: field.offset }
    :select(condition, a, _) if is_on_path(a) and facts[Int(condition)].max() != 0 => Link {
      source: a,
    }
    :select(condition, _, b) if facts[Int(condition)].min() == 0 => Link { source: b }
    :binary(operator, width, a, b) => {
      (left, right) = (facts[Int(a)], facts[Int(b)])
      (source, other) = if is_on_path(a) { (a, right) } else { (b, left) }
      match operator {
        :add => Link { source, kept: width.mask, carries: unknown_carries(left, right, 0) }
        :subtract => {
          inverted = Known { ..right, zeros: right.ones, ones: right.zeros }
          Link { source, kept: width.mask, carries: unknown_carries(left, inverted, 1) }
        }
        :bit_and => Link { source, kept: width.mask & other.max() }
        :bit_or => Link { source, kept: width.mask & ~other.min() }
        :bit_xor => Link { source, kept: width.mask }
        :shift_left => {
          by = shift_amount(width, try right.constant())
          Link { source: a, kept: width.mask & ~low_bits(by), moved: -by }
        }
        :shift_right | :shift_right_signed => {
          by = shift_amount(width, try right.constant())
          Link { source: a, kept: width.mask >> by, moved: by }
        }
        :multiply => {
          // A product's unknown bits run from where its factor's lowest 1 would move them to where
          // the highest would. A move of at least 1 is the one that loses the most.
          factor = (try other.constant()) & width.mask
          if factor == 0 { return none }
          by = min(max(factor.trailing_zeros(), 1), factor.bit_width() - 1)
          Link { source, kept: width.mask & ~low_bits(by), moved: -by }
        }
        else => none
      }
    }
    else => none
  }
}

// The carries that differ between the sum of the smallest operands and the sum of the largest.
fn unknown_carries(a: Known, b: Known, carry: u64) -> u64 {
  least = (a.min() +% b.min() +% carry) ^ a.min() ^ b.min()
  most = (a.max() +% b.max() +% carry) ^ a.max() ^ b.max()
  least ^ most
}

fn forget(known: Known, bits: u64, repeats: u64) -> Known {
  Known { zeros: known.zeros & ~bits, ones: known.ones & ~bits, repeats: known.repeats & ~repeats }
}

// The lowest bit that's set, and all above it.
fn from_lowest(bits: u64) -> u64 { bits | (u64(0) -% bits) }

// The lowest run of bits that are set.
fn lowest_run(bits: u64) -> u64 { bits & ~(bits +% (bits & (u64(0) -% bits))) }
