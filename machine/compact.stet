// Carries out a plan for each instruction of a function, in place. It leaves out the moves, and the
// constants that nothing uses.

import masks

import ./operations { Field, Operator }
import ./placement { Placement }
import ./ssa { Function, Instruction, Value }
import ./uses { Uses }
import ./word { Width }

pub type Fate =
  | constant
  | kept
  | unsigned  // It's kept, but ignores its sign.

  // It becomes a move of an operand, or of the source of the field that it shifts.
  | left
  | right
  | source

pub data Move { at: Value, source: Value, fate: Fate }

pub data Plan {
  fates: List<Fate>,
  words: List<u64>,     // The number that each constant stands for, and the others' needed bits.
  widths: List<Width>,  // The new width of each binary instruction, load and signed extraction.
  moves: List<Move>,    // One only counts if its instruction still has that fate.
}

pub type Compacted { pub function: Function, placement: Placement, words: List<u64> }

// The needed bits of each of the new values. It means nothing for a constant or a label.
pub fn Compacted.needed(self) -> List<u64> {
  var needed = List.filled(@function.code.size, u64(0))

  // As with the numbers, a move's source has the last word.
  for at, position in reverse @placement.positions { needed[Int(position)] = @words[at] }
  needed
}

pub simd fn compact_and_find_uses(take function: Function, take plan: Plan) -> (Compacted, Uses) {
  var uses = Uses.new(function.code.size)
  compacted = compact(
    function,
    plan,
    watch: (code, last) => uses.add_operands(code, last),
    revise: (edit _, _, _) => false,
  )

  uses.add_inputs(compacted.function)
  (compacted, uses)
}

// Each hook is given the new code so far, and the instruction that it ends with.
// - `watch` sees each instruction that has operands, apart from a phi.
// - `revise` then sees each binary instruction and extraction, with its needed bits. It may replace
//   it, and returns true if it has put a move there.
pub inline fn compact(
  take function: Function,
  take plan: Plan,
  watch: fn([Instruction], Instruction),
  revise: fn(edit [Instruction], Instruction, u64) -> Bool,
) -> Compacted {
  var code = function.take_code()
  for move in plan.moves {
    if plan.fates[Int(move.at)] == move.fate { code[Int(move.at)] = :move(move.source) }
  }

  size = code.size
  var out = Output { code, placement: Placement.new(size), words: take plan.words }
  var phis = List<Value>(), first_move = size
  (fates, widths) = (plan.fates[..size], plan.widths[..size])
  each_remaining(fates, at => match out.code[at] {
    :move(a) => out.placement.set(at, out.position(a))
    :binary(operator, _, a, b) => {
      simpler = planned_operator(operator, fates[at])
      placed = Instruction.binary(simpler, widths[at], out.position(a), out.second_position(b))
      out.place_watched(at, placed, watch)
      if revise(edit out.code[..out.size], placed, out.words[at]) {
        first_move = min(first_move, out.size - 1)
      }
    }
    :extract(field, a) => {
      extent = planned_extent(field, fates[at], widths[at])
      placed = Instruction.extract(Field { ..field, extent }, out.position(a))
      out.place_watched(at, placed, watch)
      if revise(edit out.code[..out.size], placed, out.words[at]) {
        first_move = min(first_move, out.size - 1)
      }
    }
    :load(_, address) => out.place_watched(at, :load(widths[at], out.position(address)), watch)
    :store(width, address, a) =>
      out.place_watched(at, :store(width, out.position(address), out.position(a)), watch)
    :parameter | :label(_) | :jump(_) => out.place(at, out.code[at])
    :phi(phi) => {
      phis.push(Value(at))
      out.place(at, :phi(phi))
    }
    other => out.place_watched(at, other.with_operands(operand => out.position(operand)), watch)
  })

  if first_move < size { out.remove_moves(first_move) }
  finish(function, out, phis)
}

// Visits all but the constants, which are about half, and are hard to predict.
inline fn each_remaining(fates: [Fate], visit: fn(Size)) {
  for start in 0..fates.size by 64 {
    var remaining = u64(0)
    if start + 64 <= fates.size {
      remaining = masks.bitmask_x64(k => fates[start + k] is not :constant)
    } else {
      for k, fate in fates[start..] { remaining |= u64(fate is not :constant) << k }
    }

    while remaining != 0 {
      visit(start + remaining.trailing_zeros())
      remaining &= remaining - 1
    }
  }
}

pub inline fn planned_operator(operator: Operator, fate: Fate) -> Operator {
  if fate is not :unsigned { return operator }
  if operator is :less_signed { :less } else { :shift_right }
}

pub inline fn planned_extent(field: Field, fate: Fate, width: Width) -> u8 {
  if fate is :unsigned { field.length } else { u8(width.bits) }
}

// The first `size` instructions are the new ones. They never catch up with the old ones that are
// still to be read, since each came from a different one that has been.
type Output { code: List<Instruction>, size: Size = 0, placement: Placement, words: List<u64> }

// A constant is placed when it's first asked for.
inline fn Output.position(edit self, value: Value) -> Value {
  @placement.find(value) else @place(Int(value), :constant(@words[Int(value)]))
}

// The same without a branch, for an operand that's a new constant about half the time. If it
// isn't, the instruction that uses it overwrites what this put there.
inline fn Output.second_position(edit self, value: Value) -> Value {
  (position, is_new) = @placement.find_or_set(value, Value(@size))
  @code[@size] = :constant(@words[Int(value)])
  @size += Int(is_new)
  position
}

inline fn Output.place(edit self, at: Int, instruction: Instruction) -> ignorable Value {
  position = Value(@size)
  @placement.set(at, position)
  @code[@size] = instruction
  @size += 1
  position
}

inline fn Output.place_watched(
  edit self,
  at: Int,
  instruction: Instruction,
  watch: fn([Instruction], Instruction),
) {
  @place(at, instruction)
  watch(@code[..@size], instruction)
}

inline fn Output.remove_moves(edit self, first: Size) {
  var places = List.filled_by(@size, at => Value(at)), size = first
  for at in first..@size {
    instruction = @code[at].with_operands(operand => places[Int(operand)])
    if instruction is :move(source) {
      places[at] = source
    } else {
      (places[at], @code[size]) = (Value(size), instruction)
      size += 1
    }
  }

  @size = size
  @placement.follow(places)
}

fn finish(function: Function, take out: Output, phis: [Value]) -> Compacted {
  var incoming = out.placement.relink_phis(function, phis, edit out.code)
  for edit input in incoming { input.value = out.position(input.value) }
  out.code.truncate(out.size)
  out.code.shrink_to_fit()

  // A move has the same position as its source, which comes earlier and so has the last word.
  var kept = List.filled(out.size, u32(0))
  for at, position in reverse out.placement.positions { kept[Int(position)] = u32(at) }
  Compacted {
    function: function.with_code(take out.code, incoming, function.numbering.keeping(kept)),
    placement: take out.placement,
    words: take out.words,
  }
}
