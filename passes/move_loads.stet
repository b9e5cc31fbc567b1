// Lets a load whose one use takes a field shed the low bytes that aren't needed.

import ./combine { Extraction, as_extraction }
import ./forward { Findings, find_known }
import ../machine/compact { Compacted, Uses }
import ../machine/rewriter { Rewriter }
import ../machine/ssa { Function, Instruction, Value }
import ../machine/word { all_bits, low_bits }
import ../rules/known { Known, unknown }
import ../rules/loads { Addend, MovedLoad, is_top_of_load, moved_load }
import ../rules/narrowing { width_holding }

// `user` is the instruction that takes the field.
type Move { load: Value, user: Value, moved: MovedLoad, address: Address }

type Address =
  | constant(u64)
  | changed(Sum)
  | added  // A new `add.64` goes just before the load.

// An `add` of a constant.
type Sum { at: Value, base: Value, addend: Addend }

// The result has no more instructions than `given`, which `simplest` was made from.
pub fn move_loads(take simplest: Compacted, given: Function) -> Function {
  if simplest.uses.of_loads.is_empty() { return take simplest.function }

  needed = simplest.needed()
  function = take simplest.function
  var moves = find_moves(function, simplest.uses, needed)
  keep_affordable(edit moves, given.instruction_count() - function.instruction_count())
  if moves.is_empty() { function } else { carry_out(function, moves) }
}

simd fn find_moves(function: Function, uses: Uses, needed: [u64]) -> List<Move> {
  code = function.code[..]
  var moves = List<Move>(), bases = Bases { function, needed }
  for user in uses.of_loads {
    if code[Int(user)] is :binary(:bit_and | :shift_left, _, _, _) { continue }
    Extraction { field, source: load } = as_extraction(code, code[Int(user)]) else continue
    if uses.counts[Int(load)] > 1 { continue }
    :load(width, old_address) = code[Int(load)] else panic("only a load's users are listed")
    moved = moved_load(width, field, needed[Int(user)]) else continue
    is_shared = uses.counts[Int(old_address)] > 1
    address = raised(code, old_address, moved.window.skipped, is_shared, edit bases)
    moves.push(Move { load, user, moved, address })
  }

  moves.sort_by_int(move => Int(move.load))
  moves
}

// How many more instructions there are after the move.
fn Move.cost(self) -> Int {
  Int(@address is :added) + Int(@moved.lift is not none) - Int(@moved.field is none)
}

// The moves that save an instruction help to pay for the others, and the earliest go first.
fn keep_affordable(edit moves: List<Move>, saved: Size) {
  var spare = saved + moves.count(move => move.cost() < 0)
  moves.retain(move => {
    price = max(move.cost(), 0)
    if price > spare { return false }
    spare -= price
    true
  })
}

fn raised(
  code: [Instruction],
  address: Value,
  skipped: Size,
  is_shared: Bool,
  edit bases: Bases,
) -> Address {
  if code[Int(address)] is :constant(word) { return :constant(word +% u64(skipped)) }
  if is_shared { return :added }
  sum = as_sum(code, address) else return :added
  addend = sum.addend.raised(bases.known(sum), skipped) else return :added
  :changed(Sum { ..sum, addend })
}

fn as_sum(code: [Instruction], at: Value) -> Sum? {
  :binary(:add, width, a, b) = code[Int(at)] else return none
  (base, other) = if code[Int(b)] is :constant(_) { (a, b) } else { (b, a) }
  :constant(constant) = code[Int(other)] else return none
  Sum { at, base, addend: Addend { width, constant } }
}

// An `add.64` with a small base has been narrowed by now. Few addresses are, so the function is
// only analyzed again once one is met.
type Bases { function: read Function, needed: [u64], findings: Findings? = none }

// What's known of a narrow sum's base, and stays true when loads are moved.
fn Bases.known(edit self, sum: Sum) -> Known {
  if sum.addend.width is :w64 { return unknown }
  var findings = @findings.take() else find_known(@function)
  entered = findings.readings.enter(Int(sum.at), edit findings.known)
  known = findings.known[Int(sum.base)]
  findings.readings.leave(entered, edit findings.known)
  @findings = findings

  lasting = @needed[Int(sum.base)] | fixed_bits(@function.code[Int(sum.base)])
  Known { ..unknown, zeros: known.zeros & lasting, ones: known.ones & lasting }
}

// A field that goes may change any value's unneeded bits, except for these. It only gives way to a
// load that's no wider than its result needs.
fn fixed_bits(instruction: Instruction) -> u64 {
  match instruction {
    :parameter | :load(_, _) => all_bits
    :binary(_, width, _, _) => ~width.mask
    :extract(field, _) => ~width_holding(low_bits(field.extent)).mask
    else => 0
  }
}

simd fn carry_out(function: Function, moves: [Move]) -> Function {
  // Each instruction that changes, with its move.
  var changes = List<(Value, Size)>()
  for turn, move in moves {
    if move.address is :changed(sum) { changes.push((sum.at, turn)) }
    changes.extend([(move.load, turn), (move.user, turn)])
  }

  changes.sort_by_int(((at, _)) => Int(at))
  var out = Rewriter.new(function.code, changes.size), next = 0
  for (at, turn) in changes {
    for kept in next..Int(at) { out.keep(Value(kept)) }
    moves[turn].rewrite(at, function.code[Int(at)], edit out)
    next = Int(at) + 1
  }

  for kept in next..function.code.size { out.keep(Value(kept)) }
  out.finish(function)
}

fn Move.rewrite(self, at: Value, instruction: Instruction, edit out: Rewriter) {
  if at == @user {
    @rewrite_user(instruction, edit out)
  } else if instruction is :load(_, old_address) {
    address = match @address {
      :constant(word) => out.constant(at, word)
      :changed(sum) => out.position(sum.at)
      :added => {
        skipped = out.constant(at, u64(@moved.window.skipped))
        out.add(at, :binary(:add, :w64, out.position(old_address), skipped))
      }
    }

    out.replace(at, :load(@moved.window.width, address))
  } else {
    :changed(sum) = @address else panic("a move changes nothing else")
    Addend { width, constant } = sum.addend
    out.replace(at, :binary(:add, width, out.position(sum.base), out.constant(at, constant)))
  }
}

fn Move.rewrite_user(self, user: Instruction, edit out: Rewriter) {
  (loaded, width) = (out.position(@load), @moved.window.width)
  if @moved.lift is some(lift) {
    low = if @moved.field is some(rest) { out.add(@user, :extract(rest, loaded)) } else { loaded }
    out.replace(@user, :binary(:shift_left, lift.width, low, out.constant(@user, u64(lift.by))))
    return
  }

  field = @moved.field else return out.redirect(@user, loaded)
  if user is :binary(:shift_right, _, _, _) and is_top_of_load(field, width) {
    out.replace(@user, :binary(:shift_right, width, loaded, out.constant(@user, field.offset)))
  } else {
    out.replace(@user, :extract(field, loaded))
  }
}
