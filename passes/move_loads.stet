// Lets a load whose uses all take fields shed the low bytes that aren't needed.

import ./combine { Extraction, as_extraction }
import ./forward { Findings, find_known }
import ../machine/compact { Compacted }
import ../machine/operations { Field }
import ../machine/rewriter { Rewriter }
import ../machine/ssa { Function, Instruction, Value }
import ../machine/uses { Uses }
import ../machine/word { Width, all_bits, low_bits }
import ../rules/known { Known, unknown }
import ../rules/loads {
  Addend, MovedField, Window, a_window_serves_fewer_bits, is_top_of_load, moved_field,
  smaller_window,
}
import ../rules/narrowing { width_holding }
import ../rules/needs { field_needs }

// `user` is the instruction that takes the field, and `needed` has bits of its result.
type FieldUse { load: Value, user: Value, field: Field, needed: u64 }

// The bits of the load that it needs.
fn FieldUse.loaded_bits(self) -> u64 { field_needs(@field, @needed) }

type NewField { user: Value, moved: MovedField }

// Its fields are `first..end` of a list that all the moves share, which saves allocating for each.
type MovedLoad { load: Value, window: Window, address: Address, first: u32, end: u32 }

type Address =
  | constant(u64)
  | changed(Sum)
  | canceled(Sum)  // The sum would do nothing, so its base takes its place.
  | added          // A new `add.64` goes just before the load.

// An `add` of a constant.
type Sum { at: Value, base: Value, addend: Addend }

// The result has no more instructions than `given`, which `simplest` was made from.
pub fn move_loads(take simplest: Compacted, uses: Uses, given: Function) -> Function {
  if uses.of_loads.is_empty() { return take simplest.function }

  needed = simplest.needed()
  function = take simplest.function
  var fields = List<NewField>()
  var moves = find_moves(function, uses, needed, edit fields)
  keep_affordable(edit moves, fields, given.instruction_count() - function.instruction_count())
  if moves.is_empty() { function } else { carry_out(function, moves, fields) }
}

simd fn find_moves(
  function: Function,
  uses: Uses,
  needed: [u64],
  edit fields: List<NewField>,
) -> List<MovedLoad> {
  code = function.code[..]
  var moves = List<MovedLoad>(), bases = Bases { function, needed }
  candidates = field_uses(code, uses, needed)
  groups = candidates.chunks_by(use => use.load)
  moves.reserve(groups.size)
  fields.reserve(candidates.size)
  for group in groups {
    load = group[0].load
    if uses.count(load) > group.size { continue }
    :load(width, old_address) = code[Int(load)] else panic("only a load's users are listed")
    window = shared_window(width, group) else continue
    is_shared = uses.count(old_address) > 1
    address = raised(code, old_address, window.skipped, is_shared, edit bases)
    first = u32(fields.size)
    for use in group {
      fields.push(NewField {
        user: use.user,
        moved: moved_field(width, window, use.field, use.needed),
      })
    }

    bases.note(window, fields[first..])
    moves.push(MovedLoad { load, window, address, first, end: u32(fields.size) })
  }

  moves
}

// They're in the order of their loads.
inline fn field_uses(code: [Instruction], uses: Uses, needed: [u64]) -> List<FieldUse> {
  var found = List<FieldUse>()
  for user in uses.of_loads {
    if code[Int(user)] is :binary(:bit_and | :shift_left, _, _, _) { continue }
    Extraction { field, source: load } = as_extraction(code, code[Int(user)]) else continue
    found.push(FieldUse { load, user, field, needed: needed[Int(user)] })
  }

  found.sort_by_int(use => Int(use.load))
  found
}

inline fn shared_window(width: Width, group: [FieldUse]) -> Window? {
  claim if result is some(found) {
    every use in group { found.serves(width, use.loaded_bits()) }
  }

  var needed = u64(0)
  for i, use in group {
    invariant every done in group[..i] {
      done.loaded_bits() & width.mask != 0 and done.loaded_bits() & width.mask & ~needed == 0
    }

    bits = use.loaded_bits() & width.mask
    if bits == 0 { return none }  // It's really a constant, which another round would find.
    needed |= bits
  }

  window = try smaller_window(width, needed)
  prove every use in group { window.serves(width, use.loaded_bits()) } by {
    a_window_serves_fewer_bits(window, width, needed, use.loaded_bits())
  }

  window
}

// How many more instructions there are after the move.
fn MovedLoad.cost(self, fields: [NewField]) -> Int {
  Int(@address is :added)
    - Int(@address is :canceled(_))
    + fields[@first..@end].sum(
      new => Int(new.moved.lift is not none) - Int(new.moved.field is none)
    )
}

// The moves that save instructions help to pay for the others, and the earliest go first.
fn keep_affordable(edit moves: List<MovedLoad>, fields: [NewField], saved: Size) {
  var spare = saved + moves.sum(move => max(-move.cost(fields), 0))
  moves.retain(move => {
    price = max(move.cost(fields), 0)
    if price > spare { return false }
    spare -= price
    true
  })
}

fn raised(
  code: [Instruction],
  address: Value,
  skipped: Size,
  is_shared: Bool,
  edit bases: Bases,
) -> Address {
  if code[Int(address)] is :constant(word) { return :constant(word +% u64(skipped)) }
  if is_shared { return :added }
  sum = as_sum(code, address) else return :added
  base = bases.known(sum)
  addend = sum.addend.raised(base, skipped) else return :added
  if addend.does_nothing(base) { :canceled(sum) } else { :changed(Sum { ..sum, addend }) }
}

fn as_sum(code: [Instruction], at: Value) -> Sum? {
  :binary(:add, width, a, b) = code[Int(at)] else return none
  (base, other) = if code[Int(b)] is :constant(_) { (a, b) } else { (b, a) }
  :constant(constant) = code[Int(other)] else return none
  Sum { at, base, addend: Addend { width, constant } }
}

// An `add.64` with a small base has been narrowed by now. Few addresses are, so the function is
// only analyzed again once one is met.
type Bases {
  function: read Function,
  needed: [u64],
  findings: Findings? = none,
  stand_ins: Map<Value, Width> = Map(),  // The shared load that may take each field's place.
}

// A load that serves several fields may be wider than one that gives way to it. Loads are taken in
// order, so this is known before any sum of that field is met.
inline fn Bases.note(edit self, window: Window, fields: [NewField]) {
  if fields.size == 1 { return }
  for NewField { user, moved } in fields {
    if moved.goes() { @stand_ins[user] = window.width }
  }
}

// What's known of a narrow sum's base, and stays true when loads are moved.
fn Bases.known(edit self, sum: Sum) -> Known {
  if sum.addend.width is :w64 { return unknown }
  findings = @findings.take() else find_known(@function)
  known = findings.readings.find(Int(sum.at), sum.base) else findings.known[Int(sum.base)]
  @findings = findings

  loaded = @stand_ins.get(sum.base)?.mask else 0
  lasting = @needed[Int(sum.base)] | (fixed_bits(@function.code[Int(sum.base)]) & ~loaded)
  Known { ..unknown, zeros: known.zeros & lasting, ones: known.ones & lasting }
}

// A field that goes may change any value's unneeded bits, except for these. A load's only field
// gives way to one that's no wider than its result needs.
fn fixed_bits(instruction: Instruction) -> u64 {
  match instruction {
    :parameter | :load(_, _) => all_bits
    :binary(_, width, _, _) => ~width.mask
    :extract(field, _) => ~width_holding(low_bits(field.extent)).mask
    else => 0
  }
}

type Role = sum | load | field(u32)

simd fn carry_out(function: Function, moves: [MovedLoad], fields: [NewField]) -> Function {
  // Each instruction that changes, with its move and its role in that.
  var changes = List<(Value, u32, Role)>()
  for turn, move in moves {
    if move.address is :changed(sum) | :canceled(sum) { changes.push((sum.at, u32(turn), :sum)) }
    changes.push((move.load, u32(turn), :load))
    for i in move.first..move.end { changes.push((fields[i].user, u32(turn), :field(u32(i)))) }
  }

  changes.sort_by_int(((at, _, _)) => Int(at))
  var out = Rewriter.new(function, changes.size), next = 0
  for (at, turn, role) in changes {
    for kept in next..Int(at) { out.keep(Value(kept)) }
    move = moves[turn]
    instruction = function.code[Int(at)]
    match role {
      :sum => move.rewrite_sum(edit out)
      :load => move.rewrite_load(instruction, edit out)
      :field(i) => move.rewrite_field(fields[i], instruction, edit out)
    }

    next = Int(at) + 1
  }

  for kept in next..function.code.size { out.keep(Value(kept)) }
  out.finish()
}

fn MovedLoad.rewrite_sum(self, edit out: Rewriter) {
  if @address is :canceled(sum) { return out.redirect(sum.at, out.position(sum.base)) }
  :changed(Sum { at, base, addend }) = @address else panic("no other address is changed")
  out.replace(
    at,
    :binary(:add, addend.width, out.position(base), out.constant(at, addend.constant)),
  )
}

fn MovedLoad.rewrite_load(self, instruction: Instruction, edit out: Rewriter) {
  :load(_, old_address) = instruction else panic("only a load is moved")
  address = match @address {
    :constant(word) => out.constant(@load, word)
    :changed(sum) | :canceled(sum) => out.position(sum.at)
    :added => {
      skipped = out.constant(@load, u64(@window.skipped))
      out.add(@load, :binary(:add, :w64, out.position(old_address), skipped))
    }
  }

  out.replace(@load, :load(@window.width, address))
}

fn MovedLoad.rewrite_field(self, new: NewField, instruction: Instruction, edit out: Rewriter) {
  NewField { user, moved } = new
  (loaded, width) = (out.position(@load), @window.width)
  if moved.lift is some(lift) {
    low = if moved.field is some(rest) { out.add(user, :extract(rest, loaded)) } else { loaded }
    out.replace(user, :binary(:shift_left, lift.width, low, out.constant(user, u64(lift.by))))
    return
  }

  field = moved.field else return out.redirect(user, loaded)
  if instruction is :binary(:shift_right, _, _, _) and is_top_of_load(field, width) {
    out.replace(user, :binary(:shift_right, width, loaded, out.constant(user, field.offset)))
  } else {
    out.replace(user, :extract(field, loaded))
  }
}
