// Writes a function out again, with its moved loads, their addresses and their fields changed.

import ./addresses { Sum }
import ./moves { MovedLoad, Moves, NewField }
import ../../machine/rewriter { Rewriter }
import ../../machine/ssa { Function, Instruction, Value }
import ../../rules/loads { is_top_of_load }

type Role = sum | load | field(u32)

pub simd fn carry_out(function: Function, moves: Moves) -> Function {
  // Each instruction that changes, with its move and its role in that.
  var changes = List<(Value, u32, Role)>()
  for turn, move in moves.loads {
    if move.address is :changed(sum) | :canceled(sum) { changes.push((sum.at, u32(turn), :sum)) }
    changes.push((move.load, u32(turn), :load))
    for i in move.first..move.end {
      changes.push((moves.fields[i].user, u32(turn), :field(u32(i))))
    }
  }

  changes.sort_by_int(((at, _, _)) => Int(at))
  var out = Rewriter.new(function, changes.size), next = 0
  for (at, turn, role) in changes {
    for kept in next..Int(at) { out.keep(Value(kept)) }
    move = moves.loads[turn]
    instruction = function.code[Int(at)]
    match role {
      :sum => rewrite_sum(move, edit out)
      :load => rewrite_load(move, instruction, edit out)
      :field(i) => rewrite_field(move, moves.fields[i], instruction, edit out)
    }

    next = Int(at) + 1
  }

  for kept in next..function.code.size { out.keep(Value(kept)) }
  out.finish()
}

fn rewrite_sum(move: MovedLoad, edit out: Rewriter) {
  if move.address is :canceled(sum) { return out.redirect(sum.at, out.position(sum.base)) }
  :changed(Sum { at, base, addend }) = move.address else panic("no other address is changed")
  out.replace(
    at,
    :binary(:add, addend.width, out.position(base), out.constant(at, addend.constant)),
  )
}

fn rewrite_load(move: MovedLoad, instruction: Instruction, edit out: Rewriter) {
  :load(_, old_address) = instruction else panic("only a load is moved")
  address = match move.address {
    :constant(word) => out.constant(move.load, word)
    :changed(sum) | :canceled(sum) => out.position(sum.at)
    :added => {
      skipped = out.constant(move.load, u64(move.window.skipped))
      out.add(move.load, :binary(:add, :w64, out.position(old_address), skipped))
    }
  }

  out.replace(move.load, :load(move.window.width, address))
}

fn rewrite_field(move: MovedLoad, new: NewField, instruction: Instruction, edit out: Rewriter) {
  NewField { user, moved } = new
  (loaded, width) = (out.position(move.load), move.window.width)
  if moved.lift is some(lift) {
    low = if moved.field is some(rest) { out.add(user, :extract(rest, loaded)) } else { loaded }
    out.replace(user, :binary(:shift_left, lift.width, low, out.constant(user, u64(lift.by))))
    return
  }

  field = moved.field else return out.redirect(user, loaded)
  if instruction is :binary(:shift_right, _, _, _) and is_top_of_load(field, width) {
    out.replace(user, :binary(:shift_right, width, loaded, out.constant(user, field.offset)))
  } else {
    out.replace(user, :extract(field, loaded))
  }
}
