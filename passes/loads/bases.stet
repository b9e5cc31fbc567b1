// Works out which known bits of an address's base stay true when loads are moved.

import ./addresses { Sum }
import ./moves { NewField }
import ../forward { Findings, find_known }
import ../../machine/ssa { Function, Instruction, Value }
import ../../machine/word { Width, all_bits, low_bits }
import ../../rules/known { Known, unknown }
import ../../rules/loads { Window }
import ../../rules/narrowing { width_holding }

// An `add.64` with a small base has been narrowed by now. Few addresses are, so the function is
// only analyzed again once one is met.
pub type Bases {
  function: read Function,
  needed: [u64],
  findings: Findings? = none,
  stand_ins: Map<Value, Width> = Map(),  // The shared load that may take each field's place.
}

pub fn Bases.new(function: Function, needed: [u64]) -> Bases { Bases { function, needed } }

// A load that serves several fields may be wider than one that gives way to it. Loads are taken in
// order, so this is known before any sum of that field is met.
pub inline fn Bases.note(edit self, window: Window, fields: [NewField]) {
  if fields.size == 1 { return }
  for NewField { user, moved } in fields {
    if moved.goes() { @stand_ins[user] = window.width }
  }
}

// What's known of a narrow sum's base, and stays true when loads are moved.
pub fn Bases.known(edit self, sum: Sum) -> Known {
  if sum.addend.width is :w64 { return unknown }
  findings = @findings.take() else find_known(@function)
  known = findings.readings.find(Int(sum.at), sum.base) else findings.known[Int(sum.base)]
  @findings = findings

  loaded = @stand_ins.get(sum.base)?.mask else 0
  lasting = @needed[Int(sum.base)] | (fixed_bits(@function.code[Int(sum.base)]) & ~loaded)
  Known { ..unknown, zeros: known.zeros & lasting, ones: known.ones & lasting }
}

// A field that goes may change any value's unneeded bits, except for these. A load's only field
// gives way to one that's no wider than its result needs.
fn fixed_bits(instruction: Instruction) -> u64 {
  match instruction {
    :parameter | :load(_, _) => all_bits
    :binary(_, width, _, _) => ~width.mask
    :extract(field, _) => ~width_holding(low_bits(field.extent)).mask
    else => 0
  }
}
