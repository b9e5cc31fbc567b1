// Works out which known bits of an address's base stay true when loads are moved. A narrow sum
// can only be widened or dropped on the strength of those.

import ./addresses { Sum }
import ./moves { Moves }
import ../forward { Findings, find_known }
import ../../machine/ssa { Function, Instruction, Value }
import ../../machine/word { all_bits, low_bits }
import ../../rules/known { Known, unknown }
import ../../rules/narrowing { width_holding }

// An `add.64` with a small base has been narrowed by now. Few addresses are, so the function is
// only analyzed again once one is met.
pub type Bases { function: read Function, needed: [u64], findings: Findings? = none }

pub fn Bases.new(function: Function, needed: [u64]) -> Bases { Bases { function, needed } }

// `moves` has the loads above the sum, which include any that its base is a field of.
pub inline fn Bases.known(edit self, sum: Sum, moves: Moves) -> Known {
  if sum.addend.width is :w64 { return unknown }
  known = @known_before_moving(sum)
  lasting = @needed[Int(sum.base)] | ~changeable_bits(@function.code, sum.base, moves)
  Known { ..unknown, zeros: known.zeros & lasting, ones: known.ones & lasting }
}

fn Bases.known_before_moving(edit self, sum: Sum) -> Known {
  if @findings is none { @findings = find_known(@function) }
  findings = @findings else panic("the function has just been analyzed")
  findings.readings.find(Int(sum.at), sum.base) else findings.known[Int(sum.base)]
}

// The bits of a value that moving loads may change, if they aren't needed. A field that goes may
// change any bit that a later instruction doesn't always clear. If the value is such a field
// itself, it also gets all the bits of its load, which may be wider for the sake of another field.
fn changeable_bits(code: [Instruction], value: Value, moves: Moves) -> u64 {
  own = match code[Int(value)] {
    :parameter | :load(_, _) => u64(0)
    :binary(_, width, _, _) => width.mask
    :extract(field, _) => width_holding(low_bits(field.extent)).mask
    else => all_bits
  }

  own | (moves.stand_ins[Int(value)]?.mask else 0)
}
