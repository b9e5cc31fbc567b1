// Raises a moved load's address by the bytes that it skips.

import ../../machine/ssa { Instruction, Value }
import ../../rules/known { Known }
import ../../rules/loads { Addend }

pub type Address =
  | constant(u64)
  | changed(Sum)
  | canceled(Sum)  // The sum would do nothing, so its base takes its place.
  | added          // A new `add.64` goes just before the load.

// An `add` of a constant.
pub data Sum { at: Value, base: Value, addend: Addend }

// `known_of_base` may only give bits that stay true when loads are moved.
pub fn raised(
  code: [Instruction],
  address: Value,
  skipped: Size,
  is_shared: Bool,
  known_of_base: fn(Sum) -> Known,
) -> Address {
  if code[Int(address)] is :constant(word) { return :constant(word +% u64(skipped)) }
  if is_shared { return :added }
  sum = as_sum(code, address) else return :added
  base = known_of_base(sum)
  addend = sum.addend.raised(base, skipped) else return :added
  if addend.does_nothing(base) { :canceled(sum) } else { :changed(Sum { ..sum, addend }) }
}

fn as_sum(code: [Instruction], at: Value) -> Sum? {
  :binary(:add, width, a, b) = code[Int(at)] else return none
  (base, other) = if code[Int(b)] is :constant(_) { (a, b) } else { (b, a) }
  :constant(constant) = code[Int(other)] else return none
  Sum { at, base, addend: Addend { width, constant } }
}
