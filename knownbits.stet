// Works out which bits of a function's values are known and which are needed, and uses that to
// delete, combine and narrow its instructions. README.md describes the machine.

pub module

import ./machine/builder
import ./machine/parser
import ./machine/ssa
import ./machine/interpreter
import ./machine/operations
import ./machine/verify
import ./machine/word
import ./rules/known

pub type Width = word.Width
pub type Operator = operations.Operator
pub type Field = operations.Field

pub type Function = ssa.Function
pub type Instruction = ssa.Instruction
pub type Value = ssa.Value
pub type Block = ssa.Block
pub type Incoming = ssa.Incoming
pub type Inputs = ssa.Inputs

pub type Builder = builder.Builder
pub type Malformed = verify.Malformed
pub type Flaw = verify.Flaw
pub type ParseError = parser.ParseError

pub type Memory = interpreter.Memory
pub type Store = interpreter.Store
pub type RunError = interpreter.RunError

pub type Known = known.Known

// Reads a function from its text form, which is also how a Function prints.
pub fn parse(text: Str) -> Function fails ParseError { parser.parse(text) }

// Runs a function, and returns its result. If it might loop forever, give it `max_jumps`, which
// counts branches too.
pub fn run(
  function: Function,
  arguments: [u64],
  edit memory: Memory,
  max_jumps: Size? = none,
) -> u64 fails RunError {
  interpreter.run(function, arguments, edit memory, max_jumps)
}
