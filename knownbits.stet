// Works out which bits of a function's values are known and which are needed, and uses that to
// delete, combine and narrow its instructions. README.md describes the machine.

pub module

import ./machine/builder
import ./machine/parser
import ./machine/ssa
import ./machine/interpreter
import ./machine/operations
import ./machine/verify
import ./machine/word
import ./passes/backward { find_needed }
import ./passes/forward { Findings, find_known }
import ./passes/move_loads { move_loads }
import ./passes/simplify { simplify_and_combine, simplify_and_find_uses }
import ./passes/views { History }
import ./rules/known

pub type Width = word.Width
pub type Operator = operations.Operator
pub type Field = operations.Field

pub type Function = ssa.Function
pub type Instruction = ssa.Instruction
pub type Value = ssa.Value
pub type Block = ssa.Block
pub type Incoming = ssa.Incoming
pub type Inputs = ssa.Inputs

pub type Builder = builder.Builder
pub type Malformed = verify.Malformed
pub type Flaw = verify.Flaw
pub type ParseError = parser.ParseError

pub type Memory = interpreter.Memory
pub type Store = interpreter.Store
pub type RunError = interpreter.RunError

pub type Known = known.Known

// Reads a function from its text form, which is also how a Function prints.
pub fn parse(text: Str) -> Function fails ParseError {
  claim terminates

  parser.parse(text)
}

// Runs a function, and returns its result. If it might loop forever, give it `max_jumps`, which
// counts branches too.
pub fn run(
  function: Function,
  arguments: [u64],
  edit memory: Memory,
  max_jumps: Size? = none,
) -> u64 fails RunError {
  interpreter.run(function, arguments, edit memory, max_jumps)
}

// What's known and needed of each value of one function, and what its branches teach.
pub type Analysis {
  facts: List<Known>,
  needs: List<u64>,
  ranks: List<u32?>,  // Of each block that may be reached.
  history: History,
}

pub fn analyze(function: Function) -> Analysis {
  claim terminates

  var findings = find_known(function)
  needs = find_needed(function, edit findings)
  Findings { known: facts, flow, ranks, changes, .. } = take findings
  Analysis {
    facts,
    needs,
    ranks: List.filled_by(ranks.size, at => if flow.places[at].is_reached {
      ranks[at]
    } else {
      none
    }),
    history: History.of(changes),
  }
}

// What holds of a value's bits each time that it's computed, for every input.
pub fn Analysis.known(self, value: Value) -> Known {
  require Int(value) < @needs.size
  claim result.zeros & result.ones == 0

  @fact(value)
}

// What holds of a value's bits whenever a block runs. That's nothing if the block is never reached.
// If the block can't use the value, it's what held whenever that was last computed, which may be a
// little more than `known(value)`.
pub fn Analysis.known_in(self, value: Value, block: Block) -> Known {
  require Int(value) < @needs.size
  claim result.zeros & result.ones == 0

  rank = @ranks[Int(block)] else return known.unknown
  @fact(@history.node(value, rank))
}

fn Analysis.fact(self, node: Value) -> Known {
  fact = @facts[Int(node)]
  if fact.is_unreached() { known.unknown } else { fact }
}

// If this is false, the block never runs, for any input.
pub fn Analysis.may_reach(self, block: Block) -> Bool { @ranks[Int(block)] is not none }

// The bits of a value that may affect a store, a branch or the function's result.
pub fn Analysis.needed(self, value: Value) -> u64 { @needs[Int(value)] }

// Returns a function that stores and returns exactly what this one does, with no more instructions.
pub fn optimize(function: Function) -> Function {
  claim terminates

  // Masks are deleted before they can be merged into a field. The second round then deletes what
  // the fields replaced, and the masks that a narrowed instruction has made needless.
  (simplest, uses) = simplify_and_find_uses(simplify_and_combine(function))

  // Only now is it plain which loads are only used for their fields.
  move_loads(simplest, uses, function)
}
