// Plain versions of a function, of one instruction's fact and of the backward analysis, for the
// tests to compare with.

import ./rules { plain_extract, plain_result }
import ../../machine/ssa { Block, Function, Incoming, Inputs, Instruction, Value }
import ../../machine/word { all_bits }
import ../../rules/known { Known, exactly, from_masks, unknown, unreached }
import ../../rules/needs { field_needs, operand_needs }
import ../../rules/results { known_choice }

// All that a caller can see of a function, apart from its names.
pub data Listing {
  code: List<Instruction>,
  incoming: List<Incoming>,
  origins: List<Value>,
  blocks: List<Block>,
}

pub fn Listing.of(function: Function) -> Listing {
  var incoming = List<Incoming>()
  for instruction in function.code {
    :phi(phi) = instruction else continue
    incoming.grow_to(Int(phi.first) + phi.count, Incoming { from: 0, value: 0 })
    for i, input in function.inputs(phi) { incoming[Int(phi.first) + i] = input }
  }

  origins = List.filled_by(function.code.size, at => function.origin(Value(at)))
  blocks = List.filled_by(function.block_count, block => function.block_origin(Block(block)))
  Listing { code: function.code, incoming, origins, blocks }
}

pub fn Listing.inputs(self, phi: Inputs) -> [Incoming] {
  @incoming[phi.first..Int(phi.first) + phi.count]
}

pub fn Listing.operands(self, instruction: Instruction) -> List<Value> {
  match instruction {
    :parameter | :constant(_) | :label(_) | :jump(_) => []
    :move(a) | :extract(_, a) | :load(_, a) | :branch(a, _, _) | :ret(a) => [a]
    :binary(_, _, a, b) | :store(_, a, b) => [a, b]
    :select(condition, a, b) => [condition, a, b]
    :phi(phi) => @inputs(phi).map(input => input.value)
  }
}

pub fn plain_fact(instruction: Instruction, known: fn(Value) -> Known) -> Known {
  match instruction {
    :constant(word) => exactly(word)
    :move(a) => known(a)
    :binary(operator, width, a, b) => {
      (left, right) = (known(a), known(b))
      if left.is_unreached() or right.is_unreached() { return unreached }
      plain_result(operator, width, left, right)
    }
    :extract(field, a) => if known(a).is_unreached() {
      unreached
    } else {
      plain_extract(known(a), field)
    }
    :select(condition, a, b) => known_choice(known(condition), known(a), known(b))
    :load(width, _) => from_masks(~width.mask, 0)
    :phi(_) => unreached  // It takes in each input as that changes.
    :parameter | :store(_, _, _) | :label(_) | :jump(_) | :branch(_, _, _) | :ret(_) => unknown
  }
}

// Sweeps from the end, and then goes back to whatever grew after its visit, the latest first.
// `choose` says which instruction will compute a value, given its needed bits.
pub fn plain_needed(
  listing: Listing,
  known_at: fn(Value, Int) -> Known,
  choose: fn(Int, u64) -> Instruction,
) -> List<u64> {
  var needed = List.filled(listing.code.size, u64(0)), grown = Heap<Int>()
  var unvisited = needed.size
  loop {
    at = if unvisited > 0 { unvisited - 1 } else { -(grown.pop(is_less) else return needed) }
    unvisited = min(unvisited, at)
    for (operand, bits) in needs_of(
      listing,
      value => known_at(value, at),
      choose(at, needed[at]),
      needed[at],
    ) {
      source = Int(operand)
      if source >= unvisited and bits & ~needed[source] != 0 { grown.push(-source, is_less) }
      needed[source] |= bits
    }
  }
}

fn is_less(a: Int, b: Int) -> Bool { a < b }

pub fn needs_of(
  listing: Listing,
  known: fn(Value) -> Known,
  instruction: Instruction,
  needed: u64,
) -> List<(Value, u64)> {
  match instruction {
    :parameter | :constant(_) | :label(_) | :jump(_) => []
    :move(a) => [(a, needed)]
    :binary(operator, width, a, b) => {
      needs = operand_needs(operator, width, known(a), known(b), needed)
      [(a, needs.left), (b, needs.right)]
    }
    :extract(field, a) => [(a, field_needs(field, needed))]
    :select(condition, a, b) => if needed == 0 {
      []
    } else {
      [(condition, all_bits), (a, needed), (b, needed)]
    }
    :load(width, address) => if needed & width.mask == 0 { [] } else { [(address, all_bits)] }
    :phi(phi) => listing.inputs(phi).map(input => (input.value, needed))
    :store(width, address, a) => [(address, all_bits), (a, width.mask)]
    :branch(a, _, _) | :ret(a) => [(a, all_bits)]
  }
}
