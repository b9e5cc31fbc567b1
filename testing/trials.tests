// Runs functions on given or random inputs, and records all that can be seen from outside.

import random { Rng }

import ./generate { random_word }
import ../machine/flow { Flow }
import ../machine/interpreter { Memory, Store, run_with }
import ../machine/ssa { Block, Function, Value, entry }

// A random function may never return. The passes keep every jump, so two versions of one that are
// stopped after the same number of jumps have to have stored the same.
const max_jumps = 40

// Memory has `bytes` from `address` on, and zeros elsewhere.
pub data Trial { arguments: List<u64>, bytes: List<u8> = [], address: u64 = 0 }

pub data Outcome { stores: List<Store>, returned: u64? }

pub fn Outcome.stored(self) -> List<u64> { @stores.map(store => store.value) }

pub fn random_trial(edit rng: Rng, function: Function) -> Trial {
  arguments = List.filled_by(function.parameter_count(), _ => if rng.chance(0.5) {
    rng.next()
  } else {
    random_word(edit rng)
  })

  Trial { arguments, bytes: rng.bytes(72) }
}

pub fn Trial.outcome(self, function: Function) -> Outcome {
  @outcome_with(function, (_, word) => word)
}

pub fn Trial.outcome_with(self, function: Function, intercept: fn(Value, u64) -> u64) -> Outcome {
  var memory = Memory.new()
  memory.write(@address, @bytes)
  returned: u64? = run_with(
    function,
    @arguments,
    edit memory,
    max_jumps,
    intercept,
  ) catch :too_many_jumps {
    none
  }

  Outcome { stores: memory.stores, returned }
}

// The addresses that each load reads on each of its turns, by the load's origin.
pub fn Trial.reads(self, function: Function) -> Map<Value, List<List<u64>>> {
  var reads = Map<Value, List<List<u64>>>(), words = List.filled(function.code.size, u64(0))
  _ = @outcome_with(function, (value, word) => {
    if function.code[Int(value)] is :load(width, address) {
      addresses = List.filled_by(width.bits / 8, i => words[Int(address)] +% u64(i))
      reads.get_or_insert(function.origin(value), []).push(addresses)
    }

    words[Int(value)] = word
    word
  })

  reads
}

// Visits each block as it ends in a run, with the words of the values that it can use.
pub fn Trial.each_block(self, function: Function, visit: fn(Block, Map<Value, u64>)) {
  var log = Deque<(Value, u64)>(), words = Map<Value, u64>(), homes = Map<Value, Block>()
  _ = @outcome_with(function, (value, word) => {
    if function.code[Int(value)].is_preset() {
      words[value] = word
    } else {
      log.push_back((value, word))
    }

    word
  })

  places = Flow.of(function).places
  var block = entry
  for _ in 0..=max_jumps {
    place = places[Int(block)]
    for instruction in function.code[place.label..place.end] {
      if instruction.is_preset() or not instruction.has_result() { continue }
      (value, word) = log.pop_front() else panic("the run computed it")
      (words[value], homes[value]) = (word, block)
    }

    var usable = copy words
    usable.retain((value, _) => places[Int(homes.get(value) else entry)].dominates(place))
    visit(block, usable)
    block = match function.code[place.end] {
      :jump(target) => target
      :branch(condition, yes, no) => if words.get(condition) == 0 { no } else { yes }
      else => return
    }
  }
}
