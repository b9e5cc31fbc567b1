// The terms in which the passes state their claims. `words` has a word for each value of a
// function, at the moment when one instruction runs.

import ../machine/interpreter { Memory }
import ../machine/ssa { Instruction, Value }
import ../rules/known { Known }

pub spec fn word_of(words: [u64], value: Value) -> u64 { words.get(Int(value)) else 0 }

// An instruction's result, or else the word that it stores, tests or returns.
pub spec fn computed(instruction: Instruction, words: [u64], memory: Memory) -> u64 {
  match instruction {
    :constant(word) => word
    :move(a) | :branch(a, _, _) | :ret(a) => word_of(words, a)
    :binary(operator, width, a, b) => operator.apply(width, word_of(words, a), word_of(words, b))
    :extract(field, a) => field.extract(word_of(words, a))
    :select(condition, a, b) => word_of(words, if word_of(words, condition) != 0 { a } else { b })
    :load(width, address) => memory.load(width, word_of(words, address))
    :store(width, _, a) => word_of(words, a) & width.mask
    :parameter | :phi(_) | :label(_) | :jump(_) => 0
  }
}

pub spec fn fits(known: [Known], words: [u64], value: Value) -> Bool {
  Int(value) < known.size and known[Int(value)].admits(word_of(words, value))
}

pub spec fn operands_fit(known: [Known], words: [u64], instruction: Instruction) -> Bool {
  match instruction {
    :move(a) | :extract(_, a) => fits(known, words, a)
    :binary(_, _, a, b) => fits(known, words, a) and fits(known, words, b)
    :select(condition, a, b) =>
      fits(known, words, condition) and fits(known, words, a) and fits(known, words, b)
    else => true
  }
}

pub data Run { words: List<u64>, memory: Memory }

pub spec fn Run.result(self, instruction: Instruction) -> u64 {
  computed(instruction, @words, @memory)
}

// Whether each constant, move, operator and extraction has the word that it computes. Parameters,
// phis, selects and loads may have any.
pub spec fn Run.follows(self, code: [Instruction]) -> Bool {
  every at in 0..code.size {
    if code[at] is :constant(_) | :move(_) | :binary(_, _, _, _) | :extract(_, _) {
      (@words.get(at) else 0) == @result(code[at])
    }
  }
}

// The same moment in two runs, before and after a change. Only the words from before are supposed
// to fit what's known.
pub data Runs { before: List<u64>, after: List<u64>, memory: Memory }

// Whether the two differ only in bits that aren't needed.
pub spec fn Runs.agree(self, needed: [u64]) -> Bool {
  every at in 0..needed.size {
    ((@before.get(at) else 0) ^ (@after.get(at) else 0)) & needed[at] == 0
  }
}

// Whether `new`, after the change, gives the `needed` bits that `original` did before it.
pub spec fn Runs.keep_bits(self, original: Instruction, new: Instruction, needed: u64) -> Bool {
  (computed(original, @before, @memory) ^ computed(new, @after, @memory)) & needed == 0
}

// Whether a store, a branch or a return does just what it did before.
pub spec fn Runs.keep_effect(self, instruction: Instruction) -> Bool {
  computed(instruction, @before, @memory) == computed(instruction, @after, @memory)
    and if instruction is :store(_, address, _) {
      word_of(@before, address) == word_of(@after, address)
    } else {
      true
    }
}

pub proof fn agree_in_fewer_bits(runs: Runs, needed: [u64], value: Value, bits: u64) {
  require runs.agree(needed)
  claim if has_needs(needed, value, bits) {
    (word_of(runs.before, value) ^ word_of(runs.after, value)) & bits == 0
  }
}

pub spec fn has_needs(needed: [u64], value: Value, bits: u64) -> Bool {
  Int(value) < needed.size and bits & ~needed[Int(value)] == 0
}
