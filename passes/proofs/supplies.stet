// What each instruction has to ask of its operands, and why that's enough.

import ../runs { Runs, agree_in_fewer_bits, has_needs, operands_fit, word_of }
import ../../machine/interpreter { a_load_reads_low_bytes }
import ../../machine/ssa { Instruction, Value }
import ../../machine/word { Width, all_bits }
import ../../rules/known { Known }
import ../../rules/needs { field_needs, operand_needs }
import ../../rules/proved {
  Change, Operands, a_field_needs_no_other_bits, unneeded_bits_do_not_matter,
}

// Whether `needed` has all that an instruction needs to get `bits` of its result right.
pub spec fn is_supplied(
  instruction: Instruction,
  known: [Known],
  needed: [u64],
  bits: u64,
) -> Bool {
  match instruction {
    :move(a) => has_needs(needed, a, bits)
    :binary(operator, width, a, b) => {
      if Int(a) >= known.size or Int(b) >= known.size { return false }
      needs = operand_needs(operator, width, known[Int(a)], known[Int(b)], bits)
      has_needs(needed, a, needs.left) and has_needs(needed, b, needs.right)
    }
    :extract(field, a) => has_needs(needed, a, field_needs(field, bits))
    :select(condition, a, b) => bits == 0
      or (has_needs(needed, condition, all_bits)
        and has_needs(needed, a, bits)
        and has_needs(needed, b, bits))
    :load(width, address) => bits & width.mask == 0 or has_needs(needed, address, all_bits)
    :store(width, address, a) =>
      has_needs(needed, address, all_bits) and has_needs(needed, a, width.mask)
    :branch(a, _, _) | :ret(a) => has_needs(needed, a, all_bits)
    :parameter | :constant(_) | :phi(_) | :label(_) | :jump(_) => true
  }
}

pub proof fn supplies_suffice(
  instruction: Instruction,
  known: [Known],
  needed: [u64],
  bits: u64,
  runs: Runs,
) {
  require is_supplied(instruction, known, needed, bits), runs.agree(needed)
  require instruction is not :binary(_, _, _, _) or operands_fit(known, runs.before, instruction)
  claim if instruction.has_result() {
    runs.keep_bits(instruction, instruction, bits)
  } else {
    runs.keep_effect(instruction)
  }

  match instruction {
    :binary(operator, width, a, b) => {
      spec o = Operands {
        x: word_of(runs.before, a),
        y: word_of(runs.before, b),
        a: known[Int(a)],
        b: known[Int(b)],
      }

      unneeded_bits_do_not_matter(operator, width, o, Change {
        x: word_of(runs.after, a),
        y: word_of(runs.after, b),
        needed: bits,
      })
    }
    :extract(field, a) => {
      a_field_needs_no_other_bits(field, word_of(runs.before, a), word_of(runs.after, a), bits)
    }
    :select(condition, a, b) => {
      agree_in_fewer_bits(runs, needed, a, bits)
      agree_in_fewer_bits(runs, needed, b, bits)
    }
    :load(width, address) => {
      whole_word_agrees(runs, needed, address)
      a_load_reads_low_bytes(runs.memory, width, word_of(runs.before, address))
      a_load_reads_low_bytes(runs.memory, width, word_of(runs.after, address))
      masked_words_agree(
        runs.memory.load(:w64, word_of(runs.before, address)),
        runs.memory.load(:w64, word_of(runs.after, address)),
        width.mask,
        bits,
      )
    }
    :store(width, address, a) => {
      masked_words_agree(word_of(runs.before, a), word_of(runs.after, a), width.mask, bits)
    }
    else => {}
  }
}

proof fn whole_word_agrees(runs: Runs, needed: [u64], value: Value) {
  require runs.agree(needed)
  claim if has_needs(needed, value, all_bits) {
    word_of(runs.before, value) == word_of(runs.after, value)
  }

  agree_in_fewer_bits(runs, needed, value, all_bits)
}

proof fn masked_words_agree(x: u64, y: u64, mask: u64, bits: u64) {
  claim if bits & mask == 0 { ((x & mask) ^ (y & mask)) & bits == 0 }
  claim if (x ^ y) & mask == 0 { x & mask == y & mask }
}
