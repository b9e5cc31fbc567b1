// Runs a function. What it stores and returns here is what the optimizer has to preserve.

import ./ssa { Block, Function, Value, entry }
import ./word { Width }

pub data Store { width: Width, address: u64, value: u64 }

// 2^64 bytes that start as zeros. Numbers are little-endian, and addresses wrap.
pub type Memory { bytes: Map<u64, u8>, pub readonly stores: List<Store> }

pub fn Memory.new() -> Memory { Memory { bytes: Map(), stores: [] } }

// Puts data in memory for a function to read. It isn't listed in `stores`.
pub fn Memory.write(edit self, address: u64, data: [u8]) {
  for i, byte in data { @bytes[address +% u64(i)] = byte }
}

pub fn Memory.load(self, width: Width, address: u64) -> u64 {
  var word = u64(0)
  for i in 0..width.bits / 8 { word |= u64(@bytes.get(address +% u64(i)) else 0) << (8 * i) }
  word
}

pub proof fn a_load_reads_low_bytes(memory: Memory, width: Width, address: u64) {
  claim memory.load(width, address) == memory.load(:w64, address) & width.mask by { cases width }
}

fn Memory.store(edit self, width: Width, address: u64, value: u64) {
  @write(address, value.le_bytes()[..width.bits / 8])
  @stores.push(Store { width, address, value: value & width.mask })
}

pub type RunError = wrong_argument_count | too_many_jumps

RunError is Shown {
  fn text(self) -> Text {
    match self {
      :wrong_argument_count => "the function needs one argument for each parameter"
      :too_many_jumps => "the function hadn't returned after max_jumps jumps"
    }
  }
}

pub fn run(
  function: Function,
  arguments: [u64],
  edit memory: Memory,
  max_jumps: Size? = none,
) -> u64 fails RunError {
  run_with(function, arguments, edit memory, max_jumps, (_, word) => word)
}

// Passes each word that's computed through `intercept`, so that a test can watch or change it.
pub fn run_with(
  function: Function,
  arguments: [u64],
  edit memory: Memory,
  max_jumps: Size?,
  intercept: fn(Value, u64) -> u64,
) -> u64 fails RunError {
  if arguments.size != function.parameter_count() { fail :wrong_argument_count }
  var frame = Frame.new(function, arguments), block = entry, jumps = 0
  loop {
    end = frame.run_body(function, block, edit memory, intercept)
    next = match function.code[end] {
      :jump(target) => target
      :branch(condition, yes, no) => if frame.word(condition) != 0 { yes } else { no }
      :ret(a) => return frame.word(a)
      else => panic("run_body stops at the end of the block")
    }

    if max_jumps is some(limit) and jumps == limit { fail :too_many_jumps }
    jumps += 1
    frame.set_phis(function, block, next, intercept)
    block = next
  }
}

type Frame { words: List<u64>, labels: List<Int> }

fn Frame.new(function: Function, arguments: [u64]) -> Frame {
  var words = List.filled(function.code.size, u64(0)), labels = List.filled(function.block_count, 0)
  var taken = 0
  for at, instruction in function.code {
    match instruction {
      :parameter => {
        words[at] = arguments[taken]
        taken += 1
      }
      :constant(number) => words[at] = number
      :label(block) => labels[Int(block)] = at
      else => {}
    }
  }

  Frame { words, labels }
}

fn Frame.word(self, value: Value) -> u64 { @words[Int(value)] }

// Runs a block up to the instruction that ends it, and returns that one's position.
fn Frame.run_body(
  edit self,
  function: Function,
  block: Block,
  edit memory: Memory,
  intercept: fn(Value, u64) -> u64,
) -> Int {
  for at in @labels[Int(block)]..function.code.size {
    word = match function.code[at] {
      :parameter | :constant(_) | :label(_) | :phi(_) => continue
      :move(a) => @word(a)
      :binary(operator, width, a, b) => operator.apply(width, @word(a), @word(b))
      :extract(field, a) => field.extract(@word(a))
      :select(condition, a, b) => @word(if @word(condition) != 0 { a } else { b })
      :load(width, address) => memory.load(width, @word(address))
      :store(width, address, a) => {
        memory.store(width, @word(address), @word(a))
        continue
      }
      :jump(_) | :branch(_, _, _) | :ret(_) => return at
    }

    @words[at] = intercept(Value(at), word)
  }

  panic("every block has an end")
}

// A block's phis all read their inputs before any of them is written.
fn Frame.set_phis(
  edit self,
  function: Function,
  from: Block,
  to: Block,
  intercept: fn(Value, u64) -> u64,
) {
  var updates = List<(Int, u64)>()
  for at in @labels[Int(to)] + 1..function.code.size {
    if function.code[at].is_preset() { continue }
    :phi(phi) = function.code[at] else break
    input = function.inputs(phi).first_where(each => each.from == from)
      else panic("a phi has an input for each predecessor")
    updates.push((at, @word(input.value)))
  }

  for (at, word) in updates { @words[at] = intercept(Value(at), word) }
}
