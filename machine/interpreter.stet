// Runs a function. What it stores and returns here is what the optimizer has to preserve.

import ./ssa { Block, Function, Value, entry }
import ./word { Width }

pub data Store { width: Width, address: u64, value: u64 }

// 2^64 bytes that start as zeros. Numbers are little-endian, and addresses wrap.
pub type Memory { bytes: Map<u64, u8>, pub readonly stores: List<Store> }

pub fn Memory.new() -> Memory { Memory { bytes: Map(), stores: [] } }

// Puts data in memory for a function to read. It isn't listed in `stores`.
pub fn Memory.write(edit self, address: u64, data: [u8]) {
  for i, byte in data { @bytes[address +% u64(i)] = byte }
}

pub fn Memory.load(self, width: Width, address: u64) -> u64 {
  var word = u64(0)
  for i in 0..width.bits / 8 { word |= u64(@bytes.get(address +% u64(i)) else 0) << (8 * i) }
  word
}

pub proof fn a_load_reads_low_bytes(memory: Memory, width: Width, address: u64) {
  claim memory.load(width, address) == memory.load(:w64, address) & width.mask by { cases width }
}

fn Memory.store(edit self, width: Width, address: u64, value: u64) {
  @write(address, value.le_bytes()[..width.bits / 8])
  @stores.push(Store { width, address, value: value & width.mask })
}

pub type RunError = wrong_argument_count | too_many_jumps

RunError is Shown {
  fn text(self) -> Text {
    match self {
      :wrong_argument_count => "the function needs one argument for each parameter"
      :too_many_jumps => "the function hadn't returned after max_jumps jumps"
    }
  }
}

pub fn run(
  function: Function,
  arguments: [u64],
  edit memory: Memory,
  max_jumps: Size? = none,
) -> u64 fails RunError {
  run_with(function, arguments, edit memory, max_jumps, (_, word) => word)
}

// Passes each value's word through `intercept`, so that a test can watch or change it.
pub fn run_with(
  function: Function,
  arguments: [u64],
  edit memory: Memory,
  max_jumps: Size?,
  intercept: fn(Value, u64) -> u64,
) -> u64 fails RunError {
  if arguments.size != function.parameter_count() { fail :wrong_argument_count }
  var frame = Frame.new(function, arguments, intercept), block = entry, jumps = 0
  loop {
    end = frame.run_body(function, block, edit memory, intercept)
    next = match function.code[end] {
      :jump(target) => target
      :branch(condition, yes, no) => if frame.word(condition) != 0 { yes } else { no }
      :ret(a) => return frame.word(a)
      else => panic("run_body stops at the end of the block")
    }

    if max_jumps is some(limit) and jumps == limit { fail :too_many_jumps }
    jumps += 1
    frame.set_phis(block, next, intercept)
    block = next
  }
}

data Transfer { phi: Value, source: Value }

// The code is sorted out once, so that a jump costs no more than what it executes.
type Frame {
  words: List<u64>,
  steps: List<Value> = [],  // All but the presets, labels and phis.
  starts: List<Size>,       // Each block's first step.

  // What a jump from the first block to the second gives to its phis.
  transfers: Map<(Block, Block), List<Transfer>> = Map(),
}

fn Frame.new(function: Function, arguments: [u64], intercept: fn(Value, u64) -> u64) -> Frame {
  var frame = Frame {
    words: List.filled(function.code.size, u64(0)),
    starts: List.filled(function.block_count, 0),
  }

  var taken = 0, block = entry
  for at, instruction in function.code {
    match instruction {
      :parameter => {
        frame.words[at] = intercept(Value(at), arguments[taken])
        taken += 1
      }
      :constant(number) => frame.words[at] = intercept(Value(at), number)
      :label(next) => (block, frame.starts[Int(next)]) = (next, frame.steps.size)
      :phi(phi) => for input in function.inputs(phi) {
        transfer = Transfer { phi: Value(at), source: input.value }
        frame.transfers.get_or_insert((input.from, block), []).push(transfer)
      }
      else => frame.steps.push(Value(at))
    }
  }

  frame
}

fn Frame.word(self, value: Value) -> u64 { @words[Int(value)] }

// Runs a block up to the instruction that ends it, and returns that one's position.
fn Frame.run_body(
  edit self,
  function: Function,
  block: Block,
  edit memory: Memory,
  intercept: fn(Value, u64) -> u64,
) -> Int {
  for step in @steps[@starts[Int(block)]..] {
    at = Int(step)
    word = match function.code[at] {
      :parameter | :constant(_) | :label(_) | :phi(_) => panic("these aren't steps")
      :move(a) => @word(a)
      :binary(operator, width, a, b) => operator.apply(width, @word(a), @word(b))
      :extract(field, a) => field.extract(@word(a))
      :select(condition, a, b) => @word(if @word(condition) != 0 { a } else { b })
      :load(width, address) => memory.load(width, @word(address))
      :store(width, address, a) => {
        memory.store(width, @word(address), @word(a))
        continue
      }
      :jump(_) | :branch(_, _, _) | :ret(_) => return at
    }

    @words[at] = intercept(step, word)
  }

  panic("every block has an end")
}

// A block's phis all read their inputs before any of them is written.
fn Frame.set_phis(edit self, from: Block, to: Block, intercept: fn(Value, u64) -> u64) {
  transfers = @transfers.get((from, to)) else return  // The block has no phis.
  updates = transfers.map(transfer => (transfer.phi, @word(transfer.source)))
  for (phi, word) in updates { @words[Int(phi)] = intercept(phi, word) }
}
