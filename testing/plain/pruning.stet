// Removes dead blocks and lone phis in the plainest way, for the tests to compare with.

import ./analysis { Listing }
import ../../machine/ssa { Block, Incoming, Inputs, Instruction, Value, entry }

// `taken` has each jump and side that may be taken, as the blocks that it goes from and to. Every
// value keeps its position.
pub fn plain_prune(listing: Listing, taken: Set<(Block, Block)>) -> Listing {
  reached = Set.of([entry] + taken.map(((_, to)) => to))
  var numbers = Map<Block, Block>()
  for block in reached.keys().sorted() { numbers[block] = Block(numbers.size) }

  blocks = numbers.keys().map(block => listing.blocks[Int(block)])
  var code = List<Instruction>(), incoming = List<Incoming>(), block = entry
  for instruction in listing.code {
    if instruction is :label(next) { block = next }
    code.push(match instruction {
      _ if instruction.is_preset() => instruction
      _ if not reached.has(block) => :constant(0)
      :label(_) => :label(number(numbers, block))
      :jump(target) => :jump(number(numbers, target))
      :branch(condition, yes, no) => {
        targets = [yes, no].filter(to => taken.has((block, to))).map(to => number(numbers, to))
        match targets {
          [first, second] if first != second => :branch(condition, first, second)
          else => :jump(targets.first() else entry)
        }
      }
      :phi(phi) => {
        inputs = listing.inputs(phi).filter(input => taken.has((input.from, block)))
        first = u32(incoming.size)
        incoming.extend(inputs.map(input => Incoming {
          ..input,
          from: number(numbers, input.from),
        }))

        :phi(Inputs { first, count: u32(inputs.size) })
      }
      else => instruction
    })
  }

  without_lone_phis(Listing { code, incoming, origins: listing.origins, blocks })
}

fn number(numbers: Map<Block, Block>, block: Block) -> Block {
  numbers.get(block) else panic("the block is reached")
}

fn without_lone_phis(listing: Listing) -> Listing {
  var uses = List.filled(listing.code.size, List<Int>())
  for at, instruction in listing.code {
    if instruction is :phi(_) { continue }
    for operand in listing.operands(instruction) { uses[Int(operand)].push(at) }
  }

  // A phi becomes a move of a value above it. Its users have to name one that's below.
  stand_ins = List.filled_by(listing.code.size, at => stand_in(listing, uses, Value(at)))
  names = List.filled_by(listing.code.size, at => max(stand_ins[at], Value(at)))
  code = List.filled_by(listing.code.size, at => match listing.code[at] {
    _ if Int(stand_ins[at]) < at => Instruction.move(stand_ins[at])
    _ if Int(stand_ins[at]) > at => :constant(0)
    instruction => with_operands(instruction, operand => names[Int(operand)])
  })

  incoming = listing.incoming.map(input => Incoming { ..input, value: names[Int(input.value)] })
  Listing { ..listing, code, incoming }
}

fn stand_in(listing: Listing, uses: [List<Int>], value: Value) -> Value {
  :phi(phi) = listing.code[Int(value)] else return value
  [only] = listing.inputs(phi) else return value

  // allow(may-not-terminate): a cycle of lone phis can't be reached.
  source = stand_in(listing, uses, only.value)
  if uses[Int(value)].all(at => at > Int(source)) { source } else { value }
}

pub fn with_operands(instruction: Instruction, change: fn(Value) -> Value) -> Instruction {
  match instruction {
    :parameter | :constant(_) | :label(_) | :jump(_) | :phi(_) => instruction
    :move(a) => :move(change(a))
    :binary(operator, width, a, b) => :binary(operator, width, change(a), change(b))
    :extract(field, a) => :extract(field, change(a))
    :select(condition, a, b) => :select(change(condition), change(a), change(b))
    :load(width, address) => :load(width, change(address))
    :store(width, address, a) => :store(width, change(address), change(a))
    :branch(condition, yes, no) => :branch(change(condition), yes, no)
    :ret(a) => :ret(change(a))
  }
}
