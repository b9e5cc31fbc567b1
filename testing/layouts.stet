// Makes small functions that are well formed, but laid out as no compiler would. Any block may jump
// to any other, some have no label or can't be reached, and parameters and constants stand
// anywhere, even among the phis or after the last block.

import graph { Dominators, Graph }
import random { Rng }

import ./generate { pick, random_field, random_word }
import ../machine/builder { Builder }
import ../machine/operations { Operator }
import ../machine/ssa { Block, Function, Incoming, Instruction, Value }
import ../machine/word { Width }

type Definition { value: Value, block: Size }

type Writer { builder: Builder, dominators: Dominators, defined: List<Definition> = [] }

pub fn random_layout(edit rng: Rng) -> Function {
  block_count = rng.between(1, 6)
  targets = List.filled_by(
    block_count,
    _ => List.filled_by(pick(edit rng, [0, 1, 1, 2, 2, 2]), _ => rng.below(block_count)),
  )
  flow = Graph.of(targets, (edit edges, list) => edges.add_all(list))
  var writer = Writer { builder: Builder.new(), dominators: flow.dominators(0) }
  var phis = List<Definition>()
  for _ in 1..block_count + rng.below(2) { _ = writer.builder.new_block() }
  writer.add_preset(edit rng)
  for block in 0..block_count {
    if block > 0 {
      writer.builder.add(:label(Block(block)))
      for _ in 0..rng.below(4) {
        if rng.chance(0.2) { writer.add_preset(edit rng) }
        phi = Definition { value: writer.builder.add_phi(), block }
        phis.push(phi)
        writer.defined.push(phi)
      }
    }

    writer.add_body(edit rng, block, targets[block])
    if rng.chance(0.3) { writer.add_preset(edit rng) }
  }

  // Some phis have their inputs set twice.
  rng.shuffle(edit phis)
  for phi in phis + phis.first_items(rng.below(2)) {
    var inputs = List<Incoming>()
    for from, list in targets {
      if list.has(phi.block) {
        inputs.push(Incoming { from: Block(from), value: writer.operand(edit rng, from) })
      }
    }

    rng.shuffle(edit inputs)
    writer.builder.set_inputs(phi.value, inputs)
  }

  (take writer.builder).finish()
}

fn Writer.add_preset(edit self, edit rng: Rng) {
  value = @builder.add(if rng.chance(0.3) { :parameter } else { :constant(random_word(edit rng)) })
  @defined.push(Definition { value, block: 0 })
}

fn Writer.add_body(edit self, edit rng: Rng, block: Size, targets: [Int]) {
  for _ in 0..rng.below(8) {
    if rng.chance(0.4) { @add_preset(edit rng) }
    instruction = @instruction(edit rng, block)
    value = @builder.add(instruction)
    if instruction.has_result() { @defined.push(Definition { value, block }) }
  }

  last = @operand(edit rng, block)
  @builder.add(match targets {
    [target] => :jump(Block(target))
    [yes, no] => :branch(last, Block(yes), Block(no))
    else => :ret(last)
  })
}

fn Writer.instruction(self, edit rng: Rng, block: Size) -> Instruction {
  (a, b) = (@operand(edit rng, block), @operand(edit rng, block))
  width = pick(edit rng, Width.all)
  match rng.below(12) {
    0..=4 => :binary(pick(edit rng, Operator.all), width, a, b)
    5 => :binary(:add, width, a, b)
    6 => :extract(random_field(edit rng, width), a)
    7 => :select(@operand(edit rng, block), a, b)
    8 => if rng.chance(0.5) { :move(a) } else { :load(width, a) }
    else => :store(width, b, a)
  }
}

// A block that can't be reached may use any value.
fn Writer.operand(self, edit rng: Rng, block: Size) -> Value {
  usable = @defined.filter(
    each => @dominators.dominates(each.block, block) or not @dominators.dominates(0, block)
  )
  count = pick(edit rng, [2, usable.size])
  pick(edit rng, usable.last_items(count)).value
}
