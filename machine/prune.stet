// Takes out the blocks and the sides that aren't in a flow, and the phis that are left with one
// input. Every value keeps its position, so what's known of it still applies. What goes is left as
// a move or an unused constant, so the function isn't finished until compact.stet has dropped them.

import ./flow { Flow, Place, Route }
import ./ssa { Block, Function, Incoming, Inputs, Instruction, Value, entry }

const removed = Instruction.constant(0)

pub fn needs_pruning(function: Function, flow: Flow) -> Bool {
  flow.order.size < function.block_count
    or flow.phis.any(((_, phi)) => phi.count == 1)
    or flow.places.any(place => place.has_branch != place.route.is_fork())
}

pub fn pruned(function: Function, flow: Flow) -> Function {
  var kept = List<Block>(), numbers = List<Block>()
  for block, place in flow.places {
    numbers.push(Block(kept.size))
    if place.is_reached { kept.push(Block(block)) }
  }

  var code = copy function.code, incoming = List<Incoming>(), block = entry
  for edit instruction in code {
    if instruction.is_preset() { continue }
    if instruction is :label(next) { block = next }
    place = flow.places[Int(block)]
    instruction = match instruction {
      _ if not place.is_reached => removed
      :label(_) => :label(numbers[Int(block)])
      :jump(_) | :branch(_, _, _) => rerouted(instruction, place.route, numbers)
      :phi(phi) => {
        first = incoming.size
        for input in function.inputs(phi) {
          if flow.places[Int(input.from)].leads_to(block) {
            incoming.push(Incoming { ..input, from: numbers[Int(input.from)] })
          }
        }

        :phi(Inputs { first: u32(first), count: u32(incoming.size - first) })
      }
      else => instruction
    }
  }

  replace_lone_phis(edit code, edit incoming, flow)
  function.with_blocks(code, incoming, kept)
}

fn rerouted(end: Instruction, route: Route, numbers: [Block]) -> Instruction {
  if end is :branch(condition, yes, no) and route.is_fork() {
    return :branch(condition, numbers[Int(yes)], numbers[Int(no)])
  }

  // A block that can take neither side never runs, but needs an end. The entry has no phis to mend.
  :jump(numbers[Int(route.yes else route.no else entry)])
}

fn replace_lone_phis(edit code: [Instruction], edit incoming: [Incoming], flow: Flow) {
  // In this order, a phi comes before any that takes it as its input.
  var lone = List<(Size, Value)>()
  for block in flow.order {
    flow.places[Int(block)].each_phi(code, (at, phi) => {
      if phi.count == 1 { lone.push((at, incoming[phi.first].value)) }
    })
  }

  if lone.is_empty() { return }
  var first_uses = List.filled(code.size, u32.max_value())
  for at, instruction in reverse code {
    _ = instruction.with_operands(operand => {
      first_uses[Int(operand)] = u32(at)
      operand
    })
  }

  var sources = List.filled_by(code.size, at => Value(at))
  for (at, input) in lone {
    source = sources[Int(input)]
    if u32(source) >= first_uses[at] { continue }
    sources[at] = source
    code[at] = if Int(source) < at { :move(source) } else { removed }
  }

  // A move's users go on reading it, since more may be known of it than of its source.
  for edit instruction in code {
    instruction = instruction.with_operands(operand => max(operand, sources[Int(operand)]))
  }

  for edit input in incoming { input.value = max(input.value, sources[Int(input.value)]) }
}
