// Checks the rules of SSA form, which the passes rely on.

import graph { Dominators, Graph }

import ./ssa { Block, Function, Incoming, Value, entry }

pub table Flaw      | message: Str {
  outside_block     | "an instruction follows the end of a block, with no label between them"
  unfinished_block  | "a block doesn't end with a jump, a branch or a return"
  unknown_block     | "there's no such block"
  repeated_label    | "a block has two labels"
  unknown_value     | "an operand isn't the result of an earlier instruction"
  not_on_every_path | "an operand isn't computed on every path to its use"
  misplaced_phi     | "a phi has to be at the top of a block other than the first"
  wrong_phi_inputs  | "a phi needs exactly one input for each block that leads to it"
}

pub data Malformed { at: Value, flaw: Flaw }

Malformed is Shown {
  fn text(self) -> Text { "instruction {Int(@at)}: {@flaw.message}" }
}

pub fn verify(function: Function) fails Malformed {
  flow = control_flow(function)
  var last_phi = List.filled(function.block_count, -1)
  for at, instruction in function.code {
    if instruction is :phi(phi) {
      check_phi_blocks(flow, at, function.inputs(phi), edit last_phi)
      for input in function.inputs(phi) { check_use(function, flow, at, input.value, input.from) }
      continue
    }

    function.each_operand(instruction, operand => {
      if Int(operand) >= at { fail malformed(at, :unknown_value) }
      check_use(function, flow, at, operand, flow.homes[at])
    })
  }
}

fn malformed(at: Int, flaw: Flaw) -> Malformed { Malformed { at: Value(at), flaw } }

type ControlFlow {
  homes: List<Block>,  // The block that each instruction is in.
  predecessors: Graph,
  dominators: Dominators,
  is_reachable: List<Bool>,
}

fn control_flow(function: Function) -> ControlFlow {
  has_label = find_labels(function)
  homes = find_homes(function)
  var edges = List<(Int, Int)>()
  for at, instruction in function.code {
    (first, second) = match instruction {
      :jump(target) => (Int(target), Int(target))
      :branch(_, yes, no) => (Int(yes), Int(no))
      else => continue
    }

    if has_label.get(first) != true or has_label.get(second) != true {
      fail malformed(at, :unknown_block)
    }

    edges.push((Int(homes[at]), first))
    if second != first { edges.push((Int(homes[at]), second)) }
  }

  successors = Graph.from_edges(function.block_count, edges) else panic("each target was checked")
  ControlFlow {
    homes,
    predecessors: successors.reversed(),
    dominators: successors.dominators(Int(entry)),
    is_reachable: successors.reached([Int(entry)]),
  }
}

fn find_labels(function: Function) -> List<Bool> {
  var has_label = List.filled(function.block_count, false)
  for at, instruction in function.code {
    :label(block) = instruction else continue
    if Int(block) >= has_label.size { fail malformed(at, :unknown_block) }
    if has_label[Int(block)] { fail malformed(at, :repeated_label) }
    has_label[Int(block)] = true
  }

  has_label
}

// Also checks that each block has a label, any phis, a body and an end, in that order.
fn find_homes(function: Function) -> List<Block> {
  var homes = List<Block>(), block = entry, is_open = false, allows_phi = false
  var last = 0  // The last instruction that belongs to a block.
  for at, instruction in function.code {
    if instruction is :label(next) {
      if is_open { fail malformed(last, :unfinished_block) }
      (block, is_open, allows_phi) = (next, true, next != entry)
    } else if not instruction.is_preset() {
      if not is_open { fail malformed(at, :outside_block) }
      if instruction is :phi(_) and not allows_phi { fail malformed(at, :misplaced_phi) }
      allows_phi = instruction is :phi(_)
      is_open = not instruction.ends_block()
    }

    if not instruction.is_preset() { last = at }
    homes.push(block)
  }

  if is_open { fail malformed(last, :unfinished_block) }
  homes
}

// last_phi has, for each block, the last phi that named it, so that a wide phi takes linear time.
fn check_phi_blocks(flow: ControlFlow, at: Int, inputs: [Incoming], edit last_phi: [Int]) {
  for input in inputs {
    if Int(input.from) >= last_phi.size { fail malformed(at, :unknown_block) }
    last_phi[Int(input.from)] = at
  }

  expected = flow.predecessors.successors(Int(flow.homes[at]))
  if inputs.size != expected.size or expected.any(block => last_phi[block] != at) {
    fail malformed(at, :wrong_phi_inputs)
  }
}

fn check_use(function: Function, flow: ControlFlow, at: Int, operand: Value, used_in: Block) {
  source = function.code.get(Int(operand)) else fail malformed(at, :unknown_value)
  if not source.has_result() { fail malformed(at, :unknown_value) }
  home = flow.homes[Int(operand)]
  if source.is_preset() or home == used_in or not flow.is_reachable[Int(used_in)] { return }
  if not flow.dominators.dominates(Int(home), Int(used_in)) {
    fail malformed(at, :not_on_every_path)
  }
}
