// The forward analysis with no shortcuts, for the tests to compare with.

import graph { Dominators, Graph }

import ./analysis { Listing, plain_fact }
import ./lessons { Lesson, plain_lessons }
import ../../machine/ssa { Block, Instruction, Value, entry }
import ../../rules/known { Known, unknown, unreached }

// A jump or a side of a branch, as the blocks that it goes from and to.
pub type Side = (Block, Block)

pub type Knowledge {
  pub facts: List<Known>,
  pub taken: Set<Side> = Set(),
  pub reached: Set<Block> = Set.of([entry]),
  bodies: List<List<Int>>,  // The positions of each block's instructions.
  homes: List<Block>,

  // The graph has a node for each block, and then one for each side.
  nodes: Map<Side, Int>,
  order: List<u32>,
  dominators: Dominators,
  lessons: Map<Value, Map<Int, Known>> = Map(),  // By the node of the side that teaches them.
  subjects: Map<Int, List<Value>> = Map(),
}

// Each value starts as unreached. The blocks are gone through in order, going back to an earlier
// one whenever something new arrives there.
pub fn plain_known(listing: Listing) -> Knowledge {
  in_passes(listing, (edit knowledge) => {
    var turns = List.filled(listing.blocks.size, 0), next = 0
    for turn, block in knowledge.order { turns[block] = turn }
    while next < knowledge.order.size {
      block = Block(knowledge.order[next])
      next += 1
      for target in knowledge.visit(listing, block) { next = min(next, turns[Int(target)]) }
    }
  })
}

// The same, by sweeping the whole function until nothing changes.
pub fn swept_known(listing: Listing) -> List<Known> {
  in_passes(listing, (edit knowledge) => {
    loop {
      before = (copy knowledge.facts, copy knowledge.taken)
      for block in copy knowledge.order { _ = knowledge.visit(listing, Block(block)) }
      if knowledge.facts == before.0 and knowledge.taken == before.1 { return }
    }
  }).facts
}

// A value's own fact, and what's taught of it by each side that's the only way to the block.
pub fn Knowledge.known_in(self, value: Value, block: Block) -> Known {
  if not @reached.has(block) { return unknown }
  var known = @facts[Int(value)]
  for side, lesson in @lessons.get(value) else return known {
    if @dominators.dominates(side, Int(block)) { known = known.refine(lesson) }
  }

  known
}

// What's known of a value in the block that an instruction is in.
pub fn Knowledge.known_at(self, value: Value, at: Int) -> Known {
  if @reached.has(@homes[at]) { @known_in(value, @homes[at]) } else { @facts[Int(value)] }
}

// Each of up to four passes leaves out the sides that the one before it never took.
fn in_passes(listing: Listing, settle: fn(edit Knowledge)) -> Knowledge {
  var knowledge = Knowledge.new(listing, _ => true)
  settle(edit knowledge)
  for _ in 1..4 {
    taken = copy knowledge.taken
    if taken.size == knowledge.nodes.size { break }
    knowledge = Knowledge.new(listing, side => taken.has(side))
    settle(edit knowledge)
  }

  for edit fact in knowledge.facts {
    if fact.is_unreached() { fact = unknown }
  }

  knowledge
}

fn Knowledge.new(listing: Listing, may_take: fn(Side) -> Bool) -> Knowledge {
  block_count = listing.blocks.size
  var bodies = List.filled(block_count, List<Int>()), homes = List<Block>(), block = entry
  var nodes = Map<Side, Int>(), edges = List<(Int, Int)>()
  for at, instruction in listing.code {
    if instruction is :label(next) { block = next }
    if not instruction.is_preset() { bodies[Int(block)].push(at) }
    homes.push(block)
    for target in targets(instruction) {
      if not may_take((block, target)) { continue }
      node = block_count + nodes.size
      nodes[(block, target)] = node
      edges.extend([(Int(block), node), (node, Int(target))])
    }
  }

  flow = Graph.from_edges(block_count + nodes.size, edges) else panic("each node is counted")
  Knowledge {
    facts: listing.code.map(each => if each.is_preset() {
      plain_fact(each, _ => unknown)
    } else {
      unreached
    }),
    bodies,
    homes,
    nodes,
    // allow(slow-guard): it only looks at the entry.
    order: flow.postorder([Int(entry)]).filter(node => node < block_count).reversed(),
    dominators: flow.dominators(Int(entry)),
  }
}

fn targets(end: Instruction) -> List<Block> {
  match end {
    :branch(_, yes, no) if yes != no => [yes, no]
    :jump(target) | :branch(_, target, _) => [target]
    else => []
  }
}

// Returns the blocks at which something new has arrived.
fn Knowledge.visit(edit self, listing: Listing, block: Block) -> List<Block> {
  if not @reached.has(block) { return [] }
  body = copy @bodies[Int(block)]
  for at in body {
    @facts[at] = @facts[at].merge(plain_fact(listing.code[at], value => @known_in(value, block)))
  }

  end = listing.code[body[body.size - 1]]
  var changed = List<Block>()
  for target in targets(end) {
    var taught = Map<Value, Known>()
    if end is :branch(condition, yes, no) and yes != no {
      lessons =
        plain_lessons(listing.code, condition, target == yes, each => @known_in(each, block))
      for Lesson { value, known } in lessons {
        taught[value] = known.refine(taught.get(value) else unknown)
      }
    }

    if taught.any((value, known) => @known_in(value, block).refine(known) == unreached) { continue }
    @remember((block, target), taught)
    if not @reached.has(target) { changed.push(target) }
    @reached.add(target)
    for at in @bodies[Int(target)][1..] {
      :phi(phi) = listing.code[at] else break
      input = listing.inputs(phi).first_where(each => each.from == block) else panic("it has one")
      arriving = @known_in(input.value, block).refine(taught.get(input.value) else unknown)
      if @facts[at].merge(arriving) != @facts[at] { changed.push(target) }
      @facts[at] = @facts[at].merge(arriving)
    }
  }

  changed
}

// Replaces all that a side taught before.
fn Knowledge.remember(edit self, side: Side, taught: Map<Value, Known>) {
  node = @nodes.get(side) else panic("each side has a node")
  for value in replace(edit @subjects.get_or_insert(node, []), taught.keys()) {
    _ = @lessons.get_or_insert(value, Map()).swap_remove(node)
  }

  for value, known in taught { @lessons.get_or_insert(value, Map()).put(node, known) }
  @taken.add(side)
}
