// The forward analysis in the ticket's own words, with no shortcuts, for the tests to compare with.

import graph { Graph }

import ./analysis { Listing, plain_fact }
import ../../machine/ssa { Block, Instruction, Value, entry }
import ../../rules/known { Known, unknown, unreached }

// A jump or a side of a branch, as the blocks that it goes from and to.
pub type Side = (Block, Block)

pub type Knowledge {
  pub facts: List<Known>,
  pub taken: Set<Side> = Set(),
  pub reached: Set<Block> = Set.of([entry]),
}

// Each value starts as unreached. The blocks are gone through in order, going back to an earlier
// one whenever something new arrives there.
pub fn plain_known(listing: Listing) -> Knowledge {
  bodies = bodies_of(listing)
  successors = Graph.of(bodies, (edit edges, body) => {
    if body.last() is some(end) { edges.add_all(targets(listing.code[end]).map(to => Int(to))) }
  })

  order = successors.postorder([Int(entry)]).reversed()
  var turns = List.filled(bodies.size, 0)
  for turn, block in order { turns[block] = turn }

  facts = listing.code.map(each => if each.is_preset() { plain_fact(each, []) } else { unreached })
  var knowledge = Knowledge { facts }, next = 0
  while next < order.size {
    block = Block(order[next])
    next += 1
    for target in knowledge.visit(listing, bodies, block) { next = min(next, turns[Int(target)]) }
  }

  for edit fact in knowledge.facts {
    if fact.is_unreached() { fact = unknown }
  }

  knowledge
}

// The same, by sweeping the whole function until nothing changes.
pub fn swept_known(listing: Listing) -> List<Known> {
  bodies = bodies_of(listing)
  facts = listing.code.map(each => if each.is_preset() { plain_fact(each, []) } else { unreached })
  var knowledge = Knowledge { facts }
  loop {
    before = copy knowledge
    for block in 0..bodies.size { _ = knowledge.visit(listing, bodies, Block(block)) }
    if knowledge == before { break }
  }

  knowledge.facts.map(fact => if fact.is_unreached() { unknown } else { fact })
}

// The positions of each block's instructions.
fn bodies_of(listing: Listing) -> List<List<Int>> {
  var bodies = List.filled(listing.blocks.size, List<Int>()), block = entry
  for at, instruction in listing.code {
    if instruction is :label(next) { block = next }
    if not instruction.is_preset() { bodies[Int(block)].push(at) }
  }

  bodies
}

fn targets(end: Instruction) -> List<Block> {
  match end {
    :branch(_, yes, no) if yes != no => [yes, no]
    :jump(target) | :branch(_, target, _) => [target]
    else => []
  }
}

// Returns the blocks at which something new has arrived.
fn Knowledge.visit(edit self, listing: Listing, bodies: [List<Int>], block: Block) -> List<Block> {
  if not @reached.has(block) { return [] }
  body = bodies[Int(block)]
  for at in body {
    @facts[at] = @facts[at].merge(plain_fact(listing.code[at], @facts))
  }

  end = listing.code[body[body.size - 1]]
  var changed = List<Block>()
  for target in targets(end) {
    if end is :branch(condition, yes, no) and yes != no {
      known = @facts[Int(condition)]
      if (if target == yes { known.max() == 0 } else { known.min() != 0 }) { continue }
    }

    @taken.add((block, target))
    if not @reached.has(target) { changed.push(target) }
    @reached.add(target)
    for at in bodies[Int(target)][1..] {
      :phi(phi) = listing.code[at] else break
      input = listing.inputs(phi).first_where(each => each.from == block) else panic("it has one")
      merged = @facts[at].merge(@facts[Int(input.value)])
      if merged != @facts[at] { changed.push(target) }
      @facts[at] = merged
    }
  }

  changed
}
