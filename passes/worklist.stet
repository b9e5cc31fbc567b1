// A set of positions that gives them back in order. It's a tree of bit sets, in which each bit says
// whether a word of the level below has any bits, so a call touches 4 words for 16 million items.

// The leaf that's being emptied is held outside the tree, and comes before all that's in it. So a
// small loop settles without touching the tree.
pub type Worklist {
  levels: List<List<u64>>,  // The leaves come first.
  held: u64 = 0,
  held_leaf: Size = 0,
}

pub fn Worklist.new(capacity: Size) -> Worklist {
  var levels = List<List<u64>>(), size = max(capacity, 1)
  loop {
    size = size.ceil_div(64)
    levels.push(List.filled(size, u64(0)))
    if size == 1 { return Worklist { levels } }
  }
}

pub spec fn Worklist.size(self) -> Int {
  claim result >= 0

  @held.count_ones()
    + if @levels.first() is some(leaves) { leaves.sum(leaf => leaf.count_ones()) } else { 0 }
}

pub inline fn Worklist.add(edit self, position: Size) {
  leaf = position / 64
  if leaf == @held_leaf {
    @held |= bit_for(position)
  } else if leaf > @held_leaf {
    @put_leaf(leaf, bit_for(position))
  } else {
    if @held != 0 { @put_leaf(@held_leaf, @held) }
    (@held_leaf, @held) = (leaf, bit_for(position))
  }
}

pub inline fn Worklist.pop_first(edit self) -> Size? {
  claim if result is not none { @size() < (old self).size() }

  if @held == 0 { @hold_first_leaf() }
  if @held == 0 { return none }
  position = @held_leaf * 64 + @held.trailing_zeros()
  @held &= @held - 1
  position
}

fn Worklist.put_leaf(edit self, leaf: Size, leaf_bits: u64) {
  var at = leaf, bits = leaf_bits
  for edit level in @levels {
    before = level[at]
    level[at] |= bits
    if before != 0 { return }
    (at, bits) = (at / 64, bit_for(at))
  }
}

fn Worklist.hold_first_leaf(edit self) {
  claim @size() <= (old self).size()

  var at: Size = 0
  for level in reverse @levels[1..] {
    if level[at] == 0 { return }
    at = at * 64 + level[at].trailing_zeros()
  }

  (@held_leaf, @held) = (at, replace(edit @levels[0][at], 0))
  for edit level in @levels[1..] {
    level[at / 64] &= ~bit_for(at)
    if level[at / 64] != 0 { break }
    at /= 64
  }
}

fn bit_for(position: Size) -> u64 { u64(1) << (position % 64) }
