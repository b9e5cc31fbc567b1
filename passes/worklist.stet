// A set of positions that gives them back in order. It's a tree of bit sets, in which each bit says
// whether a word of the level below has any bits, so a call touches 4 words for 16 million items.

pub type Worklist { levels: List<List<u64>> }  // The leaves come first.

pub fn Worklist.new(capacity: Size) -> Worklist {
  var levels = List<List<u64>>(), size = max(capacity, 1)
  loop {
    size = size.ceil_div(64)
    levels.push(List.filled(size, u64(0)))
    if size == 1 { return Worklist { levels } }
  }
}

pub fn Worklist.add(edit self, position: Size) {
  var at = position
  for edit level in @levels {
    before = level[at / 64]
    level[at / 64] |= u64(1) << (at % 64)
    if before != 0 { return }
    at /= 64
  }
}

pub fn Worklist.pop_first(edit self) -> Size? { @pop(word => word.trailing_zeros()) }

pub fn Worklist.pop_last(edit self) -> Size? { @pop(word => word.bit_width() - 1) }

fn Worklist.pop(edit self, choose_bit: fn(u64) -> Int) -> Size? {
  var position: Size = 0
  for level in reverse @levels {
    if level[position] == 0 { return none }
    position = position * 64 + choose_bit(level[position])
  }

  var at = position
  for edit level in @levels {
    level[at / 64] &= ~(u64(1) << (at % 64))
    if level[at / 64] != 0 { break }
    at /= 64
  }

  position
}
