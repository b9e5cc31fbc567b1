// A value's position changes as its function is optimized, but its number doesn't. So the number is
// what gives a value its name and its origin.
//
// A given value's number is its position in the function as it was first built or parsed. The
// values that passes add are numbered after those.

import ./names { NameList }
import ./ssa { Value }

pub type Numbering {
  given_size: Size,
  numbers: List<u32> = [],  // By position. It's empty until the function has been optimized.

  // For each number from `given_size` on. It has none for one that was skipped, as a given name.
  added_origins: List<Value?> = [],
}

pub fn Numbering.new(given_size: Size) -> Numbering { Numbering { given_size } }

pub inline fn Numbering.number(self, value: Value) -> u32 {
  if @numbers.is_empty() { u32(value) } else { @numbers[Int(value)] }
}

pub fn Numbering.origin(self, value: Value) -> Value {
  number = @number(value)
  if number < @given_size { return Value(number) }
  @added_origins[number - @given_size] else panic("no value has a number that was skipped")
}

// The numbering of a version that has only the values at these positions, in this order.
pub fn Numbering.keeping(self, take positions: List<u32>) -> Numbering {
  var numbers = positions
  if not @numbers.is_empty() {
    for edit number in numbers { number = @numbers[number] }
  }

  Numbering { ..self, numbers }
}

fn Numbering.next_number(self) -> Size { @given_size + @added_origins.size }

// Numbers the values of a new version one at a time, for a pass that adds some. Each `at` is a
// position in the version before.
pub type Numberer {
  before: read Numbering,
  after: Numbering,
  names: read NameList,

  // The numbers still to skip, with the lowest last. They aren't looked for until a value is added.
  taken: List<Int>? = none,
}

pub fn Numberer.new(before: Numbering, names: NameList, capacity: Size) -> Numberer {
  var after = before.keeping([])
  after.numbers.reserve(capacity)
  Numberer { before, after, names }
}

// The next value has an old one's name and origin.
pub inline fn Numberer.keep(edit self, at: Value) { @after.numbers.push(@before.number(at)) }

// The next value has an old one's origin, and a new number. It will be called `v` and that number,
// so this skips any that would spell a name from the function's text.
pub fn Numberer.add(edit self, at: Value) {
  var taken = @taken.take() else @names.numbers_after('v', @after.next_number()).reversed()
  while taken.last() == @after.next_number() {
    taken.pop()
    @after.added_origins.push(none)
  }

  @taken = taken
  @after.numbers.push(u32(@after.next_number()))
  @after.added_origins.push(@before.origin(at))
}

pub fn Numberer.finish(take self) -> Numbering { take @after }
