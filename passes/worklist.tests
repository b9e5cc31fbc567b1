type Step = add(u16) | pop_first

test "a worklist agrees with a plain list" (steps: List<Step>) {
  var worklist = Worklist.new(1 << 16), plain = List<Size>()
  for step in steps {
    if step is :add(position) {
      worklist.add(position)
      plain.push(position)
      continue
    }

    expected = plain.min()
    popped = worklist.pop_first()
    expect popped == expected
    plain.retain(position => position != expected)
  }
}

test "the last position fits, at the edges of each level" {
  capacity = each(1, 64, 65, 4096, 4097)
  var worklist = Worklist.new(capacity)
  worklist.add(capacity - 1)
  expect worklist.pop_first() == capacity - 1
  expect worklist.pop_first() is none
}
