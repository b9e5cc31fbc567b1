import random

import ../testing/awkward_names { Naming }

fn expect_like_a_map(take table: NameTable, texts: [Text]) -> NameTable {
  var plain = Map<Text, u32>()
  for text in texts {
    expect table.find(Spelling.of(text)) == plain.get(text)
    number = u32(table.size())
    is_new = table.add(Spelling.of(text))
    expect is_new == not plain.has(text)
    if is_new { plain[text] = number } else { table.add_unnamed() }
  }

  for text, number in plain {
    expect table.find(Spelling.of(text)) == number and table.list.spell(number) == text
  }

  table
}

test "a table agrees with a Map as it grows" (seed: u32) {
  var rng = random.new(seed)
  texts = List.filled_by(200, _ => "{"a".repeat(rng.between(1, 18))}{rng.below(12)}")
  _ = expect_like_a_map(NameTable.new(rng.below(8)), texts)
}

test "a name that finds no free slot overflows, and is still found" {
  var table = NameTable.new(10)
  _ = table.add(Spelling.of("first"))
  table.slots.fill(1)
  texts = List.filled_by(100, i => "{"n".repeat(1 + i % 12)}{i}")
  expect not expect_like_a_map(table, texts[..5] + texts[..5]).overflow.is_empty()
  _ = expect_like_a_map(table, texts)
}

test "names that collide are told apart, and those with the same hash overflow" {
  naming = each(Naming.all)
  names = naming.names(80)
  table = expect_like_a_map(NameTable.new(0), names + names)
  expect table.overflow.is_empty() == (naming is not :same_hash)
}
