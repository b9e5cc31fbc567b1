// Lists of different names that are hard on the parser's table.

import random

import ../machine/name_table { hash }
import ../machine/scanner { name_bytes }

pub type Naming =
  | letters    // Short, with no digits to spread them out.
  | same_ends  // Long, and alike in their first and last chunks.
  | same_hash  // They try all the same slots.

pub fn Naming.names(self, count: Size) -> List<Text> {
  match self {
    :letters => List.filled_by(count, i => in_letters(i, 5))
    :same_ends => List.filled_by(count, i => "the_same{in_letters(i, 5)}00000001")
    :same_hash => colliding_names(count)
  }
}

fn in_letters(number: Int, size: Size) -> Text {
  var text = ""
  for i in 0..size { text.push('a' + u8((number >> (4 * i)) & 15)) }
  text
}

const part_count = 4

// Each of a name's parts has a few spellings that all leave the hash in the same state.
fn colliding_names(count: Size) -> List<Text> {
  var names: List<Text> = ["the_same"]
  for _ in 0..part_count {
    parts = parts_after(names[0], count.isqrt().isqrt() + 1)
    names = names.flat_map(name => parts.map(part => name + part))
  }

  names[..count].map(name => name + "00000001")
}

// Tries first chunks until the second chunk that would cancel one is part of a name too.
fn parts_after(start: Str, count: Size) -> List<Text> {
  var rng = random.new(1), parts = List<Text>(), text = concat([start, "________"])
  while parts.size < count {
    text.store_le64(start.size, (rng.next() & 0x0f0f_0f0f_0f0f_0f0f) + 0x6161_6161_6161_6161)
    second = hash(text).le_bytes()
    if second.all(byte => name_bytes.has(byte)) {
      parts.push_unique(concat([text[start.size..], second]).utf8_lossy())
    }
  }

  parts
}
