// Numbers names in the order they're added, and finds their numbers again.

import hint

import ./names { Chunk, NameList, chunk_of, long_name, no_name }

// A name's text, with its first chunk at hand.
pub data Spelling { text: [u8], chunk: Chunk }

pub inline fn Spelling.of(text: [u8]) -> Spelling { Spelling { text, chunk: chunk_of(text) } }

// A name's slot holds its number plus 1. The hash is quick, but names can be made to collide in it.
// So one that finds no free slot nearby goes in `overflow`, which keeps the time linear.
pub type NameTable {
  list: NameList,
  slots: List<u32>,
  room: Size,  // How many more names can be added before there have to be more slots.
  overflow: Map<List<u8>, u32> = Map(),
}

const max_probes = 16

// A table that's mostly empty has few collisions, but that only pays while it fits in the cache.
const cached_slots = 16_384

pub fn NameTable.new(expected: Size) -> NameTable {
  var list = NameList {}
  list.names.reserve(expected)
  slot_count = max(expected, min(4 * expected + 16, cached_slots))
  NameTable { list, slots: List.filled(slot_count, u32(0)), room: slot_count / 2 }
}

pub inline fn NameTable.size(self) -> Size { @list.names.size }

pub fn NameTable.into_names(take self) -> NameList { take @list }

pub inline fn NameTable.add_unnamed(edit self) { @list.names.push(no_name) }

// Takes back calls of `add_unnamed`.
pub fn NameTable.truncate(edit self, size: Size) {
  require @list.names[size..].all(name => name == no_name)

  @list.names.truncate(size)
}

pub inline fn NameTable.find(self, name: Spelling) -> u32? {
  if name.text.size <= 8 {
    slot = @slots[@home(name.chunk)]
    if slot == 0 { return none }
    if @list.names[slot - 1] == name.chunk { return slot - 1 }
  }

  if @search(name.text) is :found(number) { number } else { none }
}

// Returns false if the table has the name already.
pub inline fn NameTable.add(edit self, name: Spelling) -> Bool {
  home = @home(name.chunk)
  if name.text.size > 8 or @slots[home] != 0 or @room == 0 { return @add_anywhere(name.text) }
  @list.names.push(name.chunk)
  @slots[home] = u32(@size())
  @room -= 1
  true
}

fn NameTable.add_anywhere(edit self, text: [u8]) -> Bool {
  hint.no_inline()
  if @room == 0 { @grow() }
  if not @place(text, u32(@size())) { return false }
  @list.names.push(@list.pack(text))
  true
}

fn NameTable.place(edit self, text: [u8], number: u32) -> Bool {
  match @search(text) {
    :found(_) => return false
    :free(at) => @slots[at] = number + 1
    :crowded => @overflow[text] = number
  }

  @room -= 1
  true
}

fn NameTable.grow(edit self) {
  hint.no_inline()
  @slots = List.filled(4 * @slots.size, u32(0))
  @room = @slots.size / 2
  @overflow.clear()
  var text = List<u8>()
  for number in 0..@size() {
    if @list.names[number] == no_name { continue }
    text.clear()
    @list.spell_into(number, edit text)
    _ = @place(text, u32(number))
  }
}

type Search = found(u32) | free(Size) | crowded

fn NameTable.search(self, text: [u8]) -> Search {
  hint.no_inline()
  var key = chunk_of(text)
  for start in 8..text.size by 8 { key = mixed(key).rotate_left(32) ^ chunk_of(text[start..]) }
  var at = @home(key)
  for _ in 0..max_probes {
    if @slots[at] == 0 { return :free(at) }
    if @is_called(@slots[at] - 1, text) { return :found(@slots[at] - 1) }
    at = if at + 1 == @slots.size { 0 } else { at + 1 }
  }

  if @overflow.get(text) is some(number) { :found(number) } else { :crowded }
}

inline fn NameTable.is_called(self, number: u32, text: [u8]) -> Bool {
  name = @list.names[number]
  if text.size <= 8 or name < long_name { return text.size <= 8 and name == chunk_of(text) }
  var at = Int(name - long_name)
  for start in 0..=text.size by 8 {
    if @list.chunks[at] != chunk_of(text[start..]) { return false }
    at += 1
  }

  true
}

inline fn NameTable.home(self, key: u64) -> Size { Int(mixed(key).mul_high(u64(@slots.size))) }

inline fn mixed(key: u64) -> u64 { key *% 0x9e37_79b9_7f4a_7c15 }
