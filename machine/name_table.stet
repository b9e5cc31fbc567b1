// Numbers names in the order they're added, and finds their numbers again.

import ./names { Chunk, NameList, chunk_of, long_name, no_name }

// A name's text, with its first chunk at hand.
pub data Spelling { text: [u8], chunk: Chunk }

pub inline fn Spelling.of(text: [u8]) -> Spelling { Spelling { text, chunk: chunk_of(text) } }

// A name's slot holds its number plus 1. The hashes are quick, but names can be made to collide in
// them. So one that soon finds no free slot goes in `overflow`, which keeps the time linear.
pub type NameTable {
  list: NameList,
  slots: List<u32>,
  room: Size,  // How many more names can be added before there have to be more slots.
  overflow: Map<List<u8>, u32> = Map(),
}

const max_probes = 16

pub fn NameTable.new(expected: Size) -> NameTable {
  var list = NameList {}
  list.names.reserve(expected)
  slot_count = 1 << (expected + 16).bit_width()
  NameTable { list, slots: List.filled(slot_count, u32(0)), room: slot_count / 2 }
}

pub inline fn NameTable.size(self) -> Size { @list.names.size }

pub fn NameTable.into_names(take self) -> NameList { take @list }

pub inline fn NameTable.add_unnamed(edit self) { @list.names.push(no_name) }

// Takes back calls of `add_unnamed`.
pub fn NameTable.truncate(edit self, size: Size) {
  require @list.names[size..].all(name => name == no_name)

  @list.names.truncate(size)
}

pub inline fn NameTable.find(self, name: Spelling) -> u32? {
  if name.text.size <= 8 {
    slot = @slots[@home(name)]
    if slot == 0 { return none }
    if @list.names[slot - 1] == name.chunk { return slot - 1 }
  }

  if @search(name) is :found(number) { number } else { none }
}

// Returns false if the table has the name already.
pub inline fn NameTable.add(edit self, name: Spelling) -> Bool {
  home = @home(name)
  if name.text.size > 8 or @slots[home] != 0 or @room == 0 { return @add_anywhere(name) }
  @list.names.push(name.chunk)
  @slots[home] = u32(@size())
  @room -= 1
  true
}

fn NameTable.add_anywhere(edit self, name: Spelling) -> Bool {
  if @room == 0 { @grow() }
  if not @place(name, u32(@size())) { return false }
  @list.names.push(@list.pack(name.text))
  true
}

fn NameTable.place(edit self, name: Spelling, number: u32) -> Bool {
  match @search(name) {
    :found(_) => return false
    :free(at) => @slots[at] = number + 1
    :crowded => @overflow[name.text] = number
  }

  @room -= 1
  true
}

fn NameTable.grow(edit self) {
  @slots = List.filled(4 * @slots.size, u32(0))
  @room = @slots.size / 2
  @overflow.clear()
  var text = List<u8>()
  for number in 0..@size() {
    if @list.names[number] == no_name { continue }
    text.clear()
    @list.spell_into(number, edit text)
    _ = @place(Spelling.of(text), u32(number))
  }
}

type Search = found(u32) | free(Size) | crowded

simd fn NameTable.search(self, name: Spelling) -> Search {
  var at = @home(name), key = u64(0)
  for probe in 0..max_probes {
    if @slots[at] == 0 { return :free(at) }
    if @is_called(@slots[at] - 1, name) { return :found(@slots[at] - 1) }
    key = if probe == 0 { hash(name.text) } else { mixed(key +% 1) }
    at = @slot_for(key)
  }

  if @overflow.get(name.text) is some(number) { :found(number) } else { :crowded }
}

inline fn NameTable.is_called(self, number: u32, name: Spelling) -> Bool {
  (packed, text) = (@list.names[number], name.text)
  if text.size <= 8 or packed < long_name { return text.size <= 8 and packed == name.chunk }
  var at = Int(packed - long_name)
  for start in 0..=text.size by 8 {
    if @list.chunks[at] != chunk_of(text[start..]) { return false }
    at += 1
  }

  true
}

// The slot that's tried first. A compiler numbers its names as it goes, so this counts up with a
// name's last digits. Then they seldom collide, and a large table is gone through in order.
inline fn NameTable.home(self, name: Spelling) -> Size {
  size = name.text.size
  last = if size > 8 { name.text.load_le64(size - 8) } else { name.chunk.rotate_right(8 * size) }
  digits = last & ~letter_bytes(last) & 0x0f0f_0f0f_0f0f_0f0f
  pairs = ((digits *% (1 + (10 << 8))) >> 8) & 0x00ff_00ff_00ff_00ff
  fours = ((pairs *% (1 + (100 << 16))) >> 16) & 0x0000_ffff_0000_ffff
  number = (fours *% (1 + (10_000 << 32))) >> 32
  @slot_for(mixed(name.chunk & letter_bytes(name.chunk)) +% number)
}

inline fn letter_bytes(chunk: Chunk) -> u64 { ((chunk >> 6) & 0x0101_0101_0101_0101) * 0xff }

// There's a power of two of them.
inline fn NameTable.slot_for(self, key: u64) -> Size { Int(key & u64(@slots.size - 1)) }

pub inline fn hash(text: [u8]) -> u64 {
  var key = u64(0)
  for start in 0..text.size by 8 { key = mixed(key ^ chunk_of(text[start..])) }
  key
}

inline fn mixed(key: u64) -> u64 { (key *% 0x9e37_79b9_7f4a_7c15).swap_bytes() }
