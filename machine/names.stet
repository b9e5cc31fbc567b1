// What a function's text called its values and blocks, packed so that a name is read, compared and
// written a word at a time.

// Up to 8 bytes of ASCII text, with the first in the low byte and zeros after the last.
pub type Chunk = u64

// A name of up to 8 bytes is its own chunk. Any other is `long_name` plus where its chunks start.
pub type Name = u64

pub const no_name: Name = 0
pub const long_name: Name = 1 << 63

// A function that wasn't parsed has no names, and nor does a constant.
pub data Names { values: NameList = NameList {}, blocks: NameList = NameList {} }

// Each long name ends with the first of its chunks that isn't full.
pub data NameList { names: List<Name> = [], chunks: List<Chunk> = [] }

pub inline fn chunk_size(chunk: Chunk) -> Size { 8 - (chunk.leading_zeros() >> 3) }

pub inline fn chunk_of(text: [u8]) -> Chunk { text.load_le64_padded() }

pub inline fn NameList.get(self, number: Int) -> Name { @names.get(number) else no_name }

pub fn NameList.pack(edit self, text: [u8]) -> Name {
  if text.size <= 8 { return chunk_of(text) }
  name = long_name | u64(@chunks.size)
  for at in 0..=text.size by 8 { @chunks.push(chunk_of(text[at..])) }
  name
}

pub inline fn NameList.each_chunk(self, name: Name, visit: fn(Chunk)) {
  if name < long_name { return visit(name) }
  for chunk in @chunks[Int(name - long_name)..] {
    visit(chunk)
    if chunk_size(chunk) < 8 { return }
  }
}

pub fn NameList.spell_into(self, number: Int, edit bytes: List<u8>) {
  @each_chunk(@get(number), chunk => bytes.extend(chunk.le_bytes()[..chunk_size(chunk)]))
}

pub fn NameList.spell(self, number: Int) -> Text? {
  if @get(number) == no_name { return none }
  var bytes = List<u8>()
  @spell_into(number, edit bytes)
  bytes.into_text() else panic("a name is ASCII")
}

// The numbers from `first` on that make one of these names when they're put after a letter, in
// order.
pub fn NameList.numbers_after(self, letter: u8, first: Size) -> List<Int> {
  var numbers = List<Int>(), bytes = List<u8>()
  least = sort_key(chunk_of(concat([[letter], "{first}"])))
  for at, name in @names {
    if name < long_name and (sort_key(name) < least or u8.wrap(name) != letter) { continue }
    bytes.clear()
    @spell_into(at, edit bytes)
    number = bytes[1..].to_int() else continue
    if number >= first and bytes == concat([[letter], "{number}"]) { numbers.push(number) }
  }

  numbers.sort_by_int(number => number)
  numbers
}

// Orders chunks by size and then by spelling, which is how the numbers in them are ordered.
inline fn sort_key(chunk: Chunk) -> u64 { chunk.swap_bytes() >> (chunk.leading_zeros() & 56) }
