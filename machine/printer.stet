// Writes a function in the text form that parser.stet reads.

import ./names { Chunk, Name, NameList, chunk_of, chunk_size, long_name, no_name }
import ./operations { Operator }
import ./ssa { Block, Function, Value }
import ./word { Width }

// Text is put in a buffer a whole chunk at a time, and the next chunk overwrites what was too much.
// After `make_room`, there's room for any line but a phi, if each long name makes room again.
const buffer_size = 2048
const line_room = 160
const operand_room = 18  // As for 0x and 16 digits.

type Printer { buffer: [u8; buffer_size] = [0; buffer_size], at: Size = 0, out: List<u8> = [] }

const usual_bytes_per_value = 22

pub simd fn listing(f: Function) -> Text {
  claim terminates

  var p = Printer {}
  p.out.reserve(f.code.size * usual_bytes_per_value)
  p.put("function")
  p.put("(")
  var parameters = 0
  for at, instruction in f.code {
    if parameters == f.parameter_count() { break }
    if instruction is not :parameter { continue }
    p.make_room()
    if parameters > 0 { p.put(", ") }
    p.value(f, Value(at))
    parameters += 1
  }

  p.put(")")
  for at, instruction in f.code {
    invariant p.at <= buffer_size

    p.make_room()
    match instruction {
      :parameter | :constant(_) => {}
      :move(a) => {
        p.result(f, at)
        p.put("move ")
        p.operand(f, a)
      }
      :binary(operator, width, a, b) => {
        p.result(f, at)
        p.put_chunk(binary_mnemonics[4 * Int(operator) + Int(width)])
        p.operand(f, a)
        p.put(", ")
        p.operand(f, b)
      }
      :extract(field, a) => {
        p.result(f, at)
        p.put_chunk(if field.is_signed() { sextract } else { uextract })
        p.put_chunk(extent_suffixes[Int(field.extent) * Int(field.is_signed())])
        p.operand(f, a)
        p.put(", ")
        p.put_chunk(small_numbers[field.offset])
        p.put(", ")
        p.put_chunk(small_numbers[field.length])
      }
      :select(condition, a, b) => {
        p.result(f, at)
        p.put("select ")
        p.operand(f, condition)
        p.put(", ")
        p.operand(f, a)
        p.put(", ")
        p.operand(f, b)
      }
      :load(width, address) => {
        p.result(f, at)
        p.put("load")
        p.put_chunk(width_suffixes[Int(width)])
        p.operand(f, address)
      }
      :phi(phi) => {
        p.result(f, at)
        p.put("phi")
        for i, input in f.inputs(phi) {
          p.make_room()
          if i > 0 { p.put(", ") } else { p.put(" ") }
          p.block(f, input.from)
          p.put(": ")
          p.operand(f, input.value)
        }
      }
      :store(width, address, a) => {
        p.put("\n  store")
        p.put_chunk(width_suffixes[Int(width)])
        p.operand(f, address)
        p.put(", ")
        p.operand(f, a)
      }
      :label(block) => {
        p.put("\n")
        p.block(f, block)
        p.put(":")
      }
      :jump(target) => {
        p.put("\n  jump ")
        p.block(f, target)
      }
      :branch(condition, yes, no) => {
        p.put("\n  ")
        p.put("branch ")
        p.operand(f, condition)
        p.put(", ")
        p.block(f, yes)
        p.put(", ")
        p.block(f, no)
      }
      :ret(a) => {
        p.put("\n  ")
        p.put("return ")
        p.operand(f, a)
      }
    }
  }

  p.out.extend(p.buffer[..p.at])
  (take p.out).into_text() else panic("the text is ASCII")
}

const sextract = chunk_of("sextract")
const uextract = chunk_of("uextract")
const width_suffixes: List<Chunk> = Width.all.map(width => chunk_of(".{width.bits} "))

const extent_suffixes: List<Chunk> =
  List.filled_by(65, extent => chunk_of(if extent == 0 { " " } else { ".{extent} " }))

const binary_mnemonics: List<Chunk> = Operator.all.flat_map(
  operator => Width.all.map(width => chunk_of("{operator.mnemonic}.{width.bits} "))
)

const small_numbers: List<Chunk> =
  List.filled_by(256, n => chunk_of(if n < 100 { "{n}" } else { "0x{n.hex(1)}" }))

inline fn Printer.make_room(edit self) {
  proved require @at <= buffer_size

  if @at > buffer_size - line_room {
    @out.extend(@buffer[..@at])
    @at = 0
  }
}

inline fn Printer.put(edit self, literal: Str) {
  proved require @at <= buffer_size - 8 and literal.size <= 8

  @buffer.store_le64(@at, chunk_of(literal))
  @at += literal.size
}

inline fn Printer.put_chunk(edit self, chunk: Chunk) {
  proved require @at <= buffer_size - 8

  @buffer.store_le64(@at, chunk)
  @at += chunk_size(chunk)
}

inline fn Printer.result(edit self, function: Function, at: Size) {
  proved require @at <= buffer_size - line_room

  @put("\n  ")
  @value(function, Value(at))
  @put(" = ")
}

inline fn Printer.operand(edit self, function: Function, value: Value) {
  proved require @at <= buffer_size - operand_room - 8
  claim @at <= max(old @at, buffer_size - line_room) + operand_room

  :constant(number) = function.code[Int(value)] else return @value(function, value)
  if number < small_numbers.size { return @put_chunk(small_numbers[Int(number)]) }
  @put("0x")
  (high, low) = (u32(number >> 32), u32.wrap(number))
  @put_chunk(without_leading_zeros(hex_digits(if high == 0 { low } else { high })))
  if high != 0 { @put_chunk(hex_digits(low)) }
}

inline fn Printer.value(edit self, function: Function, value: Value) {
  proved require @at <= buffer_size - operand_room - 8
  claim @at <= max(old @at, buffer_size - line_room) + operand_room

  @name(function.names.values, 'v', function.number(value))
}

inline fn Printer.block(edit self, function: Function, block: Block) {
  proved require @at <= buffer_size - operand_room - 8
  claim @at <= max(old @at, buffer_size - line_room) + operand_room

  @name(function.names.blocks, 'b', u32(function.block_origin(block)))
}

// What has no name is called by a letter and its number.
inline fn Printer.name(edit self, names: NameList, letter: u8, number: u32) {
  proved require @at <= buffer_size - operand_room - 8
  claim @at <= max(old @at, buffer_size - line_room) + operand_room

  name = names.get(number)
  if no_name < name < long_name {
    @put_chunk(name)
  } else if name == no_name and number < short_decimals.size {
    @put_chunk((u64(short_decimals[number]) << 8) | letter)
  } else if name == no_name and number < 10_000_000 {
    @put_chunk((without_leading_zeros(decimal_digits(number)) <<% 8) | letter)
  } else {
    @long_name(names, name, letter, number)
  }
}

fn Printer.long_name(edit self, names: NameList, name: Name, letter: u8, number: u32) {
  proved require @at <= buffer_size - operand_room - 8
  claim @at <= max(old @at, buffer_size - line_room) + operand_room

  if name == no_name {
    @put_chunk(letter)
    for i, digit in "{number}".bytes {
      invariant @at <= old @at + 1 + i

      @put_chunk(digit)
    }

    return
  }

  names.each_chunk(name, chunk => {
    invariant @at <= max(old @at, buffer_size - line_room)

    @put_chunk(chunk)
    @make_room()
  })
}

const zero_digits = chunk_of("00000000")
const short_decimals: List<u32> = List.filled_by(2048, n => u32(chunk_of("{n}")))
const four_digits: List<u32> = List.filled_by(10_000, n => u32(chunk_of(n.zero_pad(4))))

inline fn decimal_digits(number: u32) -> Chunk {
  u64(four_digits[number / 10_000]) | (u64(four_digits[number % 10_000]) << 32)
}

inline fn hex_digits(number: u32) -> Chunk {
  halves = (u64(number) | (u64(number) << 16)) & 0x0000_ffff_0000_ffff
  bytes = (halves | (halves << 8)) & 0x00ff_00ff_00ff_00ff
  nibbles = ((bytes | (bytes << 4)) & 0x0f0f_0f0f_0f0f_0f0f).swap_bytes()
  is_letter = ((nibbles + 0x0606_0606_0606_0606) >> 4) & 0x0101_0101_0101_0101
  nibbles + zero_digits + is_letter * ('a' - '0' - 10)
}

// The last digit always stays.
inline fn without_leading_zeros(digits: Chunk) -> Chunk {
  digits >> (((digits ^ zero_digits) | (1 << 56)).trailing_zeros() & 56)
}
