// Reads a function from the text form that README.md describes.

part usual_lines

import ./builder { Builder }
import ./name_table { NameTable, Spelling }
import ./names { Chunk, Names, chunk_of }
import ./operations { Field, Operator }
import ./scanner { Scanner, Source, name_bytes, number_in, starts_a_name }
import ./ssa { Block, Function, Incoming, Instruction, Value }
import ./verify { verify }
import ./word { Width }

pub data ParseError { line: Size, message: Text }

ParseError is Shown {
  fn text(self) -> Text { "line {@line}: {@message}" }
}

// A phi's inputs may be defined below it, so they're read last, from this part of the text.
type PendingPhi { value: Value, start: Size, end: Size }

// Lines are only counted once there's an error.
type Complaint { place: Size, message: Text }

type Parser {
  builder: Builder,
  values: NameTable,
  blocks: NameTable,
  phis: List<PendingPhi> = [],
  capacity: Size,
  input_count: Size = 0,
  has_header: Bool = false,
  place: Size = 0,  // It's somewhere in the line that's being read.
}

// These only set the first sizes of lists.
const usual_bytes_per_value = 16
const usual_bytes_per_block = 128

// Values, blocks and phis' inputs are each numbered in 32 bits. A test may pass a smaller
// `capacity`.
pub fn parse(text: Str, capacity: Size = 0xffff_ffff) -> Function fails ParseError {
  var parser = Parser {
    builder: Builder.new(),
    values: NameTable.new(text.size / usual_bytes_per_value),
    blocks: NameTable.new(text.size / usual_bytes_per_block),
    capacity,
  }

  parser.builder.reserve(text.size / usual_bytes_per_value)
  parser.values.add_unnamed()  // A Builder starts with the first block's label.

  parser.read(text) catch Complaint { place, message } {
    fail ParseError { line: 1 + text.bytes[..place].count(byte => byte == '\n'), message }
  }

  Parser { builder, values, blocks, .. } = take parser
  names = Names { values: values.into_names(), blocks: blocks.into_names() }
  var (function, is_checked) = builder.assemble()
  if not is_checked {
    verify(function) catch e {
      fail ParseError { line: line_of(text, function, e.at), message: e.flaw.message }
    }
  }

  function.names = Frozen.of(names)
  function
}

fn Parser.read(edit self, text: Str) {
  var at = text.size - text.trim_prefix("\u{feff}").size
  while at < text.size and @blocks.size() == 0 { at = @read_line(text, at) }
  if @blocks.size() == 0 { fail @error("expected a function with at least one block") }
  source = Source.new(text)
  @read_body(text, source, at)
  @read_phis(text, source)
}

simd fn Parser.read_body(edit self, text: Str, source: Source, start: Size) {
  var at = start
  while at < source.text.size {
    @check_room(at, most_per_usual_line)
    size = @values.size()
    at = @read_usual_line(source, at) else {
      @truncate(size)
      @read_line(text, at)
    }
  }
}

simd fn Parser.read_phis(edit self, text: Str, source: Source) {
  var inputs = List<Incoming>()
  for phi in replace(edit @phis, []) {
    @check_room(phi.start, phi.end - phi.start)
    size = @values.size()
    if not @read_usual_inputs(source, phi, edit inputs) {
      @truncate(size)
      inputs.clear()
      @read_inputs(text, phi, edit inputs)
    }

    @builder.set_inputs(phi.value, inputs)
    @input_count += inputs.size
    inputs.clear()
  }
}

// Refuses a line that could need more numbers than are left. None needs more than it has bytes.
inline fn Parser.check_room(self, place: Size, count: Int) {
  if count > @capacity - max(@values.size(), max(@blocks.size(), @input_count)) {
    fail Complaint { place, message: "the function is too large" }
  }
}

// Takes back the constants of a line that the fast path gave up on.
fn Parser.truncate(edit self, size: Size) {
  // allow(slow-guard): it only looks at what's removed.
  @values.truncate(size)
  @builder.truncate(size)
}

// After the header, each statement makes one instruction, apart from its constants.
fn line_of(text: Str, function: Function, instruction: Value) -> Size {
  var statements_before = 1 + function.code[..Int(instruction)].count(each => not each.is_preset())
  for index, line in text.lines() {
    if line.cut(';').0.trim().is_empty() { continue }
    if statements_before == 0 { return index + 1 }
    statements_before -= 1
  }

  panic("each instruction has a line")
}

fn Parser.error(self, take message: Text) -> Complaint { Complaint { place: @place, message } }

// Returns where the next line starts.
fn Parser.read_line(edit self, text: Str, start: Size) -> Size {
  claim if succeeds { result > start }

  end = start + text.bytes[start..].find_or_end('\n')
  code = text[start..end].cut(';').0.trim_end()
  if not code.is_empty() {
    @place = start
    @check_room(start, code.size)
    @read_statement(code.trim_start(), start + code.size)
  }

  end + 1
}

fn Parser.read_statement(edit self, statement: Str, end: Size) {
  if not @has_header {
    @read_header(statement)
  } else if statement.strip_suffix(":") is some(name) {
    @read_label(name.trim())
  } else if @blocks.size() == 0 {
    fail @error("expected a label")
  } else {
    (before, after) = statement.cut('=')
    if after is some(body) {
      @read_instruction(before.trim(), body.trim(), end)
    } else {
      @read_instruction(none, before, end)
    }
  }
}

fn Parser.read_header(edit self, statement: Str) {
  list = statement.strip_prefix("function")?.trim().strip_prefix("(")?.strip_suffix(")")
    else fail @error("expected a header such as function(a, b)")
  for name in split_list(list) {
    @builder.add(:parameter)
    @define(name)
  }

  @has_header = true
}

fn Parser.read_label(edit self, name: Str) {
  if @blocks.size() > 0 {
    block = @block(name)
    @add_unnamed(:label(block))
    return
  }

  // A Builder starts with the first block's label, as its instruction 0.
  @check_name(name)
  _ = @blocks.add(Spelling.of(name))
}

// `end` is where the body ends in the whole text.
fn Parser.read_instruction(edit self, name: Str?, body: Str, end: Size) {
  mnemonic = body[..body.find_in(blank) else body.size]
  operands = body[mnemonic.size..]
  if mnemonic == "phi" {
    @phis.push(PendingPhi { value: @builder.add_phi(), start: end - operands.size, end })
    @define(name else fail @error("the result of phi needs a name"))
    return
  }

  instruction = @instruction(mnemonic, split_list(operands))
  @builder.add(instruction)
  if instruction.has_result() {
    @define(name else fail @error("the result of {mnemonic} needs a name"))
  } else if name is not none {
    fail @error("{mnemonic} has no result")
  } else {
    @values.add_unnamed()
  }
}

fn Parser.instruction(edit self, mnemonic: Str, operands: [Str]) -> Instruction {
  (stem, suffix) = mnemonic.cut('.')
  if suffix is some(bits) {
    width = Width.all.first_where(each => bits.to_int() == each.bits)
      else fail @error("a width is 8, 16, 32 or 64")
    operator = Operator.all.first_where(each => each.mnemonic == stem)
    return match (stem, operands) {
      ("load", [address]) => :load(width, @operand(address))
      ("store", [address, a]) => :store(width, @operand(address), @operand(a))
      ("sextract", [a, offset, length]) => :extract(@field(offset, length, width), @operand(a))
      (_, [a, b]) if operator is some(found) => :binary(found, width, @operand(a), @operand(b))
      else => fail @no_such_instruction(mnemonic, operands.size)
    }
  }

  match (stem, operands) {
    ("move", [a]) => :move(@operand(a))
    ("uextract", [a, offset, length]) => :extract(@field(offset, length, none), @operand(a))
    ("select", [condition, a, b]) => :select(@operand(condition), @operand(a), @operand(b))
    ("jump", [target]) => :jump(@block(target))
    ("branch", [condition, yes, no]) => :branch(@operand(condition), @block(yes), @block(no))
    ("return", [a]) => :ret(@operand(a))
    else => fail @no_such_instruction(mnemonic, operands.size)
  }
}

fn Parser.no_such_instruction(self, mnemonic: Str, operand_count: Int) -> Complaint {
  @error(
    "there's no instruction `{mnemonic}` with {operand_count.with_noun("operand", "operands")}"
  )
}

fn Parser.read_inputs(edit self, text: Str, phi: PendingPhi, edit inputs: List<Incoming>) {
  @place = phi.start
  for input in split_list(text[phi.start..phi.end]) {
    (block, some(value)) =
      input.cut(':') else fail @error("a phi's input is written as block: value")
    inputs.push(Incoming { from: @block(block.trim()), value: @operand(value.trim()) })
  }
}

fn Parser.field(self, offset_text: Str, length_text: Str, signed_width: Width?) -> Field {
  fitting_field(@bit_count(offset_text), @bit_count(length_text), signed_width)
    else fail @error("a field has at least one bit, and fits in its operand and its result")
}

fn Parser.bit_count(self, text: Str) -> Int {
  Int.wrap(parse_number(text) else fail @error("`{text}` isn't a 64-bit number"))
}

fn fitting_field(offset: Int, length: Int, signed_width: Width?) -> Field? {
  if not (1 <= length <= 64 and 0 <= offset <= 64 - length) { return none }
  width = signed_width else return Field.unsigned(offset, length)
  if length <= width.bits { Field.signed(offset, length, width) } else { none }
}

fn Parser.operand(edit self, text: Str) -> Value {
  if is_name(text) {
    return Value(@values.find(Spelling.of(text)) else fail @error("`{text}` hasn't been defined"))
  }

  number = parse_number(text) else fail @error("`{text}` isn't a name or a 64-bit number")
  @add_unnamed(:constant(number))
}

fn Parser.block(edit self, name: Str) -> Block {
  @check_name(name)
  @block_called(Spelling.of(name))
}

inline fn Parser.block_called(edit self, name: Spelling) -> Block {
  if @blocks.find(name) is some(found) { return Block(found) }
  _ = @blocks.add(name)
  @builder.new_block()
}

inline fn Parser.add_unnamed(edit self, instruction: Instruction) -> ignorable Value {
  @values.add_unnamed()
  @builder.push(instruction)
}

// Names the instruction that was added last.
fn Parser.define(edit self, name: Str) {
  @check_name(name)
  if not @values.add(Spelling.of(name)) { fail @error("`{name}` is defined twice") }
}

fn Parser.check_name(self, name: Str) {
  if not is_name(name) { fail @error("`{name}` isn't a name") }
}

const blank = ascii_set(" \t")

fn is_name(text: Str) -> Bool {
  not text.is_empty() and not text[0].is_digit() and text.skip(0, name_bytes) == text.size
}

fn split_list(text: Str) -> List<Str> {
  if text.is_blank() { [] } else { text.split(',').map(item => item.trim()) }
}

// A negative number stands for its two's complement.
fn parse_number(text: Str) -> u64? {
  digits = text.trim_prefix("-")
  magnitude = try (if digits.strip_prefix("0x") is some(hex) {
    hex.parse_digits_u64(16)
  } else {
    digits.to_u64()
  })

  if digits.size == text.size { return magnitude }
  if magnitude <= 1 << 63 { u64(0) -% magnitude } else { none }
}
