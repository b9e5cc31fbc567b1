// A parser with no shortcuts, for the tests to compare with.

import ../../machine/builder { Builder }
import ../../machine/operations { Field, Operator }
import ../../machine/parser { ParseError }
import ../../machine/ssa { Block, Function, Incoming, Instruction, Value, entry }
import ../../machine/word { Width }

pub data Parsed { function: Function, values: Map<Text, Value>, blocks: Map<Text, Block> }

// A phi's inputs may be defined below it, so they're read last.
type PendingPhi { value: Value, line: Size, inputs: Text }

type Parser {
  builder: Builder,
  values: Map<Text, Value> = Map(),
  blocks: Map<Text, Block> = Map(),
  phis: List<PendingPhi> = [],
  has_header: Bool = false,
  line: Size = 1,
  lines: List<Size> = [],  // The line that each instruction came from.
}

pub fn plain_parse(text: Str) -> Parsed fails ParseError {
  var parser = Parser { builder: Builder.new() }
  for index, line in text.lines() {
    statement = line.cut(';').0.trim()
    if statement.is_empty() { continue }
    parser.line = index + 1
    parser.read_statement(statement)
  }

  if parser.blocks.size == 0 {
    fail parser.error("expected a function with at least one block")
  }

  for phi in replace(edit parser.phis, []) { parser.read_inputs(phi) }

  Parser { builder, values, blocks, lines, .. } = take parser
  function = builder.finish() catch e {
    fail ParseError { line: lines[Int(e.at)], message: e.flaw.message }
  }

  Parsed { function, values, blocks }
}

fn Parser.error(self, take message: Text) -> ParseError { ParseError { line: @line, message } }

fn Parser.read_statement(edit self, statement: Str) {
  if not @has_header {
    @read_header(statement)
  } else if statement.strip_suffix(":") is some(name) {
    @read_label(name.trim())
  } else if @blocks.size == 0 {
    fail @error("expected a label")
  } else {
    (before, after) = statement.cut('=')
    if after is some(body) {
      @read_instruction(before.trim(), body.trim())
    } else {
      @read_instruction(none, before)
    }
  }
}

fn Parser.read_header(edit self, statement: Str) {
  list = statement.strip_prefix("function")?.trim().strip_prefix("(")?.strip_suffix(")")
    else fail @error("expected a header such as function(a, b)")
  for name in split_list(list) {
    value = @add(:parameter)
    @define(name, value)
  }

  @has_header = true
}

fn Parser.read_label(edit self, name: Str) {
  if @blocks.size > 0 {
    block = @block(name)
    _ = @add(:label(block))
    return
  }

  // A Builder starts with the first block's label, as its instruction 0.
  @check_name(name)
  @blocks[name] = entry
  @lines.grow_to(1, @line)
  @lines[0] = @line
}

fn Parser.read_instruction(edit self, name: Str?, body: Str) {
  end = body.find_in(blank) else body.size
  mnemonic = body[..end]
  if mnemonic == "phi" {
    value = @builder.add_phi()
    @lines.grow_to(Int(value) + 1, @line)
    @phis.push(PendingPhi { value, line: @line, inputs: body[end..] })
    @define(name else fail @error("the result of phi needs a name"), value)
    return
  }

  instruction = @instruction(mnemonic, split_list(body[end..]))
  value = @add(instruction)
  if instruction.has_result() {
    @define(name else fail @error("the result of {mnemonic} needs a name"), value)
  } else if name is not none {
    fail @error("{mnemonic} has no result")
  }
}

fn Parser.instruction(edit self, mnemonic: Str, operands: [Str]) -> Instruction {
  (stem, suffix) = mnemonic.cut('.')
  if suffix is some(bits) {
    width = Width.all.first_where(each => bits.to_int() == each.bits)
      else fail @error("a width is 8, 16, 32 or 64")
    operator = Operator.all.first_where(each => each.mnemonic == stem)
    return match (stem, operands) {
      ("load", [address]) => :load(width, @operand(address))
      ("store", [address, a]) => :store(width, @operand(address), @operand(a))
      ("sextract", [a, offset, length]) => :extract(@field(offset, length, width), @operand(a))
      (_, [a, b]) if operator is some(found) => :binary(found, width, @operand(a), @operand(b))
      else => fail @no_such_instruction(mnemonic, operands.size)
    }
  }

  match (stem, operands) {
    ("move", [a]) => :move(@operand(a))
    ("uextract", [a, offset, length]) => :extract(@field(offset, length, none), @operand(a))
    ("select", [condition, a, b]) => :select(@operand(condition), @operand(a), @operand(b))
    ("jump", [target]) => :jump(@block(target))
    ("branch", [condition, yes, no]) => :branch(@operand(condition), @block(yes), @block(no))
    ("return", [a]) => :ret(@operand(a))
    else => fail @no_such_instruction(mnemonic, operands.size)
  }
}

fn Parser.no_such_instruction(self, mnemonic: Str, operand_count: Int) -> ParseError {
  @error(
    "there's no instruction `{mnemonic}` with {operand_count.with_noun("operand", "operands")}"
  )
}

fn Parser.read_inputs(edit self, phi: PendingPhi) {
  @line = phi.line
  var inputs = List<Incoming>()
  for input in split_list(phi.inputs) {
    (block, some(value)) =
      input.cut(':') else fail @error("a phi's input is written as block: value")
    inputs.push(Incoming { from: @block(block.trim()), value: @operand(value.trim()) })
  }

  @builder.set_inputs(phi.value, inputs)
}

fn Parser.field(self, offset_text: Str, length_text: Str, signed_width: Width?) -> Field {
  (offset, length) = (@bit_count(offset_text), @bit_count(length_text))
  if 1 <= length <= 64 and 0 <= offset <= 64 - length {
    width = signed_width else return Field.unsigned(offset, length)
    if length <= width.bits { return Field.signed(offset, length, width) }
  }

  fail @error("a field has at least one bit, and fits in its operand and its result")
}

fn Parser.bit_count(self, text: Str) -> Int {
  Int.wrap(parse_number(text) else fail @error("`{text}` isn't a 64-bit number"))
}

fn Parser.operand(edit self, text: Str) -> Value {
  if is_name(text) {
    return @values.get(text) else fail @error("`{text}` hasn't been defined")
  }

  number = parse_number(text) else fail @error("`{text}` isn't a name or a 64-bit number")
  @add(:constant(number))
}

fn Parser.block(edit self, name: Str) -> Block {
  if @blocks.get(name) is some(found) { return found }
  @check_name(name)
  block = @builder.new_block()
  @blocks[name] = block
  block
}

fn Parser.add(edit self, instruction: Instruction) -> Value {
  value = @builder.add(instruction)
  @lines.grow_to(Int(value) + 1, @line)
  value
}

fn Parser.define(edit self, name: Str, value: Value) {
  @check_name(name)
  if @values.has(name) { fail @error("`{name}` is defined twice") }
  @values[name] = value
}

fn Parser.check_name(self, name: Str) {
  if not is_name(name) { fail @error("`{name}` isn't a name") }
}

const blank = ascii_set(" \t")
const name_bytes = ascii_set_where(c => c is 'a'..='z' | 'A'..='Z' | '0'..='9' | '_')

fn is_name(text: Str) -> Bool {
  not text.is_empty() and not text[0].is_digit() and text.skip(0, name_bytes) == text.size
}

fn split_list(text: Str) -> List<Str> {
  if text.is_blank() { [] } else { text.split(',').map(item => item.trim()) }
}

// A negative number stands for its two's complement.
fn parse_number(text: Str) -> u64? {
  digits = text.trim_prefix("-")
  magnitude = try (if digits.strip_prefix("0x") is some(hex) {
    hex.parse_digits_u64(16)
  } else {
    digits.to_u64()
  })

  if digits.size == text.size { return magnitude }
  if magnitude <= 1 << 63 { u64(0) -% magnitude } else { none }
}
