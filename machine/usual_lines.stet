// The parser's fast path, for lines that are spaced as the printer spaces them. It never reports an
// error, but gives up on the line.

part of parser

type Form =
  | binary(Operator, Width)
  | load(Width)
  | move
  | select
  | phi
  | unsigned_field
  | signed_field
  | store(Width)
  | jump
  | branch
  | ret
  | width(Width)  // The rest of an sextract's mnemonic.
  | unknown

type Mnemonic { chunk: Chunk, form: Form }

fn all_mnemonics() -> List<Mnemonic> {
  var forms: List<(Text, Form)> = [
    ("move", :move),
    ("select", :select),
    ("phi", :phi),
    ("uextract", :unsigned_field),
    ("sextract", :signed_field),
    ("jump", :jump),
    ("branch", :branch),
    ("return", :ret),
  ]
  for width in Width.all {
    suffix = ".{width.bits}"
    forms.push((suffix, :width(width)))
    forms.push(("load{suffix}", :load(width)))
    forms.push(("store{suffix}", :store(width)))
    for operator in Operator.all {
      forms.push(("{operator.mnemonic}{suffix}", :binary(operator, width)))
    }
  }

  forms.map(((text, form)) => Mnemonic { chunk: chunk_of(text), form })
}

// A test checks that this gives each mnemonic a slot of its own.
inline fn slot_of(mnemonic: Chunk) -> Size { Int((mnemonic *% 0xb969_137c_4101_9c6f) >> 56) }

const mnemonics: [Mnemonic; 256] = mnemonic_table()

fn mnemonic_table() -> [Mnemonic; 256] {
  var slots = [Mnemonic { chunk: 0, form: :unknown }; 256]
  for mnemonic in all_mnemonics() { slots[slot_of(mnemonic.chunk)] = mnemonic }
  slots
}

inline fn read_form(edit line: Scanner) -> Form {
  chunk = line.mnemonic()
  found = mnemonics[slot_of(chunk)]
  if found.chunk == chunk { found.form } else { :unknown }
}

// Further in than this, the operands get a window of their own.
const max_indent = 16

// A select of three constants adds this many values.
const most_per_usual_line = 4

const space = chunk_of(" ")
const indent = chunk_of("  ")
const tab = chunk_of("\t")
const comma = chunk_of(", ")
const colon = chunk_of(":")
const colon_and_space = chunk_of(": ")
const equals = chunk_of(" = ")
const newline = chunk_of("\n")
const end_of_code = ascii_set("\n;")

// Returns where the next line starts. If it gives up, it may have added constants, and any blocks
// that the slow way would add too.
inline fn Parser.read_usual_line(edit self, source: Source, start: Size) -> Size? {
  proved require start <= source.text.size
  claim if result is some(next) { next > start }

  text = source.text
  var line = source.scan_from(start)
  if not line.accept(indent) or line.peek() & 0xff <= ' ' {
    while line.at < max_indent and (line.accept(space) or line.accept(tab)) {}
  }

  first = line.at
  name = try line.word()
  if not starts_a_name(name) { return none }
  if not line.accept(equals) {
    if line.accept(colon) {
      next = try next_line(edit line, text)
      @add_unnamed(:label(@block_called(name)))
      return next
    }

    line.at = first
    instruction = try @read_effect(edit line)
    next = try next_line(edit line, text)
    @add_unnamed(instruction)
    return next
  }

  if line.at > max_indent { line = source.scan_from(line.position()) }
  instruction: Instruction = match read_form(edit line) {
    :binary(operator, width) => {
      a = try @read_operand(edit line, space)
      b = try @read_operand(edit line, comma)
      return @add_result(name, :binary(operator, width, a, b), try next_line(edit line, text))
    }
    :load(width) => :load(width, try @read_operand(edit line, space))
    :move => :move(try @read_operand(edit line, space))
    :select => {
      condition = try @read_operand(edit line, space)
      a = try @read_operand(edit line, comma)
      :select(condition, a, try @read_operand(edit line, comma))
    }
    :unsigned_field => try @read_extraction(edit line, none)
    :signed_field => {
      :width(width) = read_form(edit line) else return none
      try @read_extraction(edit line, width)
    }
    :phi => return @read_phi(name, text, line.position())
    else => return none
  }

  @add_result(name, instruction, try next_line(edit line, text))
}

inline fn Parser.add_result(
  edit self,
  name: Spelling,
  instruction: Instruction,
  next: Size,
) -> Size? {
  if not @values.add(name) { return none }
  @builder.push(instruction)
  next
}

inline fn Parser.read_effect(edit self, edit line: Scanner) -> Instruction? {
  match read_form(edit line) {
    :store(width) => {
      address = try @read_operand(edit line, space)
      :store(width, address, try @read_operand(edit line, comma))
    }
    :jump => :jump(try @read_block(edit line, space))
    :branch => {
      condition = try @read_operand(edit line, space)
      yes = try @read_block(edit line, comma)
      :branch(condition, yes, try @read_block(edit line, comma))
    }
    :ret => :ret(try @read_operand(edit line, space))
    else => none
  }
}

inline fn Parser.read_extraction(edit self, edit line: Scanner, signed: Width?) -> Instruction? {
  source = try @read_operand(edit line, space)
  offset = try read_bit_count(edit line)
  :extract(try fitting_field(offset, try read_bit_count(edit line), signed), source)
}

inline fn read_bit_count(edit line: Scanner) -> Int? {
  if not line.accept(comma) { return none }
  word = try line.word()
  if word.text.size > 2 { return none }
  Int(try number_in(word))
}

inline fn Parser.read_phi(edit self, name: Spelling, text: [u8], start: Size) -> Size? {
  end = start + text[start..].find_in_or_end(end_of_code)
  inputs = text[start..end].trim_end()
  if not inputs.starts_with(" ") or inputs.ends_with(":") or not @values.add(name) { return none }
  @phis.push(PendingPhi { value: @builder.add_phi(), start, end: start + inputs.size })
  after_rest_of_line(text, end)
}

inline fn Parser.read_usual_inputs(
  edit self,
  source: Source,
  phi: PendingPhi,
  edit inputs: List<Incoming>,
) -> Bool {
  require phi.start <= source.text.size

  var at = phi.start
  loop {
    invariant at <= source.text.size

    var line = source.scan_from(at)
    from = @read_block(edit line, space) else return false
    value = @read_operand(edit line, colon_and_space) else return false
    inputs.push(Incoming { from, value })
    if line.position() == phi.end { return true }
    if not line.accept(chunk_of(",")) { return false }
    at = line.position()
  }
}

inline fn Parser.read_operand(edit self, edit line: Scanner, before: Chunk) -> Value? {
  if not line.accept(before) { return none }
  word = try line.word()
  if starts_a_name(word) { return Value(try @values.find(word)) }
  @add_unnamed(:constant(try number_in(word)))
}

inline fn Parser.read_block(edit self, edit line: Scanner, before: Chunk) -> Block? {
  if not line.accept(before) { return none }
  word = try line.word()
  if starts_a_name(word) { @block_called(word) } else { none }
}

inline fn next_line(edit line: Scanner, text: [u8]) -> Size? {
  if line.accept(newline) { line.position() } else { after_rest_of_line(text, line.position()) }
}

// Returns where the next line starts, if this one has no more code.
fn after_rest_of_line(text: [u8], from: Size) -> Size? {
  claim if result is some(next) { next > from }

  var at = from
  while at < text.size and text[at] is ' ' | '\t' | '\r' { at += 1 }
  if at == text.size or text[at] == '\n' { return at + 1 }
  if text[at] == ';' { at + text[at..].find_or_end('\n') + 1 } else { none }
}
