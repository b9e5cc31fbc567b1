// Moves loads as NOTES.md describes it, by trying each width and start, for the tests to compare
// with.

import ./analysis { Listing }
import ./knowledge { Knowledge, plain_known }
import ./pruning { with_operands }
import ../../machine/operations { Field }
import ../../machine/ssa { Incoming, Instruction, Value }
import ../../machine/word { Width, all_bits, low_bits }
import ../../rules/fields { as_field }
import ../../rules/known { Known, from_masks }
import ../../rules/narrowing { narrowest_field }
import ../../rules/redundancy { keeps_operand }

// What goes is left as a move or an unused constant.
pub fn plain_move_loads(listing: Listing, needed: [u64], given: Listing) -> Listing {
  var users = List.filled(listing.code.size, List<Int>())
  for at, instruction in listing.code {
    for operand in listing.operands(instruction) { users[Int(operand)].push(at) }
  }

  facts = Facts { users, needed, knowledge: plain_known(listing) }
  var spread = spread_out(listing)
  var spare = given.code.count(each => is_executed(each) or each is :move(_))
    - listing.code.count(is_executed)
  for may_grow in [false, true] {
    for at in 0..listing.code.size {
      edits = edits_for(listing.code, facts, at) else continue
      growth = edits.count(((_, new)) => is_executed(new))
        - edits.count(((place, _)) => is_executed(spread.code[Int(place)]))
      if growth > (if may_grow { spare } else { 0 }) { continue }
      spare -= growth
      for (place, instruction) in edits { spread.code[Int(place)] = instruction }
    }
  }

  spread
}

fn is_executed(instruction: Instruction) -> Bool {
  instruction is not :parameter | :constant(_) | :label(_) | :move(_)
}

// Each instruction gets this many free slots before it, which have its origin.
const room = 2

fn slot(at: Int, back: Int = 0) -> Value { Value((room + 1) * at + room - back) }

fn spread_out(listing: Listing) -> Listing {
  var code = List<Instruction>(), origins = List<Value>()
  for at, instruction in listing.code {
    code.grow_by(room, :constant(0))
    code.push(with_operands(instruction, operand => slot(Int(operand))))
    origins.grow_by(room + 1, listing.origins[at])
  }

  incoming = listing.incoming.map(input => Incoming { ..input, value: slot(Int(input.value)) })
  Listing { code, incoming, origins, blocks: listing.blocks }
}

type Facts { users: List<List<Int>>, needed: [u64], knowledge: Knowledge }

type Edits = List<(Value, Instruction)>

fn edits_for(code: [Instruction], facts: Facts, at: Int) -> Edits? {
  :load(_, address) = code[at] else return none
  (start, width, edits) = try new_fields(code, facts, at)
  load_edits(code, at, width, Int(address), u64(start), facts) + edits
}

// The byte at which a load would start, its new width, and what would become of its fields.
fn new_fields(code: [Instruction], facts: Facts, at: Int) -> (Int, Width, Edits)? {
  :load(width, _) = code[at] else return none
  var fields = List<(Int, Field)>()
  for user in facts.users[at] { fields.push((user, try field_of(code, code[user]))) }
  if fields.any(((user, field)) => field.extract(width.mask) & facts.needed[user] == 0) {
    return none
  }

  // A byte is needed if it can change a needed bit of a field.
  size = width.bits / 8
  bytes = List.filled_by(size, byte => byte).filter(byte => {
    fields.any(((user, field)) => field.extract(u64(0xff) << (8 * byte)) & facts.needed[user] != 0)
  })

  (low, high) = (try bytes.first(), try bytes.last())
  narrower = width_of_bytes(high - low + 1)
  if narrower == width_of_bytes(high + 1) { return none }
  var start = low
  while start + narrower.bits / 8 > size { start -= 1 }

  edits = fields.flat_map(((user, field)) => {
    field_edits(code, at, narrower, user, field, 8 * start, facts.needed[user])
  })

  (start, narrower, edits)
}

fn width_of_bytes(count: Int) -> Width {
  Width.all.first_where(width => width.bits >= 8 * count) else panic("a word has 8 bytes")
}

fn field_of(code: [Instruction], instruction: Instruction) -> Field? {
  match instruction {
    :extract(field, _) => field
    :binary(operator, width, _, b) if operator is :shift_right | :shift_right_signed => if code[Int(
      b
    )] is :constant(amount) {
      as_field(operator, width, amount)
    } else {
      none
    }
    else => none
  }
}

fn load_edits(
  code: [Instruction],
  at: Int,
  width: Width,
  address: Int,
  skipped: u64,
  facts: Facts,
) -> Edits {
  if code[address] is :constant(word) {
    return [(slot(at, 1), :constant(word +% skipped)), (slot(at), :load(width, slot(at, 1)))]
  }

  if facts.users[address].size == 1 and code[address] is :binary(:add, old_width, a, b) {
    for (base, other) in [(a, b), (b, a)] {
      :constant(word) = code[Int(other)] else continue
      known = facts.knowledge.known_at(base, address)
      sure = facts.needed[Int(base)]
        | ~(changeable_bits(code[Int(base)]) | bits_of_stand_in(code, facts, Int(base)))
      constant = word & old_width.mask
      new_width = sum_width(
        old_width,
        from_masks(known.zeros & sure, known.ones & sure),
        constant,
        skipped,
      ) else continue
      if (constant +% skipped) & new_width.mask == 0 and ~(known.zeros & sure) <= new_width.mask {
        return [(slot(address), :move(slot(Int(base)))), (slot(at), :load(width, slot(address)))]
      }

      return [
        (slot(address, 1), :constant(constant +% skipped)),
        (slot(address), :binary(:add, new_width, slot(Int(base)), slot(address, 1))),
        (slot(at), :load(width, slot(address))),
      ]
    }
  }

  [
    (slot(at, 2), :constant(skipped)),
    (slot(at, 1), :binary(:add, :w64, slot(address), slot(at, 2))),
    (slot(at), :load(width, slot(at, 1))),
  ]
}

// The bits of a result that moving some load might change, if they aren't needed.
fn changeable_bits(instruction: Instruction) -> u64 {
  match instruction {
    :parameter | :load(_, _) => 0
    :binary(_, width, _, _) => width.mask
    :extract(field, _) => width_of_bytes(Int(field.extent).ceil_div(8)).mask
    else => all_bits
  }
}

// If a field would give way to its load, the bits that the load may have.
fn bits_of_stand_in(code: [Instruction], facts: Facts, at: Int) -> u64 {
  :extract(_, load) | :binary(_, _, load, _) = code[at] else return 0
  (_, width, edits) = new_fields(code, facts, Int(load)) else return 0
  if edits.has((slot(at), :move(slot(Int(load))))) { width.mask } else { 0 }
}

// A sum keeps its width if its carry out is always the same, and may widen if it never had one.
fn sum_width(width: Width, base: Known, constant: u64, skipped: u64) -> Width? {
  if width is :w64 { return width }
  (least, most) = ((base.min() & width.mask) + constant, (base.max() & width.mask) + constant)
  if least >> width.bits == (most + skipped) >> width.bits { return width }
  if max(base.max(), most) <= width.mask { Width.all[Int(width) + 1] } else { none }
}

fn field_edits(
  code: [Instruction],
  load: Int,
  width: Width,
  at: Int,
  given: Field,
  skipped_bits: Int,
  needed: u64,
) -> Edits {
  if skipped_bits > given.offset {
    return shift_edits(load, width, at, given, skipped_bits - given.offset, needed)
  }

  field = Field { ..given, offset: u8(given.offset - skipped_bits) }
  if keeps_operand(field, from_masks(~width.mask, 0), needed) {
    return [(slot(at), :move(slot(load)))]
  }

  if code[at] is :binary(:shift_right, _, _, _) and field.offset + field.length >= width.bits {
    return [
      (slot(at, 1), :constant(field.offset)),
      (slot(at), :binary(:shift_right, width, slot(load), slot(at, 1))),
    ]
  }

  [(slot(at), :extract(narrowest_field(field, needed), slot(load)))]
}

// The field has lost its low `gap` bits, so what's left of it is shifted up by as many.
fn shift_edits(load: Int, width: Width, at: Int, given: Field, gap: Int, needed: u64) -> Edits {
  var rest = Field.unsigned(0, given.length - gap)
  if given.is_signed() { rest.extent = given.extent }
  wide = width_of_bytes((needed & low_bits(given.extent)).bit_width().ceil_div(8))
  wanted = (needed & wide.mask) >> gap
  low: Instruction = if keeps_operand(rest, from_masks(~width.mask, 0), wanted) {
    :move(slot(load))
  } else {
    :extract(narrowest_field(rest, wanted), slot(load))
  }

  [
    (slot(at, 2), low),
    (slot(at, 1), :constant(u64(gap))),
    (slot(at), :binary(:shift_left, wide, slot(at, 2), slot(at, 1))),
  ]
}
