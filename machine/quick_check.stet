// Follows a function as it's built, and can vouch for one that's well formed and laid out in the
// usual way. Any other has to go through verify.stet, which decides and names the flaw.
//
// A block is in scope from its label until the next block that an earlier one jumps to. If every
// jump backward goes to a block that's in scope, then control can only get into a block's scope
// through its label. So its values are computed on every path to a use in that scope.

import ./ssa { Block, Function, Instruction, Value }

// A block's number plus 1.
type Home = u32

const nowhere: Home = 0
const entry_home: Home = 1
const not_yet = u32.max_value()

// Positions are those of instructions.
type BlockState {
  is_in_scope: Bool = false,
  label: u32 = not_yet,
  scope_end: u32 = not_yet,
  first_jump: u32 = not_yet,  // The earliest jump or branch to it.
  predecessor_count: u32 = 0,
  successors: [Home; 2] = [nowhere; 2],
  last_phi: u32 = 0,  // The last phi that had an input from it.
}

type Stage = phis | body | ended

pub type QuickCheck {
  homes: List<Home>,  // It's `nowhere` for an instruction with no result.
  blocks: List<BlockState>,
  scopes: List<Home>,  // The blocks that are in scope, in order.
  phis: List<Value> = [],
  current: Home = entry_home,
  stage: Stage = :body,
  is_sure: Bool = true,
}

// Lists start with room for this many instructions, which spares them their first few copies.
pub const first_capacity = 64

// Starts after the entry's label.
pub fn QuickCheck.new() -> QuickCheck {
  var check = QuickCheck { homes: [], blocks: [], scopes: [] }
  check.homes.reserve(8 * first_capacity)
  check.blocks.reserve(first_capacity)
  check.scopes.reserve(first_capacity)
  check.phis.reserve(first_capacity)
  check.homes.push(nowhere)
  check.blocks.extend([BlockState {}, BlockState { is_in_scope: true, label: 0 }])
  check.scopes.push(entry_home)
  check
}

pub fn QuickCheck.reserve(edit self, instructions: Size) { @homes.reserve(instructions) }

pub inline fn QuickCheck.new_block(edit self) { @blocks.push(BlockState {}) }

// Only constants can be taken back.
pub fn QuickCheck.truncate(edit self, size: Size) { @homes.truncate(size) }

pub inline fn QuickCheck.add(edit self, instruction: Instruction) {
  @homes.push(match instruction {
    :parameter | :constant(_) => entry_home
    :move(a) | :extract(_, a) | :load(_, a) => @compute(@can_use(a))
    :binary(_, _, a, b) => @compute(@can_use(a) & @can_use(b))
    :select(condition, a, b) => @compute(@can_use(condition) & @can_use(a) & @can_use(b))
    :phi(_) => {
      @is_sure &= @stage is :phis
      @phis.push(Value(@homes.size))
      @current
    }
    :store(_, a, b) => {
      _ = @compute(@can_use(a) & @can_use(b))
      nowhere
    }
    :label(block) => @start_block(block)
    :jump(target) => @end_block(true, [target])
    :branch(a, yes, no) => @end_block(@can_use(a), [yes, no])
    :ret(a) => @end_block(@can_use(a), [])
  })
}

inline fn QuickCheck.can_use(self, value: Value) -> Bool {
  @homes.get(Int(value)) is some(home) and @blocks[home].is_in_scope
}

inline fn QuickCheck.compute(edit self, has_operands: Bool) -> Home {
  if not has_operands or @stage is :ended { @is_sure = false }
  @stage = :body
  @current
}

inline fn QuickCheck.home_of(self, block: Block) -> Home {
  if Int(block) + 1 < @blocks.size { u32(block) + 1 } else { nowhere }
}

fn QuickCheck.start_block(edit self, block: Block) -> Home {
  (home, at) = (@home_of(block), u32(@homes.size))
  if home == nowhere or @blocks[home].label != not_yet or @stage is not :ended {
    @is_sure = false
    return nowhere
  }

  while @scopes.last() is some(last) and @blocks[last].label > @blocks[home].first_jump {
    (@blocks[last].is_in_scope, @blocks[last].scope_end) = (false, at)
    @scopes.pop()
  }

  (@blocks[home].is_in_scope, @blocks[home].label) = (true, at)
  @scopes.push(home)
  (@current, @stage) = (home, :phis)
  nowhere
}

inline fn QuickCheck.end_block(edit self, has_operands: Bool, targets: [Block]) -> Home {
  _ = @compute(has_operands)
  @stage = :ended
  for i, block in targets {
    if i > 0 and block == targets[0] { break }
    home = @home_of(block)
    @blocks[@current].successors[i] = home
    edit target = @blocks[home]
    target.first_jump = min(target.first_jump, u32(@homes.size))
    target.predecessor_count += 1
    if target.scope_end != not_yet { @is_sure = false }
  }

  nowhere
}

// Returns true only if the function that was built is well formed.
pub fn QuickCheck.vouches_for(take self, function: Function) -> Bool {
  if not @is_sure or @stage is not :ended { return false }
  if @blocks.any(block => (block.label == not_yet) & (block.predecessor_count > 0)) { return false }
  for at in @phis {
    :phi(phi) = function.code[Int(at)] else panic("a phi stays a phi")
    home = @homes[Int(at)]
    if phi.count != @blocks[home].predecessor_count { return false }
    for input in function.inputs(phi) {
      source = @blocks[@homes.get(Int(input.value)) else nowhere]
      from = @blocks[@home_of(input.from)]
      if not ((from.successors[0] == home) | (from.successors[1] == home))
          or from.last_phi == u32(at)
          or not (source.label <= from.label < source.scope_end) {
        return false
      }

      @blocks[@home_of(input.from)].last_phi = u32(at)
    }
  }

  true
}
