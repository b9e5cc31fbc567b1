// A view is a node that stands for a value wherever one side's lesson about it holds. It's built on
// the view before it, so nested tests add up, and using a value costs the same at any depth.

import ../machine/flow { Place }
import ../machine/ssa { Value }

// Positions in the list of views. Those that one side makes are together.
pub data Span { first: u32 = 0, end: u32 = 0 }

// From the block of this rank on, the value is known by this node.
pub data Change { value: Value, rank: u32, node: Value }

// An instruction that knows a value by a view, and the rank of its block.
pub data Use { at: u32, rank: u32, value: Value, node: Value }

type View { value: Value, node: Value, previous: Value }
type Scope { span: Span, last_rank: u32 }

pub type Views {
  current: List<Value>,  // The node for each value, where the forward pass has got to.
  rank: u32 = 0,
  made: List<View> = [],
  scopes: List<Scope> = [],
  pub changes: List<Change> = [],
  pub uses: List<Use> = [],
}

pub simd fn Views.new(value_count: Size, block_count: Size) -> Views {
  var views = Views { current: List.filled_by(value_count, at => Value(at)) }
  views.made.reserve(2 * block_count)
  views.scopes.reserve(block_count)
  views.changes.reserve(2 * block_count)
  views
}

pub inline fn Views.count(self) -> u32 { u32(@made.size) }

pub inline fn Views.node(self, value: Value) -> Value { @current[Int(value)] }

// The same, for a value whose fact the backward passes will consult at this instruction.
pub inline fn Views.use(edit self, at: Int, value: Value) -> ignorable Value {
  node = @node(value)
  if node != value { @uses.push(Use { at: u32(at), rank: @rank, value, node }) }
  node
}

// The view is in use until it's withdrawn.
pub inline fn Views.add(edit self, value: Value, node: Value) {
  @made.push(View { value, node, previous: replace(edit @current[Int(value)], node) })
}

pub inline fn Views.withdraw(edit self, span: Span) {
  for view in reverse @made[span.first..span.end] { @current[Int(view.value)] = view.previous }
}

// Moves on to the next block. The views in `span` are used in it, and in all that it dominates.
pub inline fn Views.enter(edit self, place: Place, span: Span) {
  @rank = place.rank
  while @scopes.last() is some(scope) and scope.last_rank < place.rank {
    for view in reverse @made[scope.span.first..scope.span.end] {
      @current[Int(view.value)] = view.previous
      @changes.push(Change { value: view.value, rank: place.rank, node: view.previous })
    }

    @scopes.pop()
  }

  if span.first == span.end { return }
  @scopes.push(Scope { span, last_rank: place.last_rank })
  for view in @made[span.first..span.end] {
    @current[Int(view.value)] = view.node
    @changes.push(Change { value: view.value, rank: place.rank, node: view.node })
  }
}

// Finds the node for any value in any block, by a binary search.
pub type History { changes: List<Change> }

pub fn History.of(take changes: List<Change>) -> History {
  changes.sort_by_int(change => Int(change.value))  // Each value's changes stay in order.
  History { changes }
}

pub fn History.node(self, value: Value, rank: u32) -> Value {
  count = @changes.partition_point(change => (change.value, change.rank) <= (value, rank))
  if @changes.get(count - 1) is some(latest) and latest.value == value {
    latest.node
  } else {
    value
  }
}
