// Holds the values that each expression and variable may have. The sets only grow, and a node is
// queued again whenever one that it has read does, so evaluating the queue reaches a fixed point.
import ./exceptions { ExceptionKind }
import ./library { Doubt }
import ./modules { ModuleId }
import ./syntax { NodeId, ScopeId }

// A `site` is the node that created the value.
pub type Value =
  | unknown
  | nothing
  | zero
  | positive  // a whole number
  | number
  | written(Written)  // only while the known numbers are being worked out
  | text(may_be_empty: Bool)
  | function(ScopeId)
  | method(ScopeId)  // a function that has its first argument already
  | partial(site: NodeId)
  | class(ScopeId)
  | instance(ScopeId)
  // one that's made for her, and its object's class
  | initializer(record: ScopeId, class: ScopeId?)
  | tuple_maker(class: ScopeId)  // a named tuple's `_make`
  | options(site: NodeId)        // those of a call of `dataclass` or `field`
  | parents(method: ScopeId)     // super()
  | collection(site: NodeId)
  | collection_method(site: NodeId, action: CollectionAction)
  | queue(site: NodeId)  // has a queue's items, beside the library's value that has its waits
  | queue_method(site: NodeId, action: QueueAction)
  | range(has_items: Bool)
  | indexed       // one of `enumerate`'s pairs, beside the values that have its other item
  | blurred_pair  // the same while the known numbers are being worked out
  | endless       // an iterator that never ends
  | generator(ScopeId)
  | module(ModuleId)
  | library(library.Name)
  | coroutine(site: NodeId, function: ScopeId)
  | wait(site: NodeId, doubt: Doubt?)  // a library's coroutine
  | task(site: NodeId)
  | exception(ExceptionKind)  // a special one or its class, beside an `unknown`

pub type Written = whole(Int) | ten_millionths(Int)

pub fn Value.is_number(self) -> Bool { self is :zero | :positive | :number | :written(_) }

pub fn Value.is_number_or_text(self) -> Bool { @is_number() or self is :text(_) }

pub type CollectionAction = adds | extends | takes | copies | pairs | sorts | other

pub type QueueAction = puts | gets | gets_at_once

pub type Place =
  | node(NodeId)
  | variable(ScopeId, Text)
  | field(class: ScopeId, name: Text)
  | awaitable_fields(class: ScopeId)  // the coroutines and waits in any of its fields
  | subclasses(ScopeId)
  | decorators(ScopeId)  // those that make the class a dataclass
  | items(site: NodeId)
  | outcome(site: NodeId)  // what awaiting a task or a library's wait is known to give
  | feeds(site: NodeId)  // the iterators that may never end, among those of a generator expression
  | callees(NodeId)  // the functions that a call of that callback or partial runs
  | made(NodeId)  // the objects made there, and what a builtin's calls return
  | result(ScopeId)
  | yielded(ScopeId)
  | star_imports(ScopeId)
  | catches(ScopeId)    // the exceptions that the function may swallow, even ordinary ones
  | catching(NodeId)    // those that a handler's class or a `leave` may stop
  | raised_at(NodeId)   // the special ones that the node itself may raise without a pause
  | raised_in(ScopeId)  // the same for a function and all that it runs
  | thrown(ScopeId)     // those that a `with` may raise in its generator
  | task_endings        // those of her own classes, with which any task may end

// Something that's either so or not. Like a value, it's never taken back.
pub type Flag =
  | escaped(Value)                   // code that wasn't given may hold the value
  | browsed(Value)                   // a builtin goes through its items, and awaits none
  | replaced_globals(file: ScopeId)  // it has a `*` import from a file that wasn't given
  | tampered_fields(class: ScopeId)  // its objects' fields may be set without being named
  | stray_member(Text)               // that attribute is set on something unknown

data Cell { values: Set<Value> = Set(), readers: Set<NodeId> = Set() }

data FlagCell { is_set: Bool = false, readers: Set<NodeId> = Set() }

// A node's cell has the node's own index. The queue is taken in sweeps from the first node to the
// last, file by file, so that a node sees all the changes to its parts at once.
pub type Cells {
  cells: List<Cell>,
  indexes: Map<Place, Size> = Map(),
  flags: Map<Flag, FlagCell> = Map(),
  queue: Heap<Turn> = Heap(),
  is_queued: List<Bool>,
  ranks: List<Size> = [],  // where each node's file comes in a sweep
  current: Turn = Turn { sweep: 0, rank: 0, node: 0 },
}

data Turn { sweep: Int, rank: Size, node: NodeId }
Turn is Ordered

pub fn Cells.new(node_count: Size) -> Cells {
  Cells { cells: List.filled(node_count, Cell {}), is_queued: List.filled(node_count, false) }
}

// Queues every node.
pub fn Cells.start(edit self, take ranks: List<Size>) {
  @ranks = ranks
  for node in 0..@ranks.size { @enqueue(node, 0) }
}

fn Cells.enqueue(edit self, node: NodeId, sweep: Int) {
  if replace(edit @is_queued[node], true) { return }
  @queue.push(Turn { sweep, rank: @ranks[node], node }, (a, b) => a < b)
}

pub fn Cells.next_queued(edit self) -> NodeId? {
  @current = try @queue.pop((a, b) => a < b)
  @is_queued[@current.node] = false
  @current.node
}

fn Cells.index(edit self, place: Place) -> Size {
  if place is :node(node) { return node }
  if @indexes.get(place) is some(index) { return index }
  @indexes[place] = @cells.size
  @cells.push(Cell {})
  @cells.size - 1
}

// Returns the values so far, and queues `reader` when there are more.
pub fn Cells.watch(edit self, place: Place, reader: NodeId) -> List<Value> {
  index = @index(place)
  _ = @cells[index].readers.add(reader)
  @cells[index].values.keys()
}

pub fn Cells.values_of(self, node: NodeId) -> read Set<Value> { @cells[node].values }

pub spec fn Cells.listed_values(self, node: NodeId) -> [Value] {
  if @cells.get(node) is some(cell) { cell.values.keys() } else { [] }
}

// Returns the values of a place that isn't a node.
pub fn Cells.held_in(self, place: Place) -> List<Value> {
  index = @indexes.get(place) else return []
  @cells[index].values.keys()
}

pub fn Cells.add(edit self, place: Place, values: [Value]) {
  index = @index(place)
  edit cell = @cells[index]
  size_before = cell.values.size
  cell.values.extend(values)
  if cell.values.size > size_before { @wake(cell.readers.keys()) }
}

// Returns whether the flag is set so far, and queues `reader` when it gets set.
pub fn Cells.watch_flag(edit self, flag: Flag, reader: NodeId) -> Bool {
  edit cell = @flags.get_or_insert_by(flag, () => FlagCell {})
  if not cell.is_set { _ = cell.readers.add(reader) }
  cell.is_set
}

pub fn Cells.set_flag(edit self, flag: Flag) {
  edit cell = @flags.get_or_insert_by(flag, () => FlagCell {})
  if not replace(edit cell.is_set, true) { @wake(cell.readers.keys()) }
}

fn Cells.wake(edit self, readers: [NodeId]) {
  for reader in readers {
    is_ahead = (@ranks[reader], reader) > (@current.rank, @current.node)
    @enqueue(reader, if is_ahead { @current.sweep } else { @current.sweep + 1 })
  }
}
