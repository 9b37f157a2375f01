// A board runs boot.py and then main.py with the same globals.
part of facts

// Returns the other files whose global of this name the current node may see as the module's.
fn Solver.sharers(self, module: ScopeId, name: Str) -> List<ScopeId> {
  if @facts.loading.boots.get(module) is some(boot) {
    // Until the top level has set a name of its own, it still sees boot.py's.
    is_own = @own_names[module].get(name) is some(first) and (@scope() != module or @node > first)
    return if is_own { [] } else { [boot] }
  }

  // Only boot.py's functions can run after main.py has begun.
  if @scope() == module or @program.file_of(@scope()).module != module { return [] }
  @facts.loading.partners_of(module).filter(main => {
    not (@own_names[main].has(name) and @variables.is_bound_in(module, name))
  })
}

fn Solver.find_own_names(edit self) {
  for main in @facts.loading.boots.keys() {
    @own_names[main] = @always_defined(@program.scopes[main].body) else Map()
  }
}

// Has the first node that sets each name.
type Definitions = Map<Text, NodeId>

// Returns the names that every route through a statement imports, or defines by `def` or `class`.
// It's none if no route gets to the end.
fn Solver.always_defined(self, node: NodeId) -> Definitions? {
  match @program.nodes[node].shape {
    :assign(:variable(name), value) if @is_definition(value, name) => Map.of_pairs([(name, node)])
    :import_all(source) => Map.of(@library_names(source), name => (name, node))
    :block(parts) | :suite(parts) => @defined_by_any(parts)
    :try_finally(body, cleanup) => @defined_by_any([body, cleanup])
    :branch(_, if_true, if_false) => in_both(@always_defined(if_true), @always_defined(if_false))
    :try_except(body, handlers, otherwise) => {
      var names = @defined_by_any([body, otherwise])
      for handler in handlers { names = in_both(names, @always_defined(handler.body)) }
      names
    }
    :jump(_, _) => none
    else => Definitions()
  }
}

fn Solver.defined_by_any(self, statements: [NodeId]) -> Definitions? {
  var names = Definitions()
  for statement in statements {
    for name, node in try @always_defined(statement) { _ = names.get_or_insert(name, node) }
  }

  names
}

fn in_both(take first: Definitions?, take second: Definitions?) -> Definitions? {
  var common = take first else return second
  if second is some(other) { common.retain((name, _) => other.has(name)) }
  common
}

// A lambda or a call of `namedtuple` doesn't have the name that it's assigned to.
fn Solver.is_definition(self, value: NodeId, name: Str) -> Bool {
  match @program.nodes[value].shape {
    :imported(_, _, _) | :decorate(_, _) => true
    :attribute(owner, _) => @program.nodes[owner].shape is :imported(_, _, _)
    :block([.., last]) => @is_definition(last, name)
    :define(defined) => @program.scopes[defined].name == name
    else => false
  }
}

// Returns what a `*` import is sure to set, if it's from a library.
fn Solver.library_names(self, source: NodeId) -> List<Text> {
  node = @program.nodes[source]
  :imported(dots, path, _) = node.shape else panic("a `*` import has a module")
  if @facts.loading.resolve(node.scope, dots, path) is [:library(known)] {
    known.members()
  } else {
    []
  }
}
