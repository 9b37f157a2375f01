// Finds the drivers' functions that a node lets the program run without a call that can be
// followed.
import graph
import ./cells { Value }
import ./facts { Facts }
import ./program { Program }
import ./syntax { NodeId, ScopeId }

pub type Members {
  program: read Program,
  facts: read Facts,
  in_drivers: read Set<ScopeId>,
  names: List<Set<Text>>,  // those that each scope sets
}

// What the `unused` nodes set doesn't count.
pub fn Members.of(
  program: Program,
  facts: Facts,
  in_drivers: Set<ScopeId>,
  unused: Set<NodeId>,
) -> Members {
  var names = List.filled(program.scopes.size, Set<Text>())
  for id, node in program.nodes {
    if node.shape is :assign(:variable(name), _) and not unused.has(id) {
      _ = names[node.scope].add(name)
    }
  }

  Members { program, facts, in_drivers, names }
}

// Returns the special methods of the objects that the node makes, or all that its `getattr` may
// get.
pub fn Members.opened_by(self, node: NodeId) -> List<ScopeId> {
  var opened = @facts.held_in(:made(node)).flat_map(value => {
    :instance(class) = value else return []
    @of_class(class, name => name.starts_with("__") and name.ends_with("__"))
      .filter(member => member is :function(_))
  })

  if @program.nodes[node].shape is :call(callee, [owner, ..])
      and @program.nodes[callee].shape is :variable("getattr") {
    opened.append(@facts.values(owner.value).keys().filter(value => not @is_her_module(value)))
  }

  graph.reachable(opened, value => @inside(value)).filter_map(value => {
    if value is :function(function) | :method(function) { some(function) } else { none }
  })
}

fn Members.is_her_module(self, value: Value) -> Bool {
  value is :module(id)
    and @facts.loading.modules.scope(id) is some(scope)
    and not @in_drivers.has(scope)
}

// A module that another imports isn't inside it, unless its names are.
fn Members.inside(self, owner: Value) -> List<Value> {
  match owner {
    :class(class) | :instance(class) =>
      @of_class(class, _ => true).filter(value => value is not :module(_))
    :partial(site) => @facts.held_in(:callees(site))
    :module(id) if @facts.loading.modules.scope(id) is some(scope) => {
      own = @names[scope].keys().flat_map(name => @facts.held_in(:variable(scope, name)))
      own.filter(value => value is not :module(_)) + @facts.held_in(:star_imports(scope))
    }
    else => []
  }
}

// Returns the members that the class has or inherits under the names that are wanted.
fn Members.of_class(self, class: ScopeId, is_wanted: fn(Str) -> Bool) -> List<Value> {
  names = Set.of(@classes(class, _ => false).flat_map(each => @names[each].keys())).keys()
  names.filter(name => is_wanted(name)).flat_map(name => {
    searched = @classes(class, each => @names[each].has(name))
    searched.flat_map(each => @facts.held_in(:variable(each, name)))
  })
}

// Leaves the libraries' classes out of the lineage.
fn Members.classes(self, class: ScopeId, hides: fn(ScopeId) -> Bool) -> List<ScopeId> {
  @facts.lineage(@program, class, hides).filter_map(value => {
    if value is :class(own) { some(own) } else { none }
  })
}
