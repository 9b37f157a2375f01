// Says which scope a variable belongs to, by Python's rules.
import ./program { Program }
import ./syntax { ScopeId }

pub type Variables { bound: List<Set<Text>> }

pub fn Variables.of(program: Program) -> Variables {
  var bound = program.scopes.map(scope => Set<Text>.of(scope.parameters.map(each => each.name)))
  for node in program.nodes {
    :assign(:variable(name), _) = node.shape else continue
    scope = program.scopes[node.scope]
    if scope.nonlocals.has(name) { continue }
    owner = if scope.globals.has(name) { program.file_of(node.scope).module } else { node.scope }
    _ = bound[owner].add(name)
  }

  Variables { bound }
}

pub fn Variables.is_bound_in(self, scope: ScopeId, name: Str) -> Bool { @bound[scope].has(name) }

pub fn Variables.names_in(self, scope: ScopeId) -> List<Text> { @bound[scope].keys() }

// Returns the scope whose variable `name` is, as seen from `user`. That's the module if no other
// scope has it.
pub fn Variables.owner(self, program: Program, user: ScopeId, name: Str) -> ScopeId {
  var id = user
  while program.scopes[id].parent is some(parent) and not program.scopes[id].globals.has(name) {
    // A method doesn't see the variables of its class.
    is_visible = id == user or program.scopes[id].kind is not :class_body
    if is_visible and @is_bound_in(id, name) { return id }
    id = parent
  }

  program.file_of(user).module
}
