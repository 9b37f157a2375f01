// All the files that are being checked, as one list of nodes and one list of scopes.
import printf
import ./syntax { Node, NodeId, Parser, Scope, ScopeId }

pub data SourceFile { name: Text, module: ScopeId, lines: List<Text> }

// A path that leads to a folder, perhaps through links, and the place that it leads to.
pub data Alias { name: Text, folder: Text }

// A place is a folder's real path, or that and a file's name. Links may give a file several.
pub type Program {
  pub readonly home: Text,  // the place of the working folder
  pub readonly files: List<SourceFile> = [],
  pub readonly places: Map<Text, ScopeId> = Map(),
  pub readonly aliases: List<Alias> = [],
  pub readonly nodes: List<Node> = [],
  pub readonly scopes: List<Scope> = [],
  pub readonly script_only: Set<NodeId> = Set(),  // importing their file doesn't run these
  file_of_scope: List<Size> = [],
}

pub fn Program.new(home: Str = "") -> Program { Program { home } }

pub fn Program.add_file(edit self, name: Str, source: [u8], place: Str? = none) {
  var tree = Parser.parse(source, @nodes.size, @scopes.size)
  @add_place(place else name, @scopes.size)
  @file_of_scope.grow_by(tree.scopes.size, @files.size)
  @files.push(SourceFile {
    name: printf.replace_control_chars(name),
    module: @scopes.size,
    lines: take tree.lines,
  })

  @script_only.extend(tree.script_only)
  @nodes.append(take tree.nodes)
  @scopes.append(take tree.scopes)
}

pub fn Program.add_place(edit self, place: Str, module: ScopeId) { @places[place] = module }

pub fn Program.add_alias(edit self, take alias: Alias) { @aliases.push(alias) }

pub fn Program.file_of(self, scope: ScopeId) -> read SourceFile { @files[@file_of_scope[scope]] }

pub fn Program.is_in_file(self, scope: ScopeId, module: ScopeId) -> Bool {
  @file_of_scope.get(scope) is some(at) and @files.get(at) is some(file) and file.module == module
}

// Returns the function or the top level that the scope's code runs as part of.
pub fn Program.routine_of(self, scope: ScopeId) -> ScopeId {
  var id = scope
  while @scopes[id].kind is :comprehension | :class_body and @scopes[id].parent is some(parent) {
    id = parent
  }

  id
}

// Returns a name such as `Pump.run`.
pub fn Program.name_of(self, scope: ScopeId) -> Text {
  var names = List<Str>(), id = scope
  while @scopes[id].parent is some(parent) {
    if @scopes[id].kind is not :comprehension { names.push(@scopes[id].name) }
    id = parent
  }

  if names.is_empty() { "the top level" } else { names.reversed().join(".") }
}
