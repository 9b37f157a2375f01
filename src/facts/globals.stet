// What a variable stands for. A global may come from other files, by a `*` import or by boot.py.
part of facts

fn Solver.read_variable(edit self, name: Str) -> List<Value> {
  owner = @variables.owner(@program, @scope(), name)
  if @program.scopes[owner].kind is not :module { return @watch(:variable(owner, name)) }

  values = @read_global(owner, name)
  if @variables.is_bound_in(owner, name) { return values }
  if @facts.loading.boots.get(owner) is some(boot) and @variables.is_bound_in(boot, name) {
    return values
  }

  builtin = library.find("builtins.{name}") else return values
  values + [:library(builtin)]
}

fn Solver.read_global(edit self, module: ScopeId, name: Str) -> List<Value> {
  var values = List<Value>(), may_be_replaced = false
  for source in @facts.sources(module, name, :possible, file => @sharers(file, name)) {
    match source {
      :file(file) => {
        values.append(@watch(:variable(file, name)))
        _ = @watch(:star_imports(file))  // More of them mean more sources.
        may_be_replaced = may_be_replaced or @is_set(:replaced_globals(file))
      }
      :library(known) => values.push(:library(known))
    }
  }

  if may_be_replaced {
    values + values.filter_map(value => @replacement_for(value))
  } else {
    values
  }
}

pub type Source = file(ScopeId) | library(library.Name)

// Returns the sources that a line can count on. So boot.py doesn't get main.py's names, which may
// not be set yet.
pub fn Facts.sure_sources(self, module: ScopeId, name: Str) -> List<Source> {
  @sources(module, name, :sure, file => {
    if @loading.boots.get(file) is some(boot) { [boot] } else { [] }
  })
}

// It's possible, but not sure, that a library's name means a file of hers.
type Certainty = possible | sure

// Returns where a global may come from, following `*` imports as far as they lead. `sharers` gives
// the other files whose global a file sees as its own.
fn Facts.sources(
  self,
  module: ScopeId,
  name: Str,
  certainty: Certainty,
  sharers: fn(ScopeId) -> List<ScopeId>,
) -> List<Source> {
  var sources = List<Source>(), files: List<ScopeId> = [module], done = 0
  while files.get(done) is some(file) {
    done += 1
    sources.push(:file(file))
    for other in sharers(file) { files.push_unique(other) }
    for starred in @held_in(:star_imports(file)) {
      if starred is :module(id) and @loading.modules.scope(id) is some(other) {
        files.push_unique(other)
      }

      :library(known) = starred else continue
      if known.member(name) is some(found) { sources.push(:library(found)) }
      if certainty is :possible {
        for other in @loading.namesakes(file, known) { files.push_unique(other) }
      }
    }
  }

  sources
}

// A file that wasn't given may replace any of the importer's globals.
fn Solver.import_all(edit self, sources: [Value]) {
  @store(:star_imports(@scope()), sources)
  is_seen = sources.any(source => {
    source is :library(_)
      or (source is :module(id) and @facts.loading.modules.scope(id) is not none)
  })

  if is_seen { return }

  // Python's parser also lets such an import stand in a class's body.
  is_class = @program.scopes[@scope()].kind is :class_body
  @set_flag(if is_class { :tampered_fields(@scope()) } else { :replaced_globals(@scope()) })
}
