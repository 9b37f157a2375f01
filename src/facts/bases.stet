// What a class inherits from. Once the values are known, `lineage` says that. The solver can't use
// it, since it has to wait for a base that has no values yet, and to follow both CPython's order
// and, in `look_among`, a board's.
part of facts

// Returns the class and its bases, depth first. It doesn't go past one that `hides` the rest.
pub fn Facts.lineage(
  self,
  program: Program,
  class: ScopeId,
  hides: fn(ScopeId) -> Bool,
) -> Set<Value> {
  var lineage = Set<Value>(), pending: List<Value> = [:class(class)]
  while pending.pop() is some(next) {
    if lineage.add(next) and next is :class(own) and not hides(own) {
      for base in reverse program.scopes[own].bases { pending.append(@values(base).keys()) }
    }
  }

  lineage
}

// A base isn't sure if its name stands for several classes.
data Base { value: Value, is_sure: Bool }

// A base that has no values yet appears as `nothing`.
fn Solver.bases(edit self, class: ScopeId) -> List<Base> {
  var bases = List<Base>()
  for node in @program.scopes[class].bases {
    var values = @values(node).filter(value => value != :class(class))
    if @facts.values(node).is_empty() { values.push(:nothing) }
    bases.append(values.map(value => Base { value, is_sure: values.size == 1 }))
  }

  bases
}

// Returns these classes and their bases, each before all that it inherits from. That's none of them
// while a base has no values yet.
fn Solver.cpython_order(edit self, classes: [Value]) -> List<ScopeId> {
  var order = List<ScopeId>(), seen = Set<ScopeId>(), pending = classes.map(class => (class, false))
  while pending.pop() is some((next, has_bases_listed)) {
    if next is :nothing { return [] }
    :class(class) = next else continue
    if has_bases_listed {
      order.push(class)
    } else if seen.add(class) {
      pending.push((next, true))
      pending.append(@bases(class).map(base => (base.value, false)))
    }
  }

  order.reversed()
}
