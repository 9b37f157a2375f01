// Says which nodes may raise an exception of their own, apart from what the facts say they run. The
// rule is that a node may raise unless it plainly can't, so every case here lists what's plain, and
// README.md has the same list. A node is plain only if it's so for each of its operands' values.
part raising/calls, raising/objects

import graph { Components, Graph }
import ./bindings { Bindings }
import ./cells { Value }
import ./facts { Facts, Layout }
import ./library
import ./program { Program }
import ./signatures { Need }
import ./syntax { Argument, CollectionKind, NodeId, Operator, ScopeId, ScopeKind }
import ./variables { Variables }

pub type Raising {
  program: read Program,
  facts: read Facts,
  variables: Variables,
  bindings: Bindings,
  cycles: Components,     // of the scopes that call each other
  has_own_formats: Bool,  // some class says how its objects are printed
  has_gaps: Bool,         // some dataclass may lack a field, and then can't be printed
}

pub fn Raising.of(program: Program, facts: Facts) -> Raising {
  variables = Variables.of(program)
  calls = calls_between_scopes(program, facts)
  bindings = Bindings.of(program, facts, variables, loop_runs(program, facts, calls))
  has_own_formats = program.nodes.any(node => {
    node.shape is :assign(:variable(name), _) and name is "__str__" | "__repr__" | "__format__"
  })

  has_gaps = facts.layouts.any((_, layout) => layout.has_other_fields)
  cycles = calls.strongly_connected_components()
  Raising { program, facts, variables, bindings, cycles, has_own_formats, has_gaps }
}

// The call graph can't be used, since it comes from the steps, and those depend on this module.
fn calls_between_scopes(program: Program, facts: Facts) -> Graph {
  var callees = List.filled(program.scopes.size, List<Int>())
  for id, scope in program.scopes {
    if scope.kind is :class_body | :comprehension and scope.parent is some(parent) {
      callees[parent].push(id)
    }
  }

  for id, node in program.nodes {
    for effect in facts.effects_of(id) {
      if effect is :runs(callee, _) { callees[node.scope].push(callee) }
    }
  }

  Graph.of_lists(callees)
}

// Returns the nodes that run the event loop, through any number of calls.
fn loop_runs(program: Program, facts: Facts, calls: Graph) -> Set<NodeId> {
  var runs = Set<NodeId>(), has_run = List.filled(program.scopes.size, false)
  for id, node in program.nodes {
    if facts.effects_of(id).any(effect => effect is :runs_main | :runs_forever) {
      _ = runs.add(id)
      has_run[node.scope] = true
    }
  }

  leads_to_run = calls.ancestors(has_run)
  for id in 0..program.nodes.size {
    if facts.effects_of(id).any(effect => effect is :runs(callee, _) and leads_to_run[callee]) {
      _ = runs.add(id)
    }
  }

  runs
}

pub fn Raising.may_raise(self, node: NodeId) -> Bool { not @is_plain(node) or @recurses(node) }

// Whether it may raise to ask if the node's value is true.
pub fn Raising.test_may_raise(self, node: NodeId) -> Bool {
  @facts.values(node).any(value => value is :unknown | :library(_) | :instance(_))
}

fn Raising.is_plain(self, node: NodeId) -> Bool {
  match @program.nodes[node].shape {
    :variable(name) => @is_set(node, name)
    :operation(operator, operands) => @can_operate(operator, operands)
    :negation(operand) => not @test_may_raise(operand)
    :collection(items, kind) => items.all(item => @can_hold(kind, item))
    :comprehension(_, element, kind) => @can_hold(kind, element)
    :iterator(source, is_async) => @facts.values(source).all(each => @can_iterate(each, is_async))
    :define(defined) => @program.scopes[defined].name == "lambda"
    :item(_, _) | :assign(:item(_, _), _) | :delete(_) | :decorate(_, _) => false
    :imported(_, _, _) | :import_all(_) => false
    :call(callee, arguments) => @facts.values(callee).all(value => @can_call(value, arguments))
    :awaiting(operand) => @meets(operand, :new_wait)
    :attribute(owner, name) => @facts.values(owner).all(value => @has_member(value, name))
    :assign(:attribute(owner, name), _) =>
      @facts.values(owner).all(value => @can_set_member(value, name))
    :enter(manager, is_async) => @facts.values(manager).all(value => @can_enter(value, is_async))

    // What can go wrong with these is found at their `iterator` or their `enter`.
    :next_item(_, _) | :spread(_) | :leave(_, _) => true

    // These only pass values or control along. A `raise` has a route of its own.
    :constant(_)
      | :again(_)
      | :first_part(_)
      | :assign(:variable(_), _)
      | :yielding(_)
      | :jump(_, _) => true
    :block(_) | :suite(_) | :branch(_, _, _) | :short_circuit(_, _) | :while_loop(_, _, _) => true
    :for_loop(_) | :try_except(_, _, _) | :try_finally(_, _) | :with_body(_, _) => true
  }
}

fn is_simple(value: Value) -> Bool { value.is_number_or_text() or value is :nothing }

// Any other value may be an object of hers, or hold one.
fn Raising.can_print(self, value: Value) -> Bool {
  is_simple(value)
    or not (@has_own_formats or (@has_gaps and value is :instance(_) | :collection(_)))
}

fn Raising.can_operate(self, operator: Operator, operands: [NodeId]) -> Bool {
  match operator {
    // The facts have what dividing by zero does.
    :arithmetic | :division | :number_format =>
      operands.all(operand => @facts.values(operand).all(value => value.is_number()))
    :equality => operands.all(operand => @facts.values(operand).all(value => is_simple(value)))
    :format => @facts.values(operands[0]).all(value => @can_print(value))
    :identity | :join | :harmless => true
    :other | :unchecked => false
  }
}

fn Raising.can_hold(self, kind: CollectionKind, item: NodeId) -> Bool {
  kind is not :hashed
    or (@program.nodes[item].shape is not :spread(_)
      and @facts.values(item).all(value => is_simple(value)))
}

// A collection that a call made has no kind, since it may be as lazy as `zip`'s.
fn Raising.kind_of(self, site: NodeId) -> CollectionKind? {
  shape = @program.nodes[site].shape
  if shape is :collection(_, kind) | :comprehension(_, _, kind) { kind } else { none }
}

fn Raising.has_size(self, value: Value) -> Bool {
  value is :text(_) | :range(_) | :indexed
    or (value is :collection(site) and @kind_of(site) is some(:list | :tuple | :hashed))
}

fn Raising.can_iterate(self, value: Value, is_async: Bool) -> Bool {
  if value is :generator(function) { return @program.scopes[function].is_async == is_async }
  not is_async and @has_size(value)
}

fn Raising.is_set(self, node: NodeId, name: Str) -> Bool {
  if @bindings.is_set_at(node) { return true }
  owner = @variables.owner(@program, @program.nodes[node].scope, name)
  @program.scopes[owner].kind is :module and (@has_global(owner, name) or library.is_builtin(name))
}

fn Raising.has_global(self, module: ScopeId, name: Str) -> Bool {
  @facts.sure_sources(module, name).any(source => match source {
    :file(file) => @bindings.keeps(:variable(file, name))
    :library(_) => true
  })
}
