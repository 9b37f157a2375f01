// The uses of attributes and objects that plainly can't raise.
part of raising

fn Raising.has_member(self, owner: Value, name: Str) -> Bool {
  match owner {
    :module(id) => @facts.loading.modules.child(id, name) is not none
      or (@facts.loading.modules.scope(id) is some(scope) and @has_global(scope, name))
    :library(known) => known.member(name) is not none
    :collection(site) => name == "append" and @kind_of(site) is some(:list)
    :class(class) => @definer(class, name) is not none
    :instance(class) if @definer(class, name) is not none =>
      @members_of_kind(class, name, :getter).all(getter => @accepts(getter, [none]))
    :instance(class) if @facts.layouts.get(class) is some(layout) =>
      layout.fields.has(name) and not @bindings.is_ever_deleted(name)
    :instance(class) =>
      @definer(class, "__init__") is some(maker) and @bindings.keeps(:field(maker, name))
    else => false
  }
}

fn Raising.can_set_member(self, owner: Value, name: Str) -> Bool {
  match owner {
    :module(_) => true
    :instance(class) => {
      setters = @members_of_kind(class, name, :setter)
      is_read_only = setters.is_empty() and not @members_of_kind(class, name, :getter).is_empty()
      @is_ordinary(class)
        and not is_read_only
        and not @lineage(class).any(each => each is :class(own) and @facts.frozen.has(own))
        and setters.all(setter => @accepts(setter, [none, none]))
    }
    else => false
  }
}

fn Raising.can_construct(self, class: ScopeId, keywords: [Text?]) -> Bool {
  if not @is_ordinary(class) { return false }
  if @facts.layouts.get(class) is some(layout) { return @can_fill(class, layout, keywords) }
  if @definer(class, "__init__") is none {
    return keywords.is_empty() and @lineage(class).all(each => {
      :class(own) = each else return true
      @facts.held_in(:variable(own, "__init__")).is_empty()
    })
  }

  @has_method(class, "__init__", false, keywords)
    and @members_of_kind(class, "__init__", :function).all(initializer => {
      @facts.held_in(:result(initializer)).all(result => result is :nothing)
    })
}

fn Raising.can_fill(self, class: ScopeId, layout: Layout, keywords: [Text?]) -> Bool {
  passed_on = List<Text?>.filled(layout.passed_on_count, none)
  signatures.assign(layout.slots, keywords) is not none
    and not layout.has_factories
    and layout.fields.all(name => @members_of_kind(class, name, :getter).is_empty())
    and @definer(class, "__init__") is none
    and (@definer(class, "__post_init__") is none
      or @has_method(class, "__post_init__", false, passed_on))
}

// A `with` looks for both methods before it runs either.
fn Raising.can_enter(self, manager: Value, is_async: Bool) -> Bool {
  (enter, leave) = if is_async { ("__aenter__", "__aexit__") } else { ("__enter__", "__exit__") }
  match manager {
    :library(known) => known.member(enter) is not none and known.member(leave) is not none
    :instance(class) =>
      @has_method(class, enter, is_async, []) and @has_method(class, leave, is_async, [none; 3])
    else => false
  }
}

fn Raising.has_method(self, class: ScopeId, name: Str, is_async: Bool, keywords: [Text?]) -> Bool {
  members = @members(class, name)
  not members.is_empty() and members.all(member => {
    :function(method) = member else return false
    scope = @program.scopes[method]
    scope.kind is :function
      and scope.is_async == is_async
      and not scope.is_generator
      and @accepts(method, [none] + keywords)
  })
}

// Whether nothing changes how the class's objects are made, or how their fields are set.
fn Raising.is_ordinary(self, class: ScopeId) -> Bool {
  ["__new__", "__slots__", "__setattr__"].all(name => @definer(class, name) is none)
    and @lineage(class).all(each => {
      each is :class(own) and not @facts.decorated.has(own)
        or each is :library(base) and base.text() == "object"
    })
}

fn Raising.lineage(self, class: ScopeId) -> Set<Value> {
  @facts.lineage(@program, class, _ => false)
}

// Returns the first class of the lineage whose body always sets the name. A dataclass takes a
// `field` call out of its class again.
fn Raising.definer(self, class: ScopeId, name: Str) -> ScopeId? {
  for each in @lineage(class) {
    if each is :class(own)
        and @bindings.keeps(:variable(own, name))
        and not @facts.held_in(:variable(own, name)).any(value => value is :options(_)) {
      return own
    }
  }

  none
}

fn Raising.members(self, class: ScopeId, name: Str) -> List<Value> {
  definer = @definer(class, name) else return []
  @facts.held_in(:variable(definer, name))
}

fn Raising.members_of_kind(self, class: ScopeId, name: Str, kind: ScopeKind) -> List<ScopeId> {
  @members(class, name).filter_map(member => {
    if member is :function(function) and @program.scopes[function].kind == kind {
      some(function)
    } else {
      none
    }
  })
}
