// The calls that plainly can't raise. What a function of hers then does has its own steps.
part of raising

fn Raising.can_call(self, callee: Value, arguments: [Argument]) -> Bool {
  if arguments.any(argument => @program.nodes[argument.value].shape is :spread(_)) { return false }

  keywords = arguments.map(argument => argument.keyword)
  match callee {
    :function(function) => @accepts(function, keywords)
    :method(function) => @accepts(function, [none] + keywords)
    :partial(site) => {
      (wrapped, all) = facts.unwrap(@program, site, arguments)
      @facts.values(wrapped).all(value => value is not :partial(_) and @can_call(value, all))
    }
    :class(class) => @can_construct(class, keywords)
    :library(name) => {
      slots = signatures.of_library(name) else return false
      positions = signatures.assign(slots, keywords) else return false
      for at, argument in arguments {
        if not @meets(argument.value, slots[positions[at]].need) { return false }
      }

      true
    }

    // The attribute is plain only if it's a list's `append`.
    :collection_method(_, :adds) => keywords is [none]
    else => false
  }
}

fn Raising.accepts(self, function: ScopeId, keywords: [Text?]) -> Bool {
  signatures.assign(signatures.slots_of(@program.scopes[function].parameters), keywords) is not none
}

fn Raising.meets(self, argument: NodeId, need: Need) -> Bool {
  shape = @program.nodes[argument].shape
  @facts.values(argument).all(value => match need {
    :anything => true
    :number => value.is_number()
    :number_or_none => value.is_number() or value is :nothing
    :whole_number => value is :zero | :positive or shape is :constant(:integer(_))
    :range_step => value is :positive or (value is :number and shape is :constant(:integer(_)))
    :text => value is :text(_)
    :printable => @can_print(value)
    :sized => @has_size(value)
    :new_coroutine => value is :coroutine(site, _) and site == argument

    // A coroutine that was made earlier may have been awaited already.
    :new_wait => value is :coroutine(site, _) | :wait(site, _) | :task(site) and site == argument
  })
}

// A function that leads back to itself may run into Python's limit on recursion.
fn Raising.recurses(self, node: NodeId) -> Bool {
  caller = @cycles.labels[@program.nodes[node].scope]
  @facts.effects_of(node)
    .any(effect => effect is :runs(callee, _) and @cycles.labels[callee] == caller)
}
