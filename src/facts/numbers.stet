// The numbers that are known: how long each sleep takes, and how many laps each `for` has.
part of facts

// These leave out what's unknown. One call may stand for several sleeps.
pub data Numbers {
  times: Map<(NodeId, library.Name), Length>,
  laps: Map<NodeId, Int>,
  repeats: Repeats,
}

pub fn Numbers.of(program: Program, loading: Loading) -> Numbers {
  solver = Solver.solve(program, loading, :numbers)
  var numbers = Numbers { times: Map(), laps: Map(), repeats: solver.find_repeats() }
  for (node, name), arguments in solver.sleeps {
    unit = name.time_unit() else panic("only sleeps are noted")
    written = solver.known_numbers(arguments.keys()) else continue
    var longest = Length.idle
    for number in written { longest = longest.or_longer(time_of(number, unit)) }
    numbers.times[(node, name)] = longest
  }

  for id, node in program.nodes {
    if node.shape is :for_loop(header) and solver.count_laps(header) is some(laps) {
      numbers.laps[id] = laps
    }
  }

  numbers
}

fn time_of(number: Written, unit: Micros) -> Length {
  match number {
    :whole(count) => lengths.of(max(count, 0), unit)
    :ten_millionths(count) => {
      half_micros = count / (5_000_000 / unit)
      lengths.of(half_micros.ceil_div(2), 1)
    }
  }
}

// Returns all that the nodes may be, if that's only written numbers.
fn Solver.known_numbers(self, nodes: [NodeId?]) -> List<Written>? {
  var numbers = List<Written>()
  for node in nodes {
    for value in @facts.values(try node) {
      :written(number) = value else return none
      numbers.push(number)
    }
  }

  numbers
}

fn Solver.count_laps(self, header: ForLoop) -> Int? {
  :iterator(source, false) = @program.nodes[header.source].shape else return none
  match @program.nodes[source].shape {
    :collection(items, :list | :tuple) if not items.any(item => @is_spread(item)) => items.size
    :call(callee, [stop]) if @is_range(callee) and not @is_spread(stop.value) => {
      var most = 0
      for number in try @known_numbers([stop.value]) {
        :whole(count) = number else return none
        most = max(most, count)
      }

      most
    }
    else => none
  }
}

fn Solver.is_range(self, callee: NodeId) -> Bool {
  @facts.values(callee).all(value => value is :library(name) and name.role() is some(:makes_range))
}

// Records what a sleep at the current node is given. Without arguments, its time is unknown.
fn Solver.note_sleep(edit self, callee: Value, arguments: [Argument]) {
  if callee is :library(name) and name.time_unit() is not none {
    argument = if arguments is [only] { some(only.value) } else { none }
    _ = @sleeps.get_or_insert((@node, name), Set()).add(argument)
  }
}

fn blurred(value: Value) -> Value {
  if value is :written(_) { :number } else { value }
}

// A number isn't known if something such as `setattr` may put another in its place.
fn Solver.allow_for_tampering(edit self) {
  match @program.nodes[@node].shape {
    :call(callee, arguments) => if @program.nodes[callee].shape is :variable(name)
        | :attribute(_, name) {
      if name is "setattr" | "__setattr__" | "vars" { @tamper_with(@first_argument(arguments)) }
      if name is "globals" | "exec" { @blur_variables(@program.file_of(@scope()).module) }
    }
    :attribute(owner, "__dict__") => @tamper_with(@values(owner))
    :assign(:attribute(owner, name), _) => if @values(owner).has(:unknown) {
      @set_flag(:stray_member(name))
    }
    :attribute(owner, name) => {
      is_unsure = @is_set(:stray_member(name))
        or @values(owner)
          .any(value => value is :instance(class) and @is_set(:tampered_fields(class)))
      if is_unsure and @facts.values(@node).any(value => value.is_number()) { @give([:number]) }
    }
    else => {}
  }
}

fn Solver.tamper_with(edit self, owners: [Value]) {
  for owner in owners {
    match owner {
      :instance(class) => @set_flag(:tampered_fields(class))
      :class(class) => @blur_variables(class)
      :module(id) => if @facts.loading.modules.scope(id) is some(scope) { @blur_variables(scope) }
      else => {}
    }
  }
}

fn Solver.blur_variables(edit self, scope: ScopeId) {
  for owner in [scope] + @facts.loading.partners_of(scope) {
    for name in @variables.names_in(owner) {
      place = Place.variable(owner, name)
      @store(place, @watch(place).map(value => blurred(value)))
    }
  }
}
