// The solver runs once to find the effects. With --limit it runs all over again to find the known
// numbers, so that telling those apart can't change a finding. Here's every way in which they
// differ.
part of facts

type Round = effects | numbers

fn Solver.value_of(self, constant: Constant) -> Value {
  match constant {
    :integer(value) if @round is :numbers => :written(:whole(value))
    :number(_, ten_millionths) if @round is :numbers => :written(:ten_millionths(ten_millionths))
    :integer(0) => :zero
    :integer(value) if value > 0 => :positive
    :integer(_) | :number(_, _) => :number
    :nothing => :nothing
    :text(is_empty) => :text(is_empty)
    :other(_) => :unknown
  }
}

// Whether a number is no longer known once it has been put there. A dict's keys aren't all
// followed.
fn Solver.blurs_numbers(self, place: Place) -> Bool {
  @round is :numbers and match place {
    :variable(_, _) | :field(_, _) => false
    :node(node) => @program.nodes[node].shape is :item(_, _)
    :items(site) => @program.nodes[site].shape is not :collection(_, :list | :tuple)
    else => true
  }
}

// Only a known number is taken to be changed by `setattr` and the like.
fn Solver.finish_node(edit self) {
  if @round is :numbers { @allow_for_tampering() }
}

// Returns what a file that wasn't given may put in place of a global. Only numbers are taken to be
// replaced, which for a hold-up includes those in a collection.
fn Solver.replacement_for(self, value: Value) -> Value? {
  if value.is_number() { return :number }
  if @round is :numbers and value is :collection(_) { :unknown } else { none }
}

// The effects keep the index apart from the item, so that only the index may be 0. Neither counts
// as a known number.
fn Solver.enumerated_pair(self) -> Value {
  if @round is :numbers { :blurred_pair } else { :indexed }
}

// A callback's number is only known if nothing else can land on its parameter. For the effects, any
// argument may land on any.
fn Solver.places_callback_arguments(self) -> Bool { @round is :numbers }

// Notes that the current node may ask a lazy collection for items, which only matters to its time.
fn Solver.draw_from(edit self, value: Value) {
  if @round is :numbers and value is :collection(site) and @lazy.has(site) {
    _ = @draws.get_or_insert(@node, Set()).add(site)
  }
}
