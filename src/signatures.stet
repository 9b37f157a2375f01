// Says which parameter each of a call's arguments goes to, and which library calls are plain.
import ./library
import ./syntax { Parameter, ParameterKind }

// What an argument has to be, for the call to be sure not to raise.
pub type Need =
  | anything
  | number
  | number_or_none
  | whole_number
  | range_step
  | text
  | printable
  | sized
  | new_coroutine  // of an async function of hers, and made in the call itself
  | new_wait       // the same, or a library's

pub data Slot { name: Text, kind: ParameterKind, is_required: Bool, need: Need }

pub fn slots_of(parameters: [Parameter]) -> List<Slot> {
  parameters.map(each => {
    is_required = each.default is none and each.kind is not :variadic(_)
    Slot { name: each.name, kind: each.kind, is_required, need: :anything }
  })
}

// Returns the position of each argument's slot, or none if Python would refuse the call. None of
// the arguments may be a `*x`.
pub fn assign(slots: [Slot], keywords: [Text?]) -> List<Size>? {
  var positions = List<Size>(), is_filled = List.filled(slots.size, false)
  for at, keyword in keywords {
    own = if keyword is some(name) {
      slots.find_where(slot => slot.name == name and slot.kind is :positional(true) | :keyword_only)
    } else if slots.get(at)?.kind is some(:positional(_)) {
      some(at)
    } else {
      none
    }

    if own is some(position) {
      if replace(edit is_filled[position], true) { return none }
      positions.push(position)
    } else {
      positions.push(try slots.find_where(slot => slot.kind == :variadic(keyword is not none)))
    }
  }

  for position, slot in slots {
    if slot.is_required and not is_filled[position] { return none }
  }

  positions
}

// An empty name is for an argument that can't be passed by keyword.
fn required(need: Need, name: Str = "") -> Slot {
  Slot { name, kind: :positional(not name.is_empty()), is_required: true, need }
}

fn optional(need: Need, name: Str = "") -> Slot {
  Slot { ..required(need, name), is_required: false }
}

fn keyword(need: Need, name: Str) -> Slot { Slot { ..optional(need, name), kind: :keyword_only } }

fn several(need: Need) -> Slot { Slot { ..optional(need), kind: :variadic(false) } }

// Any library call that isn't here may raise.
const plain_calls: List<(Text, List<Slot>)> = [
  (
    `builtins.print`,
    [several(:printable), keyword(:text, "sep"), keyword(:text, "end"), keyword(:number, "flush")],
  ),
  (`builtins.{str,repr}`, [required(:printable)]),
  (`builtins.len`, [required(:sized)]),
  (`builtins.range`, [required(:whole_number), optional(:whole_number), optional(:range_step)]),
  (`{micropython,builtins}.const`, [required(:anything)]),
  (`contextlib.suppress`, [several(:anything)]),
  (`time.{time,monotonic,monotonic_ns,ticks_ms,ticks_us} gc.collect`, []),
  (`time.{ticks_add,ticks_diff}`, [required(:number), required(:number)]),
  (`asyncio.{Event,ThreadSafeFlag}().{set,clear,is_set} asyncio.get_{event,running}_loop`, []),
  (`asyncio.sleep`, [required(:number, "delay"), optional(:anything, "result")]),
  (`asyncio.sleep_ms`, [required(:number)]),
  (`asyncio.wait_for`, [required(:new_wait, "fut"), required(:number_or_none, "timeout")]),
  (`asyncio.wait_for_ms`, [required(:new_wait, "aw"), required(:number_or_none, "timeout")]),
  (`asyncio.gather`, [several(:new_wait), keyword(:number, "return_exceptions")]),
  (
    `asyncio.{create_task,Loop().create_task}`,
    [required(:new_coroutine, "coro"), keyword(:text, "name")],
  ),
  (`asyncio.ensure_future`, [required(:new_coroutine, "coro_or_future")]),
  (`asyncio.to_thread`, [required(:anything), several(:anything)]),
]

const slots_by_name: Map<library.Name, List<Slot>> = index_plain_calls()

fn index_plain_calls() -> Map<library.Name, List<Slot>> {
  var found = Map<library.Name, List<Slot>>()
  for (patterns, slots) in plain_calls {
    for name in library.find_all(patterns) { found[name] = slots }
  }

  found
}

pub fn of_library(name: library.Name) -> List<Slot>? { slots_by_name.get(name) }
