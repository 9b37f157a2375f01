# Watering Task Stall Check

On a small computer that waters a balcony, the pump, the sensors and the display are asyncio tasks that take
turns. If one of them never pauses, the others never run, and the pump can't be switched off.

`stallcheck` reads such a Python program and tells you where that can happen. It finds loops that can go around
without pausing, calls that block every task, and tasks or waits that never start. It knows the usual libraries
of CPython, MicroPython and CircuitPython, and it never runs your code.

## Checking a program
Build it once, which needs Python 3.11 or later and a C compiler. Then give it your whole program, as files or
folders, since it only looks into what it's given. The program in example/ has three mistakes:

    stet release -o out/stallcheck
    out/stallcheck example

```text
example/main.py:8   log            never pauses
example/main.py:12  water_if_dry   blocks everything: time.sleep at example/pump.py:11
example/main.py:18  water          blocks everything: the loop at example/main.py:19
example/main.py:24  display        always pauses
example/main.py:30  main           blocks everything: the loop at example/main.py:19
example/pump.py:6   Pump.__init__  never pauses
example/pump.py:9   Pump.pulse     blocks everything: time.sleep at example/pump.py:11

example/main.py:19: loop: water can go around this loop without pausing
    19 | while True:
    20 |     await log("checking the basil")  <- log never pauses
    21 |     await water_if_dry(pump)  <- water_if_dry can return without pausing
    19 | while True:  <- and around again
  How water_if_dry can return without pausing, in example/main.py:
    12 | async def water_if_dry(pump):
    13 |     if soil.read_u16() > 40000:  <- false
  A task gets there by:
    example/main.py:32, in main: await water(Pump(15))

example/main.py:31: never started: display is called, but isn't awaited or made a task
    example/main.py:31, in main: display()

example/pump.py:11: blocking: time.sleep holds up every task until it returns
    example/main.py:32, in main: await water(Pump(15))
    example/main.py:21, in water: await water_if_dry(pump)
    example/main.py:14, in water_if_dry: pump.pulse(5)
    example/pump.py:11, in Pump.pulse: time.sleep(seconds)

3 problems in 2 files.
```

The table says whether each function gives the other tasks a turn, and the findings follow it. A loop or
a blocking call that only runs at startup isn't reported, since it has nobody to freeze. The command exits with 0
if there are no problems, and with 1 if there are. It exits with 2 if a file couldn't be read or parsed, or
if an option or a promise is wrong.

| It says | When | The usual cure |
|-|-|-|
| `loop` | A task can go around a loop with no guaranteed pause. | Put `await asyncio.sleep(0)` on the circuit. |
| `blocking` | A task, a callback or a handler reaches a call that's known to block, or is one itself. src/library.stet lists those calls. | Use the asyncio version. |
| `never awaited` | Nothing awaits a wait such as `asyncio.sleep(1)` or a stream's `drain()`. | Add `await`. |
| `never started` | An async function is called and dropped, or is given as a callback or to a thread. Or the event loop never gets to run a task, as when `main` ends right after creating it. | Await it or make it a task, and keep `main` waiting. |
| `note` | A `for` loop doesn't pause but will end, or a coroutine goes to code that wasn't given. | Often none. Notes don't change the exit code. |

If short sleeps are fine, [`--limit`](#how-long-the-pump-can-be-held-up) lets you say how short. If other
people's drivers clutter the report, [`--drivers`](#leaving-out-the-drivers) leaves out their own findings.

## What's proved, and what's only tested
The check works in two stages. First it turns your code into a graph of steps, by working out what each name
and call refers to. **That stage is only tested,** mostly by running thousands of small programs in Python and
comparing what they did with the report. So a clean report isn't a guarantee, and
[some mistakes are known to pass](#limits).

Then it searches the graph. For the calls, waits and loops that are in the graph, these things are **proved**:
- Awaiting a helper counts as a pause exactly when the helper can't finish without one.
- A `while` or a `for` statement that a task can go around with no guaranteed pause is reported.
- Every loop that's reported comes with a complete circuit, which has no guaranteed pause on it.
- A blocking call in a task is reported, however many calls hide it.
- Where the check can tell which function is main, a task that main or its helpers create is reported if no
  wait can follow.
- If reading or parsing a file fails, there's no report.

Finding the coroutines and waits that nothing awaits is only tested. So are the lengths that `--limit` shows,
and the words of the report. The proofs say nothing if the check itself crashes or never ends. With
`--drivers`, "reported" means before the drivers' own findings are left out.
[The last section](#the-proofs-and-the-tests-in-detail) has the rest.

## Limits
### Misses that could hurt the pump
**A hold-up can be understated.** With `--limit`, the check still goes by the old number after:
- `+=` on a list that also has another name, such as a helper's parameter;
- `setattr` on a module that comes from `sys.modules`, or on a class that inherits the number from its base;
- a change through `globals()` to a name that came from a `*` import.

It also counts a property only once when several `case`s of a `match` read it, and only one of the `except*`
handlers that run for a group. Any blocking call that it misses is missing from a hold-up too.

**A loop that never pauses can pass.** That happens if its only pause is:
- in a function whose decorator ends with `functools.update_wrapper` or `functools.wraps(f)(wrapper)`, since
  the wrapper is ignored;
- in an async `__exit__`, `__next__` or property setter, which Python calls but never awaits;
- the await of a helper that can never finish, as when two helpers await each other forever;
- [a kept sleep](#a-sleep-thats-kept) that not every lap renews;
- skipped by a timeout, a cancel or an exit that the check doesn't know of. A call that it can't see into is
  taken not to raise one without pausing, or nearly every loop with `except asyncio.TimeoutError` would be
  reported. That, and one that you keep from an `except Exception` or a `gather` and raise later, count as
  ordinary exceptions.

A `for` that may never end is only a note if it's over `sys.stdin`, a socket's `makefile()` or a list that it
appends to. A loop inside library code isn't seen at all, as when `sum` is given an endless generator.

**A file that you forgot to give isn't always named.** The report lists the imports that weren't checked. But
it leaves out a file with a library's name, such as your own wifi.py, and the `pump` of
`from garden import led, pump` if you gave garden/led.py. A stall in either passes.

### Blocking calls that are missed
- **Calls that aren't listed as blocking:** a socket's `send` and `write`, `sys.stdin.buffer.read`, the reads of a
  `for` over `sys.stdin` or a `makefile()`, `select.poll().poll`, `queue.Queue().get` and a thread's lock.
- **Calls that aren't followed:** those by `getattr`, `type(x)`, `x.__class__` or `property(f)`, by special methods
  such as `__getitem__`, `__str__` and `__await__`, or by `iter(f, None)`. Nor is a plain generator that's used as a
  task, a `contextmanager` that's used as a decorator, a wrapper from `update_wrapper`, or `super(C, self)` in a
  comprehension.
- **Objects that are lost in a collection:** a key that's set by `d[key] = x`, what's added by a slice, by `+=` under
  another name or by `update` with pairs, and the items of a subclass of `list`.
- **Objects that are lost in a library call** that src/library.stet doesn't follow, such as `partialmethod`, `reduce`,
  `make_dataclass`, `defaultdict`, `SimpleNamespace`, `asdict` or `astuple`. So are the results of `asyncio.run` and
  of a task's `result()`.
- **Other objects that are lost:** an enum's member, a caught exception, the result of `__new__` or of `yield from`,
  a global that a class copies as in `pump = pump`, and a field that a `case` takes by position. So is a value that
  `setattr`, or code that wasn't given, puts in a field.
- **Handlers that aren't checked:** a UART's or Bluetooth's, that of a pin from `Pin.board`, a class that's given as a
  callback, and the done callback of a future that's no task. A stand-in machine.py of yours turns off the check
  of every pin's handler.
- **Code that's taken for startup:** the top level of a file that a task first imports, and a generator expression
  that's made at startup and used by a task.

### Tasks and waits that are missed
- A dropped `awrite`, `aclose`, `Condition.wait_for` or `Barrier.wait` passes. So does a coroutine that's put in a
  queue and never awaited, or whose variable is overwritten before the `await`.
- One caller's `await` excuses a helper's other callers if the helper hands back its argument, returns a list of
  coroutines, or does something else with the one that it returns. An `await` that can never run excuses one too.
- A task passes if it's in a generator expression that nothing iterates, on another event loop than the one that
  runs, or after an `asyncio.run` that never returns. One that main cuts off is excused by any later wait, even
  one that won't pause, such as `await queue.put(1)`.
- **A demo's run of the event loop can hide a task that never starts.** A run in a function counts for every file,
  even if that's only called under `if __name__ == "__main__":`, or not at all. One that's written under that
  `if` counts for its own file, even when you only import the file. If several runs count, a task that main cuts off
  is only found if the last is at a file's top level.
- A wait that raises a `TypeError` passes: `await event.wait` with no call, `gather` of a list with no `*`, and
  the `await` of a plain function's `None`.

### False alarms
- The check doesn't work out what a test means, so a circuit may be one that the real values never take.
- A name stands for everything that's ever assigned or passed to it, and a collection's items aren't told apart.
  That can blame one caller for another's argument, as when two functions share a decorator.
- For that reason a driver's demo can fail the check even with `--drivers`, if it uses the same helper as you do. The
  callback or the number that it passes counts as yours, and so does a method that it overrides.

### Size and syntax
The check reads the syntax of the Python that it was built with. It knows `namedtuple` and `NamedTuple` by those
names, or by what the file imports them as. If the fields' names aren't written out, any field stands for them all.

Python 3.11's own asyncio package has 14,000 lines, and takes about half a second and 50 megabytes:

    out/stallcheck "$(python3 -c 'import asyncio; print(asyncio.__path__[0])')"

**A very large or tangled program can take minutes, and gigabytes of memory.** Adding Python's email, logging and
unittest packages only makes 54,000 lines, but takes over half a minute. With `--limit`, a large program takes about
twice the time and the memory.

## The finer points
NOTES.md has the rules that aren't here.

### Which files are read
Links to folders are followed, wherever they lead. As on a board, a main.py starts with the names of the boot.py
beside it, so give that too.

An import is looked for beside its file and in the folders above, each with its lib/. **If it isn't found
there and several given files fit, it stands for all of them,** since the check doesn't read `sys.path`. So
an old copy can't hide the real file, but its own faults are reported unless you leave it out.

### How long the pump can be held up
    out/stallcheck --limit 50 example

With a limit of 0 to 60000 milliseconds, each blocking call is judged by the longest *hold-up* that it's
part of, and is only a note if that's within the limit. A hold-up begins where a task or a callback starts,
or at any wait. It lasts until the next guaranteed pause, through helpers, loops and handlers, and its
length is the sum of its blocking calls. The report ends with the longest of all.

**Ordinary lines count as no time,** and so does any library call that isn't known to block. **Several tasks'
hold-ups can follow one another,** and callbacks' too, so the pump may wait for longer than the longest one.

- A sleep's time is known for `time.sleep`, `sleep_ms`, `sleep_us`, `pyb.delay`, `pyb.udelay` and
  `microcontroller.delay_us`, if its argument is a written number, or a name, parameter or field that's only
  ever given those. The largest counts. Arithmetic is unknown, and so is every other blocking call.
- A `for` is counted if it's over `range(N)` with N known, or over a tuple or a list written right there.
- A hold-up has **no known end** if it has a call of unknown time, can repeat a blocking call by recursion
  or an uncounted loop, can go around a loop that's still a problem, or exceeds a day.

You can promise what the code doesn't say. The check takes your word, unless the code gives the number.

```python
air.measure()    # stallcheck: 25.5 ms
while rows > 0:  # stallcheck: 4 laps
```

The first gives the time of each blocking call that's reported on its line. The second says that the loop,
once entered, starts at most that many laps without a pause, and makes a note of it. Any other
`# stallcheck:` comment exits with 2. Without `--limit`, comments aren't read.

#### Where a hold-up is overstated
- Every test may go either way, and any blocking call may take its whole time and then raise. So may an
  iterator that's asked for one more item after the last promised lap.
- A name has its largest number for every caller. It's unknown if it may get anything else, which includes
  a parameter of a function that nothing calls, or that goes to a thread or to code that wasn't given. So is
  a field whose name is also set on an unknown object, and what comes through a dict, a `*args`, an index or a
  function's result. So is what `setattr`, `vars`, `__dict__`, `globals` or `exec` may replace, apart from
  [the cases that the check misses](#misses-that-could-hurt-the-pump).
- After a `*` import from a file that wasn't given, the importer's global numbers are unknown, and so are
  those in its global lists and tuples. Its classes, objects and functions are taken to stay as they are. A
  library that src/library.stet doesn't list, such as `math`, counts as such a file.
- Each item of a generator, and each end of a `with` on one, may cost as much as the generator's slowest
  part. `enumerate` and `iter` cost one item more.
- What runs your code for each item is an uncounted loop that takes no promise: `map`, `filter`, a `key=`, and
  `sum`, `list`, `in`, unpacking or the like of a generator function or an iterator. So is any use of a
  generator expression, except by a library call or an operator right where it's written.
- If a task's plain generator has a blocking call in a `finally`, a `with`'s exit or a bare `except` around
  a `yield`, no hold-up has a known end, since that runs whenever the generator is dropped. That doesn't
  apply to a `contextmanager`.
- `__new__`, `__init__`, `__post_init__` and default factories that run together each count by their slowest
  route, even one that raises. They have no known end if making one object can fill the same field twice.
- Any exception may get past an `except Exception` if its `try` awaits a task, the program raises a cancel
  itself, or a task uses `sys.exit`, `SystemExit` or the like.
- A blocking call that's reported counts even if nothing leads to it, unless its loop has no laps.

### Leaving out the drivers
    out/stallcheck --drivers lib main.py lib

A driver is any checked file in that folder, at any depth, however the paths are spelled. You may give the
option several times. It adds no files, and exits with 2 if a folder isn't one, or holds no checked file.

The drivers are still read, and still count among the files. But their helpers have no rows, and their own
findings are left out, even the notes. Those don't count toward the problems, the exit code or the longest
hold-up. The findings on your own lines and the verdicts on your own helpers don't change.

**A driver that freezes your program is still reported.** These aren't the driver's own, though they're on
its lines:
- A blocking call or a loop that your tasks or handlers run into. That includes a driver's task or handler
  that you start, or that it starts when you call or import it. What it has under
  `if __name__ == "__main__":` doesn't count, apart from [a false alarm](#false-alarms).
- A task that your main cuts off, or for which you never run the event loop.
- A wait or a coroutine that a driver drops, or a function that it fails to start, in code that you use.

Making a driver's object uses its special methods, such as `__await__`. Calling `getattr` on a driver's module
or object uses all of that one's functions.

With `--limit`, such a call is timed by your own tasks' hold-ups. A demo still counts in your helpers'
verdicts, in the hold-ups that it takes through your lines, and in the largest number that a name is given.
If the check [can't see](#blocking-calls-that-are-missed) that you use a driver's async function, as behind a
decorator that wasn't given, its findings are left out. So are a plain function's blocking calls and loops, if it
can't see that a task of yours calls it.

### A sleep that's kept
A sleep or a coroutine only pauses the first time that it's awaited. So **an `await` is no guaranteed pause
if a loop repeats it, itself or through helpers, and doesn't get a new one for it.** A loop gets one if it
or its helpers make one, or take one out of a collection with `pop` or `get`, or if it's a `for` over them.

The limit is that any such line counts, even one that a lap skips or that gives the same one again. So a
sleep that's only renewed under an `if` passes, and so does `ticks.get("pump")`. The other way around, an
`await` that one loop repeats doesn't count for any other loop, and `await jobs[i]` is taken to repeat.

### Lines that may raise
An exception that's caught can skip the pause after it, so a line may raise unless it plainly can't.
Running out of memory and Ctrl-C don't count. The usual cure is to put the sleep after the `try`, or
another in its handler. A name has to be plain for everything that's ever assigned or passed to it, so
one that's ever `None` isn't a number. Only these plainly can't raise:
- **Using a name that has been set:** a local on every route to the line, a global on every route
  through its file before the event loop runs, or a common builtin. A name that's ever deleted isn't set.
- **Numbers:** `+`, `-`, `*`, comparing, and `/`, `//` or `%` by a positive whole constant.
- **Printing:** `print`, `str`, `repr` or an f-string's `{x}` of text, a number or `None`. Any other
  value is plain too, if no class of yours has a `__str__`, `__repr__` or `__format__`. Objects and
  collections aren't if a dataclass has a field with `init=False` and no default. A format such as
  `{x:5.1f}` has to be of a number, and suit both an int and a float.
- **Tests:** `is`; `==` on text, numbers and `None`; and the truth of anything but an object or an
  unknown value.
- **Collections** that are written out: making a list or a tuple, or a set or a dict of text and numbers,
  and a list's `append`. Also `len` of them, of text or of a `range`, and a `for` over any of those or over
  a generator function of yours.
- **Calling a helper of yours,** also through one `partial`, or making a lambda, if the arguments fit, none is a `*x` or a `**x`,
  there's no recursion, and the helper does only plain things.
- **Your objects:** reading what the module or the class defines, or a field that `__init__` always sets
  itself; a `with` that finds both its methods; and making an object or setting its field, if its class
  has no decorator, `__slots__`, `__new__`, `__setattr__` or base from a library. Inside `__init__`,
  `self` is only plain for setting a field. A dataclass or a namedtuple is as plain, except for making
  one that has a `default_factory`, and setting a field of a namedtuple or with `frozen` or `slots`.
- **Waits:** `asyncio.sleep` for a number, and `await`, `create_task`, `gather` or `wait_for` of a call
  that's written right there.
- **A few other library calls** with the right arguments, such as `time.ticks_ms()`, `range(3)` and an
  event's `set()`. src/signatures.stet lists them.

## The proofs and the tests in detail
These add to [the list above](#whats-proved-and-whats-only-tested), and are proved of the same graph.
- A task's code is exactly the async functions, the callbacks, and all that they call at any depth.
- A blocking call that was found to be a callback itself is reported too. No other blocking call outside a task's
  code is, and no loop there.
- A loop's circuit stays inside the loop. The loop is a problem, and not just a note, if it's a `while`, an
  `async for`, or a `for` that's directly over an endless iterator. Which other `for` loops are is only tested.
- A helper "blocks everything" if its calls lead to a blocking call or to such a problem loop, and the
  cause that's named is one that they do lead to. Otherwise it "never pauses" if it isn't async or leads
  to no wait, "sometimes pauses" if it can return or yield with no guaranteed pause, and "always pauses"
  if it can't, though it may still raise first. Calls and loops that are notes without `--drivers` don't count.
- Where the check can tell which function is main, a task is reported as cut off exactly when main or its
  helpers create it and no wait can follow. Any wait will do, even one that may not pause. The same goes
  for a task that the program's last file creates when no run of the event loop can follow. The chain of
  calls that's shown does create it. That it's the shortest is only tested. So are which file is the last,
  and what can follow a task that a generator creates.
- If no run of the event loop counts for a file, every task that's created as it starts up is reported. A run
  that's written under `if __name__ == "__main__":` counts only for its file, a main.py's boot.py and what
  those import. **Working out those files is only tested.**
- Every coroutine or wait that was found to be dropped is reported. Finding them is only tested.
- Unless the exit code is 2, what's printed has an entry for each finding that isn't left out, and the code is 1
  exactly when one of those is a problem. That a readable program does get a report is only tested.
- No finding is left out if there are no drivers. `--drivers` neither drops nor adds a finding on your own
  lines. It keeps each blocking call and loop that your own tasks and handlers reach by calling or awaiting
  a driver. **Which files are drivers, and which of their other findings stay, is only tested.** That
  includes a driver's task or handler that you start, as with `create_task(sensor.poll())`. It's also only
  tested that your rows, and the words and lengths in your findings, stay the same.
- A limit or a promise never hides a finding. A problem becomes a note just if it's a blocking call whose
  hold-up was found to be within the limit, or a loop that was found to have a promise. **That no hold-up is
  understated is only tested,** apart from the check below. So is that nothing changes without `--limit`.

These are **checked at run time**: the types of what the parser returns, that the parser stays in its
sandbox, and that no link in the graph leads from one function into another. With `--limit`, the hold-ups
that were found are written as patterns of blocking calls (src/patterns.stet), and the sums of their times are
checked on every run. It's proved that if that check passes, none of those hold-ups is longer than the longest
that was worked out. The length that's shown for each call isn't covered.

These are **only tested**: finding the files in a folder and behind its links; turning Python into the
graph, which includes working out what each name, field and call refers to, what's a callback, what a run
of the event loop is given, which coroutines are dropped or awaited again, and which lines may raise; the
list of library calls, and of the sockets and streams that they hand over; the chain of calls from a task
to a blocking call or a loop; the known numbers and the promises; that the patterns have every hold-up, and
which is the longest through each call; and the report's words, including how a circuit is shown.

`stet test --scripts` runs the tests in src/, and these scripts in test/. Most compare the report with what
Python really does.

| Script | What it tries |
|-|-|
| against_python.py | The circuits of random loops |
| every_helper.py | Stalls behind every kind of helper |
| handed.py | Objects that are passed along |
| records.py | Dataclasses, named tuples and partials |
| slips.py | Lines that may raise |
| caught.py | Timeouts, cancels and exits |
| empty.py | Ranges that may be empty |
| reused.py | Sleeps that are kept |
| worn_out.py | Tasks and generators that have ended |
| dropped.py | Coroutines that are never awaited |
| cut_off.py | Tasks that main cuts off |
| demos.py | Demos that run the event loop |
| held_up.py | The lengths of hold-ups |
| drivers.py | What `--drivers` leaves out |
| boot.py | The names that boot.py shares |
| layouts.py | Where an import finds its file |
| links.py | Links to folders |
| orders.py | The order and spelling of paths |
| only_reads.py | That code is never run, or left unread |
| large.py | Very long and very deep programs |
