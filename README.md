# Watering Task Stall Check

`stallcheck` reads a Python program whose asyncio tasks take turns on one small computer, and finds
the ways in which one task can freeze the others. It knows the usual libraries of CPython,
MicroPython and CircuitPython. It parses the code with Python's `ast` module, in a sandbox, and never
runs it.

    stet release -o out/stallcheck    # needs Python 3.11 or later, and a C compiler
    out/stallcheck example

Give it the whole program, as files or folders, since it only looks into what it's given, and into the
folders that those link to, wherever they are. It exits with 0 if there are no problems, 1 if there are,
and 2 if a file couldn't be read or parsed, or an option or a promise is wrong. For example/, it prints:

```text
example/main.py:8   log            never pauses
example/main.py:12  water_if_dry   blocks everything: time.sleep at example/pump.py:11
example/main.py:18  water          blocks everything: the loop at example/main.py:19
example/main.py:24  display        always pauses
example/main.py:30  main           blocks everything: the loop at example/main.py:19
example/pump.py:6   Pump.__init__  never pauses
example/pump.py:9   Pump.pulse     blocks everything: time.sleep at example/pump.py:11

example/main.py:19: loop: water can go around this loop without pausing
    19 | while True:
    20 |     await log("checking the basil")  <- log never pauses
    21 |     await water_if_dry(pump)  <- water_if_dry can return without pausing
    19 | while True:  <- and around again
  How water_if_dry can return without pausing, in example/main.py:
    12 | async def water_if_dry(pump):
    13 |     if soil.read_u16() > 40000:  <- false
  A task gets there by:
    example/main.py:32, in main: await water(Pump(15))

example/main.py:31: never started: display is called, but isn't awaited or made a task
    example/main.py:31, in main: display()

example/pump.py:11: blocking: time.sleep holds up every task until it returns
    example/main.py:32, in main: await water(Pump(15))
    example/main.py:21, in water: await water_if_dry(pump)
    example/main.py:14, in water_if_dry: pump.pulse(5)
    example/pump.py:11, in Pump.pulse: time.sleep(seconds)

3 problems in 2 files.
```

| It says | When | The usual cure |
|-|-|-|
| `loop` | A task can go around a loop with no guaranteed pause. | Put `await asyncio.sleep(0)` on the circuit. |
| `blocking` | A task, a callback or a pin's, timer's or MQTT handler reaches a call that's known to block, or the callback is such a call. src/library.stet lists them. | Use the asyncio version. |
| `never awaited` | Nothing awaits a wait such as `asyncio.sleep(1)`, a stream's `drain()` or a server's `serve_forever()`. | Add `await`. |
| `never started` | An async function is called and dropped or is given as a callback or to a thread, or the event loop never gets to run a task, as when `main` or its helper creates one and no wait can follow, or it's created after the loop's last run. | Await it or make it a task, and keep `main` waiting. |
| `note` | A `for` loop doesn't pause but will end, or a coroutine goes to code that wasn't given. With `--limit`, a blocking call is short enough, or a loop has your promise. | Often none. Notes don't change the exit code. |

An import is looked for beside its file and in the folders above, each with its lib/. **If it isn't found
there and several given files fit, it stands for all of them,** since the check doesn't read `sys.path`. So
an old copy can't hide the real file, but its own faults are reported unless you leave it out.

As on a board, a main.py starts with the names of the boot.py beside it, so give that too.

## Leaving out the drivers
    out/stallcheck --drivers lib main.py lib

A driver is any checked file in that folder, at any depth, however the paths are spelled. You may give the
option several times. It adds no files, and exits with 2 if a folder isn't one, or holds no checked file.

The drivers are still read, and still count among the files. But their helpers have no rows, and their own
findings are left out, even the notes. Those don't count toward the problems, the exit code or the longest
hold-up. The findings on your own lines and the verdicts on your own helpers don't change.

**A driver that freezes your program is still reported.** These aren't the driver's own, though they're on
its lines:
- A blocking call or a loop that your tasks or handlers run into. That includes a driver's task or handler
  that you start, or that it starts when you call or import it. What it has under
  `if __name__ == "__main__":` doesn't count.
- A task that your main cuts off, or for which you never run the event loop.
- A wait or a coroutine that a driver drops, or a function that it fails to start, in code that you use.

Making a driver's object uses its special methods, such as `__await__`. Calling `getattr` on a driver's module
or object uses all of that one's functions.

With `--limit`, such a call is timed by your own tasks' hold-ups. A demo still counts in your helpers'
verdicts, in the hold-ups that it takes through your lines, and in the largest number that a name is given.
If the check [can't see](#what-it-cant-see) that you use a driver's async function, as behind a decorator that
wasn't given, its findings are left out. So are a plain function's blocking calls and loops, if it can't see
that a task of yours calls it. NOTES.md has the exact rules.

## How long the pump can be held up
    out/stallcheck --limit 50 example

With a limit of 0 to 60000 milliseconds, each blocking call is judged by the longest *hold-up* that it's
part of, and is only a note if that's within the limit. A hold-up begins where a task or a callback starts,
or at any wait. It lasts until the next guaranteed pause, through helpers, loops and handlers, and its
length is the sum of its blocking calls. The report ends with the longest of all.

**Ordinary lines count as no time,** and so does any library call that isn't known to block. **Several tasks'
hold-ups can follow one another,** and callbacks' too, so the pump may wait for longer than the longest one.

- A sleep's time is known for `time.sleep`, `sleep_ms`, `sleep_us`, `pyb.delay`, `pyb.udelay` and
  `microcontroller.delay_us`, if its argument is a written number, or a name, parameter or field that's only
  ever given those. The largest counts. Arithmetic is unknown, and so is every other blocking call.
- A `for` is counted if it's over `range(N)` with N known, or over a tuple or a list written right there.
- A hold-up has **no known end** if it has a call of unknown time, can repeat a blocking call by recursion
  or an uncounted loop, can go around a loop that's still a problem, or exceeds a day.

You can promise what the code doesn't say. The check takes your word, unless the code gives the number.

```python
air.measure()    # stallcheck: 25.5 ms
while rows > 0:  # stallcheck: 4 laps
```

The first gives the time of each blocking call that's reported on its line. The second says that the loop,
once entered, starts at most that many laps without a pause, and makes a note of it. Any other
`# stallcheck:` comment exits with 2. Without `--limit`, comments aren't read.

### Where a hold-up is overstated
- Every test may go either way, and any blocking call may take its whole time and then raise. So may an
  iterator that's asked for one more item after the last promised lap.
- A name has its largest number for every caller. It's unknown if it may get anything else, which includes
  a parameter of a function that nothing calls, or that goes to a thread or to code that wasn't given. So is
  what `setattr`, `vars`, `__dict__`, `globals` or `exec` may replace, a field whose name is also set on an
  unknown object, and what comes through a dict, a `*args`, an index or a function's result.
- After a `*` import from a file that wasn't given, the importer's global numbers are unknown, and so are
  those in its global lists and tuples. Its classes, objects and functions are taken to stay as they are. A
  library that src/library.stet doesn't list, such as `math`, counts as such a file.
- Each item of a generator, and each end of a `with` on one, may cost as much as the generator's slowest
  part. `enumerate` and `iter` cost one item more.
- What runs your code for each item is an uncounted loop that takes no promise: `map`, `filter`, a `key=`, and
  `sum`, `list`, `in`, unpacking or the like of a generator function or an iterator. So is any use of a
  generator expression, except by a library call or an operator right where it's written.
- If a task's plain generator has a blocking call in a `finally`, a `with`'s exit or a bare `except` around
  a `yield`, no hold-up has a known end, since that runs whenever the generator is dropped. That doesn't
  apply to a `contextmanager`.
- `__new__`, `__init__`, `__post_init__` and default factories that run together each count by their slowest
  route, even one that raises. They have no known end if making one object can fill the same field twice.
- Any exception may get past an `except Exception` if its `try` awaits a task, the program raises a cancel
  itself, or a task uses `sys.exit`, `SystemExit` or the like.
- A blocking call that's reported counts even if nothing leads to it, unless its loop has no laps.

What the check can't see, as listed below, is missing from a hold-up too.

## A sleep that's kept
A sleep or a coroutine only pauses the first time that it's awaited. So **an `await` is no guaranteed pause
if a loop repeats it, itself or through helpers, and doesn't get a new one for it.** A loop gets one if it
or its helpers make one, or take one out of a collection with `pop` or `get`, or if it's a `for` over them.

The limit is that any such line counts, even one that a lap skips or that gives the same one again. So a
sleep that's only renewed under an `if` passes, and so does `ticks.get("pump")`. The other way around, an
`await` that one loop repeats doesn't count for any other loop, and `await jobs[i]` is taken to repeat.

## Lines that may raise
An exception that's caught can skip the pause after it, so a line may raise unless it plainly can't.
Running out of memory and Ctrl-C don't count. The usual cure is to put the sleep after the `try`, or
another in its handler. A name has to be plain for everything that's ever assigned or passed to it, so
one that's ever `None` isn't a number. Only these plainly can't raise:
- **Using a name that has been set:** a local on every route to the line, a global on every route
  through its file before the event loop runs, or a common builtin. A name that's ever deleted isn't set.
- **Numbers:** `+`, `-`, `*`, comparing, and `/`, `//` or `%` by a positive whole constant.
- **Printing:** `print`, `str`, `repr` or an f-string's `{x}` of text, a number or `None`. Any other
  value is plain too, if no class of yours has a `__str__`, `__repr__` or `__format__`. Objects and
  collections aren't if a dataclass has a field with `init=False` and no default. A format such as
  `{x:5.1f}` has to be of a number, and suit both an int and a float.
- **Tests:** `is`; `==` on text, numbers and `None`; and the truth of anything but an object or an
  unknown value.
- **Collections** that are written out: making a list or a tuple, or a set or a dict of text and numbers,
  and a list's `append`. Also `len` of them, of text or of a `range`, and a `for` over any of those or over
  a generator function of yours.
- **Calling a helper of yours,** also through one `partial`, or making a lambda, if the arguments fit, none is a `*x` or a `**x`,
  there's no recursion, and the helper does only plain things.
- **Your objects:** reading what the module or the class defines, or a field that `__init__` always sets
  itself; a `with` that finds both its methods; and making an object or setting its field, if its class
  has no decorator, `__slots__`, `__new__`, `__setattr__` or base from a library. Inside `__init__`,
  `self` is only plain for setting a field. A dataclass or a namedtuple is as plain, except for making
  one that has a `default_factory`, and setting a field of a namedtuple or with `frozen` or `slots`.
- **Waits:** `asyncio.sleep` for a number, and `await`, `create_task`, `gather` or `wait_for` of a call
  that's written right there.
- **A few other library calls** with the right arguments, such as `time.ticks_ms()`, `range(3)` and an
  event's `set()`. src/signatures.stet lists them.

## What it can't see
- It doesn't work out what a test means, so a circuit may be one that the real values never take.
- A name stands for everything that's ever assigned or passed to it, and the items of a collection or a
  `*args` aren't told apart. That can blame one caller for another's argument, as when two functions share
  a decorator. It also misses a coroutine whose variable is overwritten before it's awaited.
- For the same reason, one caller's `await` excuses a helper's other callers if the helper hands back its
  argument, returns a list of coroutines, or does something else with the one that it returns. An `await`
  that can never run excuses a coroutine too.
- A generator expression's calls count as made where it's written. So a blocking call is missed in one
  that's made at startup and used by a task.
- It doesn't see a loop inside library code, as when `any` or `sum` is given an endless generator.
- It doesn't follow `getattr`, `type(x)`, `x.__class__`, `property(f)` as a call, a `case` that takes an
  object's fields by position, special methods such as `__getitem__`, `__str__` and `__await__`, or a plain
  generator that's used as a task. A blocking call behind one of those is missed. So is a wrong value that
  `setattr`, or code that wasn't given, puts in a field.
- It loses track of what goes into a library call that src/library.stet doesn't list. So it misses a
  blocking call in a UART's or Bluetooth's handler, behind `partialmethod`, `reduce` or `make_dataclass`,
  or in an object that comes back out of a `defaultdict`, `asdict` or `astuple`.
- `namedtuple` and `NamedTuple` are known by those names, or by what the file imports them as. If the
  fields' names aren't written out in the call, any field stands for all of them.
- It misses a timeout, a cancel or an exit that code that wasn't given raises without pausing, or that you
  keep from an `except Exception` or a `gather` and raise later. Those count as ordinary exceptions.
- A file's top level counts as startup, even if it's a task that first imports it.
- A run of the event loop counts even if it's in a function that only a demo calls, or that nothing does. If
  several runs count, a task that main cuts off is only found if the last is at a file's top level.
  NOTES.md has the rule.
- It reads the syntax of the Python that it was built with.

A program of 13,000 lines takes under a second. One of 132,000 tangled lines takes over a minute and
about 1.4 gigabytes. With `--limit`, a large one takes about twice the time and the memory.

## How sure it is
Your code is turned into a graph of steps (src/facts.stet and src/flow.stet), which is then searched.
**The proofs begin at that graph.** Working out what each name and call refers to is only tested, so a call,
a wait or a loop that the check didn't find is outside them. REVIEWS.md has some that it misses. The proofs
also say nothing if the check itself crashes or never ends.

These are **proved**. With `--drivers`, "reported" means before the drivers' own findings are left out.
- Awaiting a helper counts as a pause exactly when the helper can't finish without one. **So one that can
  never finish counts as a pause,** as when two helpers await each other forever.
- A task's code is exactly the async functions, the callbacks, and all that they call at any depth.
- Every blocking call in a task's code is reported, and so is every one that was found to be a callback
  itself. No other blocking call is, and no loop outside a task's code.
- If a task's `while` or `for` statement has a circuit with no guaranteed pause, it's reported. It's a
  problem, and not just a note, if it's a `while`, an `async for`, or a `for` that's directly over an
  endless iterator. Which other `for` loops are problems is only tested.
- Every loop that's reported comes with a circuit that's complete, stays inside the loop, and has no
  guaranteed pause.
- A helper "blocks everything" if its calls lead to a blocking call or to such a problem loop, and the
  cause that's named is one that they do lead to. Otherwise it "never pauses" if it isn't async or leads
  to no wait, "sometimes pauses" if it can return or yield with no guaranteed pause, and "always pauses"
  if it can't, though it may still raise first. Calls and loops that are notes without `--drivers` don't count.
- Where the check can tell which function is main, a task is reported as cut off exactly when main or its
  helpers create it and no wait can follow. Any wait will do, even one that may not pause. The same goes
  for a task that the program's last file creates when no run of the event loop can follow. The chain of
  calls that's shown does create it. That it's the shortest is only tested. So are which file is the last,
  and what can follow a task that a generator creates.
- If no run of the event loop counts for a file, every task that's created as it starts up is reported. A run
  that's written under `if __name__ == "__main__":` counts only for its file, a main.py's boot.py and what
  those import. **Working out those files is only tested.**
- Every coroutine or wait that was found to be dropped is reported. Finding them is only tested.
- There's no report if reading or parsing a file failed. Unless the exit code is 2, what's printed has
  an entry for each finding that isn't left out, and the code is 1 exactly when one of those is a problem.
  That a readable program does get a report is only tested.
- No finding is left out if there are no drivers. `--drivers` neither drops nor adds a finding on your own
  lines. It keeps each blocking call and loop that your own tasks and handlers reach by calling or awaiting
  a driver. **Which files are drivers, and which of their other findings stay, is only tested.** That
  includes a driver's task or handler that you start, as with `create_task(sensor.poll())`. It's also only
  tested that your rows, and the words and lengths in your findings, stay the same.
- A limit or a promise never hides a finding. A problem becomes a note just if it's a blocking call whose
  hold-up was found to be within the limit, or a loop that was found to have a promise. **That no hold-up is
  understated is only tested,** apart from the check below. So is that nothing changes without `--limit`.

These are **checked at run time**: the types of what the parser returns, that the parser stays in its
sandbox, and that no link in the graph leads from one function into another. With `--limit`, the hold-ups
that were found are written as patterns of blocking calls (src/patterns.stet), and the sums of their times are
checked on every run. It's proved that if that check passes, none of those hold-ups is longer than the longest
that was worked out. The length that's shown for each call isn't covered.

These are **only tested**: finding the files in a folder and behind its links; turning Python into the
graph, which includes working out what each name, field and call refers to, what's a callback, what a run
of the event loop is given, which coroutines are dropped or awaited again, and which lines may raise; the
list of library calls, and of the sockets and streams that they hand over; the chain of calls from a task
to a blocking call or a loop; the known numbers and the promises; that the patterns have every hold-up, and
which is the longest through each call; and the report's words, including how a circuit is shown. These
scripts compare the reports with what Python really does:
- test/against_python.py runs a hundred random programs of async helpers. It checks that no pause-free
  circuit or blocking call that Python ran went unreported, and that Python can take the reported
  circuit of each loop that it reached.
- test/every_helper.py runs 2,000 random programs of three files, with plain helpers, methods,
  properties, decorators, several bases, builtins, `for`, `with`, iterators and generators. It checks that
  each stall that Python ran into is reported, that the verdicts and the chains under blocking calls fit,
  and that neither a loop that begins with a pause nor code that no task calls is blamed.
- test/handed.py passes 1,800 objects through arguments, collections, queues, tasks and callbacks. It
  checks that the blocking calls that are reported are just those that ran.
- test/layouts.py imports a module under several names, from several places, and beside a bare folder or
  an old copy of the same name. It checks that its blocking call is reported wherever Python could import it.
- test/links.py imports a driver through each kind of link to a folder. It checks that its blocking call
  is reported once, whichever folders are given, and that a broken file beside it never passes.
- test/orders.py gives ten programs by overlapping paths, in several spellings and in every order. It checks
  that each order reports just the real problem.
- test/boot.py runs over 1,500 pairs of a boot.py and a main.py with the same globals. It checks that each
  blocking call that ran is reported, and that main.py's own names and other files get nothing from boot.py.
- test/records.py runs 1,000 random dataclasses, named tuples and partials. It checks that each object is
  found in the field or the parameter that Python put it in, and that no other argument is.
- test/reused.py runs 885 loops that await a kept sleep or coroutine, with a stand-in for a board's
  asyncio. It checks that those reported are just those that froze the other tasks.
- test/worn_out.py runs 368 loops that catch errors or reuse a task or a generator. It checks that each
  one that froze the other tasks is reported.
- test/caught.py raises timeouts, cancels and exits through two levels of handlers, in 2,304 loops. It checks
  that each one that froze the other tasks is reported, and that its hold-up isn't understated.
- test/empty.py makes ranges from counts that it gets in many ways. It checks that a loop is reported if the
  `for` with its only pause had no items.
- test/dropped.py runs 1,800 coroutines and waits that are stored, returned or passed on, and then
  started or dropped. It checks that those reported are just those that Python warns were never awaited.
- test/slips.py runs over 5,000 pairs of a value and a line inside a `try`. It checks that each one that
  froze the other tasks is reported, and that a list of plain ones aren't.
- test/cut_off.py runs 400 random programs with every choice. It checks that the tasks that are reported
  as cut off are just those with a chain of calls that no wait or run of the event loop follows.
- test/demos.py runs programs that start or lose a task, with a demo in each other file. It checks that the
  task is reported just if it was lost.
- test/held_up.py times 600 random programs with counted and promised loops, handlers, cancels and
  generators. It checks that no hold-up is understated. Those with no `try`, `with` or generator, and few
  enough choices to try them all, must have exact lengths and chains of calls.
- test/drivers.py runs 150 random programs to see which of a driver's functions they use. It checks that
  `--drivers` changes nothing of yours, and shows the findings that the driver has without its other functions.

test/only_reads.py checks on a real disk that your code isn't run, and that a file that can't be read
doesn't pass. test/large.py tries very long and very deep programs.
