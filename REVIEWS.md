# Reviews

## 2027-01-08, at 90aed48
I tried about 170 small programs: ways of reaching a blocking call or dropping a wait, known numbers and
promises, and drivers with demos. I also tried FOLDER and PATH spelled in many ways, links, a file given
twice or cut short, odd encodings and line ends, pipes, tables of 60,000 numbers, and 62,000 lines of
CPython's library. Nothing panicked or was slow. The rules are those in NOTES.md.

### Bugs, worst first
Unless it says otherwise, the command is `stallcheck .`, and each file begins with `import asyncio, time`.

**1. What `+=` adds to a list is missed under the list's other names.**

```python
# jobs.py
JOBS = []
async def run():
    for job in JOBS:
        job()
        await asyncio.sleep(0)

# main.py
from jobs import JOBS, run
def pulse(): time.sleep(2)
JOBS += [pulse]
asyncio.run(run())
```

Python holds up the tasks for 2 s, so rule 4 wants the sleep reported, as it is with `JOBS.extend([pulse])`.
The check says `No problems in 2 files.` and exits with 0. It understates a hold-up too, against rule 12:

```python
DOSES = [0.005]
def add_mint(doses): doses += [2]
add_mint(DOSES)
async def main():
    for dose in DOSES:
        time.sleep(dose)
        await asyncio.sleep(0)
asyncio.run(main())
```

With `--limit 50`, the answer should be 2000 ms or no known end. It's `Longest hold-up: 5 ms.` and exit 0.

**2. A blocking call is missed behind several ordinary forms that README.md doesn't list as unseen.** Each row
goes between `class Pump:` with `def pulse(self): time.sleep(2)`, and `asyncio.run(main())`. Python sleeps
inside `main` in each, so rule 4 wants that reported. The check says `No problems` and exits with 0.

| At the top level | In `async def main():` |
|-|-|
| `doses = {}` and `doses[Pump()] = 5`. It's found with `doses = {Pump(): 5}`. | `for pump in doses: pump.pulse()` |
| `class Zone(Enum):` with `BASIL = 1` and `def water(self): time.sleep(2)` | `Zone.BASIL.water()` |
| `pump = Pump()`, and `class Bed:` with `pump = pump` | `Bed().pump.pulse()` |
| `class Beds(list): pass`, `beds = Beds()` and `beds.append(Pump())` | `beds[0].pulse()` |
| `async def make(): return Pump()` and `pump = asyncio.run(make())` | `pump.pulse()` |
| `class Dry(Exception):` with `def fix(self): time.sleep(2)` | `try: raise Dry()` and `except Dry as e: e.fix()` |
| a `@contextmanager` named `powered` that sleeps before its `yield`, and `@powered()` on `def read(): pass` | `read()` |
| `class Twice(Pump):` with `def pulse(self): return [super(Twice, self).pulse() for _ in range(1)]` | `Twice().pulse()` |
| nothing | `for _ in iter(Pump().pulse, None): await asyncio.sleep(0)` |

**3. A driver's demo still fails the check if it uses the same helper as she does.**

```python
# lib/button.py
async def watch(on_press):
    while True:
        on_press()
        await asyncio.sleep(1)
if __name__ == "__main__":
    def beep(): time.sleep(2)
    asyncio.run(watch(beep))

# main.py
import button
def pressed(): print("pressed")
asyncio.run(button.watch(pressed))
```

`stallcheck --drivers lib .` should pass. Her program never even defines `beep`, README.md says that what's under
that `if` doesn't count, and this is what the ticket set out to stop. It reports `beep`'s sleep and exits with
1. So it does for a lib/examples/demo.py that nothing imports, if that overrides a driver's method with one that
blocks. A coroutine that such a helper drops is reported too, even if only the demo gives it an async function.

### Known gaps, for the owner to decide
README.md, NOTES.md or a claim allows each of these. I tried them, and each could hurt.
- **Helpers that await each other forever pass.** With `async def idle(): await watering()` and
  `async def watering(): await idle()`, `while True: await idle()` isn't reported. Python never pauses, and ends
  with a `RecursionError`. With a sleep under an `if` in one of them, both "always pause".
- **A demo's argument can fail `--limit`.** Her `drv.pulse(5)` is a hold-up of 2000 ms if the demo has `pulse(2000)`.
- **A `for` that may never end is only a note:** one over `sys.stdin` or a socket's `makefile()`, whose reads
  don't count as blocking either, and one over a list that it appends to.
- **A wait that won't pause excuses a task that main cuts off,** as when main ends with `await queue.put(1)`.
- **These pass with no word on the stall:** a kept sleep that's only renewed under an `if`, a coroutine that's
  overwritten before its `await`, `queue.Queue().get()`, and a blocking call in a UART's handler, in a file that
  a task first imports, in a generator expression from startup, or behind `getattr`, `__getitem__`, a
  `defaultdict`, a `SimpleNamespace` or a task's `result()`.

## 2027-01-08, a second review, at 3a3670b
I looked where the first didn't, and repeat none of its bugs. I ran about 100 small programs through both the check
and Python 3.11: loops with cancels and timeouts, coroutines that a builtin or a special method makes, decorators,
callbacks, settings that are loaded at startup, and imports with several candidates. I also checked 695 files of
CPython's library and tests with sleeps put in, 4,000 random programs, and a few very wide or deep ones. Nothing
panicked or was slow. In the random programs, `--drivers` changed no verdict and no finding's first line in her files.

### Bugs, worst first
Unless it says otherwise, the command is `stallcheck .`, each file begins with `import asyncio, time`, and main.py
ends with `asyncio.run(main())`. **In every case, the check says `No problems` and exits with 0.**

**1. Her own decorator is ignored if it ends with `functools.update_wrapper`,** or with `functools.wraps(f)(wrapper)`.

```python
import functools
enabled = False
def when_on(f):
    async def wrapper():
        if enabled: await f()
    return functools.update_wrapper(wrapper, f)
@when_on
async def water(): await asyncio.sleep(1)
async def main():
    while True: await water()
```

Python freezes, so rules 1 and 3 want a `loop`, as there is with `@functools.wraps(f)`. README.md says that the check
loses track of what goes into an unlisted call, but a wait that it can't see into is no guaranteed pause. Here it says
that `main` "always pauses". A `time.sleep(2)` in a plain wrapper of this form is missed too.

**2. An async method that Python calls and never awaits counts as a pause.**

```python
class Valve:
    def __enter__(self): print("open")
    async def __exit__(self, *e): await asyncio.sleep(1)
async def main():
    while True:
        with Valve(): print("watering")
```

Python freezes, and never runs `__exit__`. Rules 3 and 5 want a `loop` and a `never started`. The check says that
`main` "always pauses". A property's async setter is missed in the same way, and so is an async `__next__`.

**3. A hold-up is understated in five more ways,** against rule 12. The command is `stallcheck --limit 50 .`.
README.md says that what `setattr` or `globals` may replace is unknown, so the first three should have no known end.

| The program | Python | The check |
|-|-|-|
| config.py has `DOSE = 0.005`, and a `load(saved)` that does `setattr(sys.modules[__name__], k, v)` for each item. main.py calls `config.load({"DOSE": 2})`, and `main` has `time.sleep(config.DOSE)`. | 2000 ms | 5 ms |
| defaults.py has `DOSE = 0.005`. main.py has `from defaults import *` and `globals().update({"DOSE": 2})`, and `main` has `time.sleep(DOSE)`. | 2000 ms | 5 ms |
| `class Defaults: dose = 0.005`, `class Config(Defaults): pass` and `setattr(Config, "dose", 2)`. `main` has `time.sleep(Config.dose)`. | 2000 ms | 5 ms |
| `S.level` is a property that sleeps for 30 ms and returns 3. `main` has `match S():`, with `case S(level=1)`, and the same for 2 and 3. | 90 ms | 30 ms |
| A `try` in `main` raises `ExceptionGroup("x", [OSError(), ValueError()])`. An `except*` for each sleeps for 40 ms. | 80 ms | 40 ms |

**4. Some callbacks aren't checked.** With `def done(_): time.sleep(2)` and the running `loop`, rules 4 and 9 want
the sleep reported in each of these.
- `job.add_done_callback(done)` and `await job`, where `job` is `loop.run_in_executor(None, print)` or
  `asyncio.gather(asyncio.sleep(0))`. A future from `create_future` is the same. It's found for a task.
- `loop.call_soon(Pump)`, where it's `Pump.__init__` that sleeps.
- `Pin.board.X1.irq(done)`, with `Pin` from `machine`. It's found for `Pin(1)`. I had no board to run this on.

**5. A blocking call is missed behind four more forms that README.md doesn't list as unseen.** Each follows
`def pulse(): time.sleep(2)`. Python sleeps in `main`, so rule 4 wants that reported.

| At the top level | In `main` |
|-|-|
| `jobs = {}` and `jobs.update([("basil", pulse)])` | `jobs["basil"]()` |
| `jobs = []` and `jobs[:] = [pulse]` | `jobs[0]()` |
| `class Pump:` with `def __new__(cls): return Real()`, and `class Real:` with `def run(self): pulse()` | `Pump().run()` |
| `def pick(): yield 1; return pulse` and `def steps(): (yield from pick())()` | `list(steps())` |

### Known gaps, for the owner to decide
README.md or NOTES.md allows each of these, or leaves it to the list in src/library.stet. Each could hurt.
- **A file that she forgot to give isn't always named as not checked.** `stallcheck main.py` says nothing of her own
  wifi.py, since a library has that name. Nor does `stallcheck main.py garden/led.py` of
  `from garden import led, pump`. A sleep in either passes.
- **A stand-in machine.py, for trying the program on a desktop, turns off the check of a pin's handler.**
- **These dropped waits pass:** a stream's `awrite` and `aclose`,
  `Condition.wait_for` and `Barrier.wait`. So does `await queue.put(read())`, where nothing awaits the `read()`.
- **These tasks never start, and pass:** `(asyncio.create_task(water(z)) for z in zones)` that nothing iterates, a
  second `asyncio.run` after one that never returns, and a task that's created on another loop than the one that runs.
- **These raise a `TypeError` in place of waiting, and pass:** `await event.wait` with no call,
  `await asyncio.gather([water(1), water(2)])` with no `*`, and `await` of a plain function's `None`.
- **`sys.stdin.buffer.read` and a socket's `send` and `write` don't count as blocking,** though NOTES.md says that
  "a socket's calls" do.
