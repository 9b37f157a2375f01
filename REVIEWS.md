# Reviews

## 2027-01-08, at 90aed48
I tried about 170 small programs: ways of reaching a blocking call or dropping a wait, known numbers and
promises, and drivers with demos. I also tried FOLDER and PATH spelled in many ways, links, a file given
twice or cut short, odd encodings and line ends, pipes, tables of 60,000 numbers, and 62,000 lines of
CPython's library. Nothing panicked or was slow. The rules are those in NOTES.md.

### Bugs, worst first
Unless it says otherwise, the command is `stallcheck .`, and each file begins with `import asyncio, time`.

**1. What `+=` adds to a list is missed under the list's other names.**

```python
# jobs.py
JOBS = []
async def run():
    for job in JOBS:
        job()
        await asyncio.sleep(0)

# main.py
from jobs import JOBS, run
def pulse(): time.sleep(2)
JOBS += [pulse]
asyncio.run(run())
```

Python holds up the tasks for 2 s, so rule 4 wants the sleep reported, as it is with `JOBS.extend([pulse])`.
The check says `No problems in 2 files.` and exits with 0. It understates a hold-up too, against rule 12:

```python
DOSES = [0.005]
def add_mint(doses): doses += [2]
add_mint(DOSES)
async def main():
    for dose in DOSES:
        time.sleep(dose)
        await asyncio.sleep(0)
asyncio.run(main())
```

With `--limit 50`, the answer should be 2000 ms or no known end. It's `Longest hold-up: 5 ms.` and exit 0.

**2. A blocking call is missed behind several ordinary forms that README.md doesn't list as unseen.** Each row
goes between `class Pump:` with `def pulse(self): time.sleep(2)`, and `asyncio.run(main())`. Python sleeps
inside `main` in each, so rule 4 wants that reported. The check says `No problems` and exits with 0.

| At the top level | In `async def main():` |
|-|-|
| `doses = {}` and `doses[Pump()] = 5`. It's found with `doses = {Pump(): 5}`. | `for pump in doses: pump.pulse()` |
| `class Zone(Enum):` with `BASIL = 1` and `def water(self): time.sleep(2)` | `Zone.BASIL.water()` |
| `pump = Pump()`, and `class Bed:` with `pump = pump` | `Bed().pump.pulse()` |
| `class Beds(list): pass`, `beds = Beds()` and `beds.append(Pump())` | `beds[0].pulse()` |
| `async def make(): return Pump()` and `pump = asyncio.run(make())` | `pump.pulse()` |
| `class Dry(Exception):` with `def fix(self): time.sleep(2)` | `try: raise Dry()` and `except Dry as e: e.fix()` |
| a `@contextmanager` named `powered` that sleeps before its `yield`, and `@powered()` on `def read(): pass` | `read()` |
| `class Twice(Pump):` with `def pulse(self): return [super(Twice, self).pulse() for _ in range(1)]` | `Twice().pulse()` |
| nothing | `for _ in iter(Pump().pulse, None): await asyncio.sleep(0)` |

**3. What main.py gets from boot.py is missed.** boot.py is just `import time`, and this is all of main.py:

```python
import asyncio
async def water():
    while True:
        time.sleep(5)
        await asyncio.sleep(1)
asyncio.run(water())
```

MicroPython runs both files with the same globals, so this blocks for 5 s, and rule 4 applies. (I had no board
to run it on.) The check says that `water` "always pauses", names nothing as not checked, and exits with 0. A
blocking helper that boot.py defines is missed too.

**4. A link in FOLDER can make a driver of her own file, whose problems then vanish.** pump.py has
`async def water(): time.sleep(5)` and `asyncio.run(water())`, and lib/led.py has `x = 1`.
`stallcheck --drivers lib .` reports the sleep. After `ln -s ../pump.py lib/pump.py`, it prints only
`No problems in 2 files.` and exits with 0. The sleep should stay, by rule 15, and since NOTES.md says that "a
link from FOLDER to files that I gave by their own names doesn't make drivers of them".

**5. A driver's demo still fails the check if it uses the same helper as she does.**

```python
# lib/button.py
async def watch(on_press):
    while True:
        on_press()
        await asyncio.sleep(1)
if __name__ == "__main__":
    def beep(): time.sleep(2)
    asyncio.run(watch(beep))

# main.py
import button
def pressed(): print("pressed")
asyncio.run(button.watch(pressed))
```

`stallcheck --drivers lib .` should pass. Her program never even defines `beep`, README.md says that what's under
that `if` doesn't count, and this is what the ticket set out to stop. It reports `beep`'s sleep and exits with
1. So it does for a lib/examples/demo.py that nothing imports, if that overrides a driver's method with one that
blocks.

**6. A `*` import from a file that wasn't given leaves a number known.** main.py has `DOSE = 0.005`, then
`from settings import *`, and a task that calls `time.sleep(DOSE)`. settings.py has `DOSE = 2`.
`stallcheck --limit 50 main.py` should say no known end, since README.md has a name "unknown if it may get
anything else". It says `Longest hold-up: 5 ms.` and exits with 0, though it does list `settings` as not checked.

### Known gaps, for the owner to decide
README.md, NOTES.md or a claim allows each of these. I tried them, and each could hurt.
- **A driver's demo hides her task that never starts,** even with `--drivers`. If main.py creates a task and
  never runs the event loop, that's reported. Add a driver with `if __name__ == "__main__": asyncio.run(demo())`,
  and the check passes. Such a demo also hides a task that main cuts off, if her `asyncio.run` is in a function.
- **Helpers that await each other forever pass.** With `async def idle(): await watering()` and
  `async def watering(): await idle()`, `while True: await idle()` isn't reported. Python never pauses, and ends
  with a `RecursionError`. With a sleep under an `if` in one of them, both "always pause".
- **A driver's forgotten `await` is left out, even in a helper that she awaits,** so a pulse that doesn't wait
  passes. This is NOTES.md's second open question.
- **A demo's argument can fail `--limit`.** Her `drv.pulse(5)` is a hold-up of 2000 ms if the demo has `pulse(2000)`.
- **A `for` that may never end is only a note:** one over `sys.stdin` or a socket's `makefile()`, whose reads
  don't count as blocking either, and one over a list that it appends to.
- **A wait that won't pause excuses a task that main cuts off,** as when main ends with `await queue.put(1)`.
- **These pass with no word on the stall:** a kept sleep that's only renewed under an `if`, a coroutine that's
  overwritten before its `await`, `queue.Queue().get()`, and a blocking call in a UART's handler, in a file that
  a task first imports, in a generator expression from startup, or behind `getattr`, `__getitem__`, a
  `defaultdict`, a `SimpleNamespace` or a task's `result()`.
