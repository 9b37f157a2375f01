#!/usr/bin/env python3
"""Tries every kind of value in every kind of line, inside a `try` that ends with a sleep.

Python really runs each program. If a lap of its loop has no pause, the checker has to report the loop.
"""
import asyncio
import contextlib
import os
import random
import re
import textwrap
import warnings

from harness import assert_none, check_files

# A program gets only the definitions that it names.
DEFINITIONS = {
    "log": "def log(message, end=''): print(message, end=end)",
    "greet": "greet = functools.partial(log, 'hello')",
    "doze": "doze = functools.partial(asyncio.sleep, 1)",
    "strict": "def strict(a, /, b=1, *, c): pass",
    "loose": "def loose(*rest): pass",
    "options": "def options(**named): pass",
    "forever": "def forever(): again()\ndef again(): forever()",
    "rest": "async def rest(seconds=1): await asyncio.sleep(seconds)",
    "few": "def few(): yield 1",
    "ticks": "async def ticks(): yield 1",
    "Bare": "class Bare: pass",
    "Slotted": "class Slotted: __slots__ = ()",
    "Frozen": "@dataclasses.dataclass(frozen=True)\nclass Frozen:\n level: int = 1",
    "Zone": "@dataclasses.dataclass\nclass Zone:\n level: int\n _: dataclasses.KW_ONLY\n LIMIT: int = dataclasses.field(default=3)",
    "Late": "@dataclasses.dataclass\nclass Late:\n level: int = dataclasses.field(init=False)\n def off(self): self.level = 0",
    "Fussy": "@dataclasses.dataclass\nclass Fussy:\n level: dataclasses.InitVar[int]\n def __post_init__(self): pass",
    "Costly": "@dataclasses.dataclass\nclass Costly:\n level: int = dataclasses.field(default_factory=len)",
    "Bed": "Bed = collections.namedtuple('Bed', 'level LIMIT', defaults=[3])",
    "Vague": "ONE = [3]\nVague = collections.namedtuple('Vague', 'level LIMIT', defaults=ONE)",
    "Nameless": "Nameless = collections.namedtuple('Nameless', 'level'.split())",
    "Mode": "class Mode(enum.Enum): DRY = 1",
    "Abstract": "class Abstract(abc.ABC):\n @abc.abstractmethod\n def off(self): pass",
    "Hasty": "class Hasty:\n def __init__(self): self.show(); self.level = 1\n def show(self): print(self.level)",
    "Eager": "class Eager:\n def __init__(self): return 1",
    "Unsure": "class Unsure:\n def __init__(self):\n  if not time: self.level = 1",
    "Half": "class Half:\n def __enter__(self): pass\n async def __aenter__(self): await asyncio.sleep(1)",
    "Broken": "class Broken:\n" + "".join(f" def __{name}__(self, *_): 1 / 0\n" for name in "repr bool eq hash".split()),
    "Pump": """class Pump:
 LIMIT = 3
 def __init__(self, level=1): self.level = level
 def off(self): self.level = 0
 def selfless(): pass
 def __enter__(self): pass
 def __exit__(self, *error): pass
 @property
 def fixed(self): return 1
 @property
 def circular(self): return self.circular""",
    "Child": "class Child(Pump):\n def __init__(self): pass",
    "Heir": "@dataclasses.dataclass\nclass Heir(Pump): pass",
}

NUMBERS = ["0", "3", "-2", "1.5", "0.0", "5 * 60"]
TEXTS = ["'basil'", "f'{3} ml'", "str(3)"]
VALUES = NUMBERS + TEXTS + """
    None; 2j; ...; [1]; (1,); {1}; {1: 2}; {1: 2}.get(3); ['a'].append('b'); range(2); enumerate([1]); [[1]]
    (1 / 0 for _ in [1]); log; few(); ticks(); rest(); asyncio.sleep(1); asyncio.gather(rest()); asyncio; len
    asyncio.Event(); Pump; Pump(); Child(); Bare(); Slotted(); Frozen(); Frozen(None).level; Unsure(); Half()
    Broken(); [Broken()]; copy.copy(Broken()); Mode.DRY; Zone(1); Zone(None); Late(); Heir(); Bed(1); greet; doze
""".strip().replace("\n    ", "; ").split("; ")

# `x` stands for the value, and `|` ends a line.
ON_PLAIN = ["print(x)", "print('a', x, sep='', end='')", "print(f'{x} {x!r}')", "print(str(x))", "log(x)",
            "log(message=x, end='')", "if x: pass", "y = not x", "y = x == 1", "y = x is None", "y = [x, (x,)]"]
ON_NUMBERS = ["x += 1", "y = x * 2 - x / 4", "y = -x < 3", "print(f'{x:5.1f}')", "await asyncio.sleep(x)",
              "await asyncio.sleep(delay=x)", "await rest(x)", "await asyncio.wait_for(rest(), x)"]
ON_OTHERS = """
    print(x, end=x); print(colour=x); print(*x); print(f'{x:d}'); print(f'{x:>4s}'); print(f'{x!r:.1f}'); str(x, x)
    y = 1 / x; y = x ** -1; y = 1 << x; y = x & 1; y = ~x; y = x @ x; y = 1 in x; y = x[1:]; y = x[5]; y = x < 1
    y = {x}; y = {x: 1}; y = {x for _ in [1]}; y = {**x}; y = [*x]; a, b = x; a, *b, c = x; y = x and 1
    while x: break; assert x; y = [1 for _ in [1] if x]; match x:| case 1: pass; del x; del x.level
    len(x); len(x, x); len(); sorted([x, 1]); list(x); zip(x); enumerate(x); isinstance(1, x); bool(x); range(x)
    range(1, 2, x); time.time(x); gc.collect(x, x); asyncio.get_event_loop(x); itertools.count(x); iter(x)
    x(); x(1); x(1, 2, 3); x.level; x.level + 1; x.levle; x.LIMIT; x.off(); x.off(1); x.of(); x.selfless()
    x.circular; x.level = 1; x.fixed = 1; x.append(1); x.append(); x.add(1); x.set(); x.set(1); x.slep
    for _ in x: pass; async for _ in x: pass; with x: pass; async with x: pass; class C(x): pass; @x|def f(): pass
    await x; await x(); await asyncio.sleep(1, 2, x); await asyncio.sleep(seconds=x); asyncio.create_task(x)
    await asyncio.gather(x); await asyncio.gather(rest(), x); await asyncio.wait_for(x, 1); await asyncio.wait_for(x)
    asyncio.get_event_loop().call_soon(); await asyncio.to_thread(); await asyncio.sleep()
""".strip().replace("\n    ", "; ").split("; ")

# The first lines are the module's, and the second the task's. `V` stands for the value.
ALWAYS_SET = [("", "x = V"), ("x = V", "global x"), ("", "if time: x = V|else: x = V"),
              ("", "try: x = V|except OSError: x = V"), ("", "while True: x = V; break"),
              ("if __name__: x = V; START", "global x")]
MAYBE_UNSET = [("", ""), ("x = V", "if not time: x = V"), ("if not time: x = V", ""), ("START|x = V", ""),
               ("def later(): global x; x = V", ""), ("x = V|def drop(): global x; del x|drop()", ""),
               ("", "for x in []: pass"), ("", "while not time: x = V"), ("", "y = not time and (x := V)"),
               ("", "try: 1 / 0; x = V|except Exception: pass"), ("", "x = V|del x"), ("", "[x for x in [V]]"),
               ("", "with contextlib.suppress(Exception): 1 / 0; x = V"), ("", "match 1:| case 1: pass| case x: pass"),
               ("", "x = V|try: 1 / 0|except Exception as x: pass"), ("def go(): START|go()|x = V", "")]

ALWAYS_PLAIN = """
    pass; strict(1, c=2); strict(1, b=2, c=3); loose(1, 2); options(a=1); Pump(2).off(); print(Pump.LIMIT, Pump().fixed)
    y = Pump().level + 1; y = []|y.append(len(y)); for n in range(9, 0, -1): print(n); for n in few(): pass
    with Pump(): pass; asyncio.create_task(rest()); await asyncio.gather(rest(), rest()); y = time.monotonic() - 1
    try: 1 / 0|except Exception as error: log(error); await asyncio.to_thread(lambda: 1)
    y = Zone(1, LIMIT=2).level + Zone(level=1).LIMIT; Zone(1).level = 2; y = Bed(1).LIMIT + Frozen().level; greet(end=''); await doze()
""".strip().replace("\n    ", "; ").split("; ")
ALWAYS_FAILING = """
    log(); log(1, 2, 3); log(1, message=1); log(1, colour=1); log(*[]); log(**{'a': 1}); strict(1); strict(a=1, c=2)
    strict(1, 2, 3); loose(a=1); options(1); forever(); Pump(1, 2); Bare(1); Abstract(); Hasty(); Eager(); Pump.off()
    await rest(1, 2); await log(1); few(1); super(); import nowhere; y = y; def f(): return y|f()|y = 1
    try: 1 / 0|except Misspelt: pass; try: 1 / 0|finally: pass
    Zone(); Zone(1, 2); Zone(1, level=1); Late(1); Fussy(1); Costly(); Bed(); Bed(1, 2, 3); Vague(); Nameless(); greet(message=1)
""".strip().replace("\n    ", "; ").split("; ")


def source_of(keeping, value, line):
    top, setup = (part.replace("V", value).replace("|", "\n") for part in keeping)
    task = "\n".join([
        "async def task():", textwrap.indent(setup, " "), " while lap():", "  try:",
        textwrap.indent(line.replace("|", "\n"), "   "), "   await asyncio.sleep(1)", "  except Exception: pass",
        (top if "START" in top else top + "\nSTART").replace("START", "asyncio.run(task())"),
    ])
    for name, definition in reversed(DEFINITIONS.items()):
        if re.search(rf"\b{name}\b", task):
            task = definition + "\n" + task
    return "import abc, asyncio, collections, contextlib, copy, dataclasses, enum, functools, gc, itertools, time\n" + task + "\n"


def cases(rng):
    """Yields each program, and whether README.md promises that it plainly can't raise."""
    for value in VALUES:
        for line in ON_PLAIN + ON_NUMBERS + ON_OTHERS:
            is_plain = value in NUMBERS + TEXTS + ["None"] and line in ON_PLAIN or value in NUMBERS and line in ON_NUMBERS
            yield source_of(rng.choice(ALWAYS_SET), value, line), is_plain
    for keeping in ALWAYS_SET + MAYBE_UNSET:
        for line in ["print(x)", "(lambda: x)()", "y = x + 1"]:
            yield source_of(keeping, "3", line), keeping in ALWAYS_SET
    for line in ALWAYS_PLAIN + ALWAYS_FAILING:
        yield source_of(("", ""), "", line), line in ALWAYS_PLAIN


class Loop(asyncio.SelectorEventLoop):
    def call_later(self, delay, *arguments, **options):
        return super().call_later(0, *arguments, **options)

    def call_exception_handler(self, context):
        pass


class Policy(asyncio.DefaultEventLoopPolicy):
    def new_event_loop(self):
        return Loop()


def spins(source):
    """Whether the others miss their turn in any of three laps."""
    turns = []

    def lap():
        if turns and not turns[-1] or len(turns) == 3:
            raise SystemExit(not turns[-1])
        turns.append([])
        asyncio.get_running_loop().call_soon(turns[-1].append, True)
        return True

    def quiet_print(*values, **options):
        with open(os.devnull, "w") as nowhere:
            print(*values, **options, file=nowhere)

    with contextlib.closing(Loop()) as startup_loop:
        asyncio.set_event_loop(startup_loop)
        try:
            exec(source, {"__name__": "__main__", "lap": lap, "print": quiet_print})
        except SystemExit as end:
            return end.code
        except asyncio.CancelledError:  # It awaited a future that an earlier lap's timeout had canceled.
            return False
    raise AssertionError(f"the loop ended:\n{source}")


def misjudged(programs):
    """Returns a complaint for each program that the checker is wrong about."""
    files = {f"slip{number}.py": source for number, (source, _) in enumerate(programs)}
    reported = check_files(files, exit_code=1).places("loop")

    complaints = []
    for file, (source, is_plain) in zip(files, programs):
        is_reported = (file, source.splitlines().index(" while lap():") + 1) in reported
        if spins(source) and not is_reported:
            complaints.append(f"This freezes the other tasks, and wasn't reported:\n{source}")
        if is_plain and is_reported:
            complaints.append(f"This plainly can't raise, and was reported:\n{source}")
    return complaints


def main():
    warnings.simplefilter("ignore")
    asyncio.set_event_loop_policy(Policy())
    programs = list(cases(random.Random(0)))

    # A `__repr__` makes the checker warier in all the files of a run, and so does deleting a field.
    complaints = []
    for is_wary in (True, False):
        complaints += misjudged([each for each in programs if ("Broken" in each[0] or "del x." in each[0]) == is_wary])
    assert_none(complaints, f"{len(programs)} programs")


main()
