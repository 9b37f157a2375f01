#!/usr/bin/env python3
"""Makes a sleep or a coroutine before a loop or inside it, keeps it somewhere, and awaits it on each lap.

Each program is really run, but as on a board, where one that has finished returns at once. The loop
has to be reported just if it froze the other tasks.
"""
import itertools
import types
import warnings

from harness import assert_none, check_files

LAPS = 4

# `|` ends a line.
HEADER = """\
import asyncio, collections, dataclasses, functools
async def rest(): await asyncio.sleep(1)
def nap(): return asyncio.sleep(1)
class Bed:| def __init__(self, job): self.job = job
@dataclasses.dataclass|class Zone:| job: object
Pot = collections.namedtuple('Pot', 'job')
def keep(job):| global kept| kept = job
async def run(job): await job
async def when_ready(job):| while True:|  if asyncio: return await job|  await asyncio.sleep(1)
"""
SOURCES = ["asyncio.sleep(1)", "rest()", "nap()", "asyncio.wait_for(rest(), 5)", "functools.partial(rest)()"]

# Each has the statement that keeps the NEW one, and the expression that gets it back.
KEEPERS = [
    ("job = NEW", "job"),
    ("keep(NEW)", "kept"),
    ("bed = Bed(NEW)", "bed.job"),
    ("zone = Zone(NEW)", "zone.job"),
    ("pot = Pot(NEW)", "pot.job"),
    ("jobs = [NEW]", "jobs[0]"),
    ("job = NEW; get = lambda: job", "get()"),
    ("@dataclasses.dataclass|class Own:| job: object = dataclasses.field(default_factory=lambda: NEW)", "Own().job"),
]
WAITS = [
    "await IT",
    "same = IT; await same",
    "await asyncio.wait_for(IT, 5)",
    "await run(IT)",
    "await when_ready(IT)",
    "for each in (IT,): await each",
    "async def inner(): await IT|await inner()",
]

# KEEP and WAIT are statements, and LOOP begins the loop whose body is the rest.
SHAPES = ["KEEP|LOOP|WAIT", "LOOP|KEEP|WAIT", "KEEP|LOOP|WAIT|KEEP"]

# These make it elsewhere, and get it out of a collection or from a helper.
OTHERS = [
    "jobs = [NEW for _ in range(9)]|LOOP|await jobs.pop()",
    "jobs = [Zone(NEW) for _ in range(9)]|LOOP|zone = jobs.pop()|await zone.job",
    "jobs = [(1, NEW) for _ in range(9)]|LOOP|_, job = jobs.pop()|await job",
    "def renew(): keep(NEW)|LOOP|renew()|await kept",
    "jobs = [NEW]; job = jobs.pop()|LOOP|await job",
    "beds = (Bed(NEW), Bed(NEW))|LOOP|for bed in beds: await bed.job",
    "LOOP|beds = (Bed(NEW), Bed(NEW))|for bed in beds: await bed.job",
    "async def wait(job=NEW): await job|LOOP|await wait()",
    "@dataclasses.dataclass|class Own:| job: object = dataclasses.field(default_factory=lambda: NEW)|own = Own()|LOOP|await own.job",
]


class Once:
    """A coroutine as a board has it."""

    def __init__(self, coroutine):
        self.steps = (step for step in coroutine.__await__())

    def __await__(self):
        return self.steps


@types.coroutine
def pause():
    yield


async def sleep(_):
    await pause()


async def wait_for(job, _):
    await job


def freezes(source):
    """Whether two laps began with no turn for the others between them."""
    names, turns, laps = {}, [], []

    def lap():
        laps.append(len(turns))
        return len(laps) > LAPS

    exec(source, names)
    rest = names["rest"]
    names["rest"] = lambda: Once(rest())
    names["asyncio"] = types.SimpleNamespace(sleep=lambda _: Once(sleep(_)), wait_for=lambda *all: Once(wait_for(*all)))
    for _ in names["task"](lap).__await__():
        turns.append(None)
    return len(set(laps)) < len(laps)


def write_program(body, source):
    before, inside = body.replace("NEW", source).split("LOOP|")
    task = f"async def task(lap):|{before}while not lap():".replace("|", "| ")
    return f"{HEADER}{task}|  {inside.replace('|', '|  ')}|".replace("|", "\n")


bodies = OTHERS + [
    shape.replace("KEEP", keep).replace("WAIT", wait.replace("IT", kept))
    for shape, (keep, kept), wait in itertools.product(SHAPES, KEEPERS, WAITS)
]
programs = {f"loop{at}.py": write_program(*case) for at, case in enumerate(itertools.product(bodies, SOURCES))}
reported = {loop.file for loop in check_files(programs).found("loop") if loop.message.startswith("task ")}

warnings.simplefilter("ignore")
frozen = {file for file, source in programs.items() if freezes(source)}
complaints = [
    f"In {file}, this {'freezes, but passes' if file in frozen else 'pauses, but is reported'}:\n{source[source.index('async def task'):]}"
    for file, source in programs.items() if (file in frozen) != (file in reported)
]
assert_none(complaints, f"{len(programs)} loops")
assert len(programs) / 4 < len(frozen) < len(programs) / 2, "too few loops of one kind were tried"
