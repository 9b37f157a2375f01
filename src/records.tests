// A dataclass or a named tuple shows all that an ordinary class would, and a partial all that an
// ordinary call would.
import ./samples { headlines }

// Returns the findings without their line numbers.
fn findings_of(definitions: Str, body: Str) -> List<Text> {
  headlines("""
    import asyncio, time; from collections import namedtuple; from functools import partial
    from dataclasses import dataclass, field, replace; from typing import NamedTuple
    def nap(seconds=1): time.sleep(seconds)
    def spin(seconds=1):| while seconds: pass
    def start(seconds=1): asyncio.create_task(rest())
    async def rest(seconds=1): await asyncio.sleep(1)
    async def log(seconds=1): pass
    loop = asyncio.get_event_loop()
    {definitions}
    async def main():| {body}
    asyncio.run(main())
    """)
    .lines()
    .filter_map(line => {
      (place, some(words)) = line.cut(' ') else return none
      if place.ends_with(":") { some("{words}") } else { none }
    })
    .sorted()
}

const callables: List<Text> = [
  "nap",
  "spin",
  "start",
  "rest",
  "log",
  "time.sleep",
  "asyncio.sleep",
]

// `IT` stands for a call of the callable, and `F` for the callable itself.
const uses: List<Text> = [
  "IT",
  "await IT",
  "while True: await IT",
  "asyncio.create_task(IT); await rest()",
  "asyncio.create_task(F); await rest()",
  "loop.call_soon(F)",
  "await asyncio.to_thread(F)",
  "await asyncio.to_thread(lambda: F())",
  "screen.show(IT)",
]

fn used(use: Str, callable: Str, call: Str) -> Text {
  use.replace("IT", call).replace("F", callable)
}

test "a partial shows what a call does" {
  callable = each(callables)
  use = each(uses)
  (definitions, call) = each(
    ("p = partial({callable}, 1)", "p()"),
    ("p = partial({callable})", "p(1)"),
    ("p = partial(partial({callable}), 1)", "p()"),
    ("p = {callable}|p = partial(p)", "p(1)"),
    ("def bind(f, *rest): return partial(f, *rest)|p = bind({callable})", "p(1)"),
  )

  expect findings_of(definitions, used(use, "p", call))
    == findings_of("", used(use, callable, "{callable}(1)"))
}

test "a partial's arguments reach its function, whoever calls it" {
  body = each(
    "loop.call_soon(partial(run, nap))",
    "loop.call_soon(partial(run, job=nap))",
    "loop.call_soon(partial(run_second, 1), nap)",
    "list(map(partial(run_second, 1), [nap]))",
    "list(map(partial(Job, nap), [1]))",
    "scheduler.add(partial(run_later, nap))",
    "partial(*[nap, 1])()",
    "f = run_second| for x in [1, nap]: await rest(); f = partial(f, x)| f()",
    "@napping| @napping| def f(): pass| @napping| def g(): pass| g()",
    "@partial(Job, nap)| def f(): pass",
    "@partial(run_second, 1)| def f(): nap()",
  )

  expect findings_of(
    """
      def run(job): job()
      def run_second(_, job): job()
      def napping(f): return partial(run_second, f, nap)
      async def run_later(job): job()
      class Job:| def __init__(self, job, _): job()| def __call__(self): pass
      """,
    body,
  ) == ["blocking: time.sleep holds up every task until it returns"]
}

test "a coroutine that's bound in a partial has to be started too" {
  dropped: List<Text> = ["never started: log is called, but isn't awaited or made a task"]
  expect findings_of("", "p = partial(print, log()); p()") == dropped
  started = each(
    "partial(asyncio.create_task, log())()",
    "await partial(asyncio.wait_for, timeout=5)(log())",
    "loop.call_soon(partial(asyncio.create_task, log()))",
    "scheduler.add(partial(asyncio.create_task, log()))",
  )

  expect findings_of("", "{started}; await rest()").is_empty()
}

const ordinary = "class Job:| def __init__(self, name, work): self.work = work"

// Each defines a `Job` whose second argument is its `work`.
const records: List<Text> = [
  "@dataclass|class Job:| name: str| work: object",
  "@dataclass(frozen=True)|class Job:| name: str| work: object",
  "@dataclass|class Named:| name: str|@dataclass|class Job(Named):| work: object = field()",
  "class Job:| name: str| work: object|Job = dataclass(Job)",
  "@dataclass|class Job(Unseen):| name: str| work: object",
  "@dataclass|class Base:| name: str| work: object|class Job(Base):| def __init__(self, a, b): Base.__init__(self, a, b)",
  "Job = namedtuple('Job', 'name work')",
  "class Job(NamedTuple):| name: str| work: object",
]

test "a record's field shows what an ordinary one does" {
  callable = each(callables)
  use = each(uses)
  body = each(
    "job = Job('basil', {callable})| " + used(use, "job.work", "job.work(1)"),
    used(use, callable, "Job('basil', {callable}(1)).work"),
  )

  expect findings_of(each(records), body) == findings_of(ordinary, body)
}

test "a field's default shows what an ordinary field does, and isn't a method" {
  callable = each(callables)
  body = used(each(uses), "Job().work", "Job().work(1)")
  record = each(
    "@dataclass|class Job:| work: object = {callable}",
    "@dataclass|class Job:| work: object = field(default_factory=lambda: {callable})",
    "Job = namedtuple('Job', ['work'], defaults=[{callable}])",
  )

  expect findings_of(record, body)
    == findings_of("class Job:| def __init__(self, work={callable}): self.work = work", body)
}

test "a factory runs as the object is made" {
  factory = each(callables + ["asyncio.Event", "asyncio.Queue", "list"])
  body = each(
    "pass",
    "Job()",
    "while True: await Job().work",
    "Job().work.wait()",
    "job = Job(); job.work.append(nap); job.work[0]()",
  )

  expect findings_of("@dataclass|class Job:| work: object = field(default_factory={factory})", body)
    == findings_of("class Job:| def __init__(self): self.work = {factory}()", body)
}

test "a field is followed through copies, items and annotations" {
  tuple = "Job = namedtuple('Job', 'name work')"
  record = "@dataclass|class Job:| name: str| work: Pump"
  (definitions, body) = each(
    (tuple, "name, work = Job('basil', Pump()); work.pulse()"),
    (tuple, "Job('basil', Pump())[1].pulse()"),
    (tuple, "Job('basil', Pump())[1:][0].pulse()"),
    (tuple, "Job('basil', None)._replace(work=Pump()).work.pulse()"),
    (tuple, "Job._make(['basil', Pump()]).work.pulse()"),
    (tuple, "next(map(Job._make, [('basil', Pump())])).work.pulse()"),
    (tuple, "Job('basil', Pump())._asdict()['work'].pulse()"),
    ("names = 'name work'|Job = namedtuple('Job', names)", "Job('basil', Pump()).work.pulse()"),
    (record, "replace(Job('basil', None), work=Pump()).work.pulse()"),
    (
      "@dataclass|class Job:| work: InitVar[Pump] = Pump()| def __post_init__(self, work): work.pulse()",
      "Job()",
    ),
    (record, "Job('basil', config.pump).work.pulse()"),
    (record + "| async def run(self): self.work.pulse()", "pass"),
    (each(tuple, record), "Job(*['basil', Pump()]).work.pulse()"),
    (each(tuple, record), "next(map(Job, names, [Pump()])).work.pulse()"),
  )

  expect findings_of("class Pump:| def pulse(self): nap()|{definitions}", body)
    == ["blocking: time.sleep holds up every task until it returns"]
}

test "a dataclass that has its own __init__ only has what that gives it" {
  job = "@dataclass|class Job:| work: object| def __init__(self): self.work = rest"
  expect findings_of(job, "while True: await Job().work()").is_empty()
}
