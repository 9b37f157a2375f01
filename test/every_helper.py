#!/usr/bin/env python3
"""Checks random programs of three files, with every kind of helper, and really runs their tasks.

Whatever froze the other tasks in a run has to be reported. A loop that begins with a pause mustn't be,
and nor must anything in code that no task calls.
"""
import ast
import asyncio
import builtins
import collections
import contextlib
import dataclasses
import gc
import itertools
import random
import re
import sys
import types

from harness import assert_none, check, write

PROGRAM_COUNT = 2000
HELPERS_PER_FILE = 2
RUNS, FUEL = 40, 60

# Each file may use those before it.
FILES = {"sensor": "lib/sensor.py", "parts.pump": "parts/pump.py", "main": "main.py"}
HEADER = "import asyncio, contextlib, itertools, time; from time import sleep as nap; coin = few = 0"

# How a helper named f is defined, where `|` ends a line, and the ways to use it. A BODY is random
# statements, and a YIELDS has yields among them. A use that ends in a colon gets a body too.
KINDS = {
    "function": ("def f():| BODY", "f()", "[f() for _ in range(few)]", "[f][0]()", "(lambda g: g())(f)"),
    "function for a builtin": (
        "def f(item):| BODY| return 0",
        "list(map(f, [1]))", "list(filter(f, [1]))", "sorted([1], key=f)", "max([1], key=f)", "[1].sort(key=f)",
    ),
    "coroutine": ("async def f():| BODY", "await f()", "coin and await f()", "[await f() for _ in range(few)]"),
    "relay": ("async def f_inner():| BODY|def f():| return f_inner()", "await f()"),
    "closure": ("def f():| def inner():|  BODY| return inner", "f()()"),
    "decorated": ("def f_wrap(g):| def wrapper():|  BODY|  g()| return wrapper|@f_wrap|def f():| BODY", "f()"),
    "decorated by a class": (
        "class f_wrap:| def __init__(self, g):|  self.g = g| def __call__(self):|  BODY|  self.g()|@f_wrap|def f():| BODY",
        "f()",
    ),
    "decorated by an object": (
        "class f_wrap:| def __call__(self, g):|  async def wrapper():|   BODY|   if coin: await g()|  return wrapper"
        "|@f_wrap()|async def f():| BODY",
        "await f()",
    ),
    "decorated by a method": (
        "class f_plan:| def add(self, g):|  self.job = g|  return g|f = f_plan()|@f.add|def f_job():| BODY",
        "f.job()",
    ),
    "method": ("class f_class:| def run(self):|  BODY|f = f_class()", "f.run()"),
    "async method": ("class f:| async def run(self):|  BODY", "await f().run()"),
    "static method": ("class f:| @staticmethod| def run():|  BODY", "f.run()", "f().run()"),
    "class method": ("class f:| @classmethod| async def run(cls):|  BODY", "await f.run()"),
    "inherited": ("class f_base:| def run(self):|  self.step()|class f(f_base):| def step(self):|  BODY", "f().run()"),
    "override": (
        "class f_base:| async def run(self):|  BODY|class f(f_base):| async def run(self):|  BODY|  await super().run()",
        "await f().run()",
    ),
    "diamond": (
        "class f_base:| def run(self):|  pass|class f_left(f_base):| pass|class f_right(f_base):| def run(self):|  BODY"
        "|class f(f_left, f_right):| pass",
        "f().run()",
    ),
    "mixin": (
        "class f_base:| def run(self):|  BODY|class f_mixin:| def run(self):|  super().run()|class f(f_mixin, f_base):| pass",
        "f().run()",
    ),
    "field": ("class f_part:| def run(self):|  BODY|class f:| def __init__(self):|  self.part = f_part()", "f().part.run()"),
    "constructor": ("class f:| def __init__(self):|  BODY", "f()", "list(map(lambda _: f(), [1]))"),
    "constructor for a builtin": ("class f:| def __init__(self, item):|  BODY", "list(map(f, [1]))"),
    "allocator": ("class f:| def __new__(cls):|  BODY|  return object.__new__(cls)", "f()"),
    "dataclass": ("@dataclass|class f:| def __post_init__(self):|  BODY", "f()"),
    "callable": ("class f:| def __call__(self):|  BODY", "f()()"),
    "property": ("class f:| @property| def x(self):|  BODY| @x.setter| def x(self, value):|  BODY", "f().x", "f().x = 1"),
    "generator": ("def f():| YIELDS", "for _ in f():", "list(f())", "for _ in enumerate(f()):"),
    "generator for a builtin": ("def f():| YIELDS", "next(f(), 0)", "f().send(None)", "for _ in zip(f(), (1, 2)):", "1 in f()"),
    "iterable": ("class f:| def __iter__(self):|  YIELDS", "for _ in f():", "list(f())", "any(f())", "for _ in map(str, f()):"),
    "relaying generator": ("def f_inner():| YIELDS|def f():| yield from f_inner()| BODY", "for _ in f():"),
    "async generator": ("async def f():| YIELDS", "async for _ in f():", "[1 async for _ in f()]"),
    "iterator": (
        "class f:| def __iter__(self):|  return self| def __next__(self):|  if coin: raise StopIteration|  BODY",
        "for _ in f():", "next(f(), 0)", "tuple(f())", "for _ in enumerate(f()):",
    ),
    "async iterator": (
        "class f:| def __aiter__(self):|  return self| async def __anext__(self):|  if coin: raise StopAsyncIteration|  BODY",
        "async for _ in f():",
    ),
    "manager": ("class f:| def __enter__(self):|  BODY| def __exit__(self, *error):|  BODY", "with f():"),
    "swallowing manager": ("class f:| def __enter__(self):|  BODY| def __exit__(self, *error):|  return True", "with f():"),
    "async manager": ("class f:| async def __aenter__(self):|  BODY| async def __aexit__(self, *error):|  BODY", "async with f():"),
    "generator manager": ("@contextlib.contextmanager|def f():| BODY| try:|  yield| except OSError:|  BODY", "with f():"),
    "async generator manager": (
        "@contextlib.asynccontextmanager|async def f():| BODY| try:|  yield| finally:|  BODY",
        "async with f():",
    ),
}
TASK = "async def f():| BODY| while coin:|  BODY"
ENDLESS_LOOPS = ["while coin:", "while coin:", "while True:", "for _ in itertools.count():", "for _ in (1 for _ in itertools.count()):"]
FINITE_LOOPS = ["for _ in range(few):", "for _ in (1, 2):"]
PAUSE = "await asyncio.sleep(0)"

Helper = collections.namedtuple("Helper", "name module kind uses")
Context = collections.namedtuple("Context", "is_async can_yield is_in_loop")


class Writer:
    """A place is a module and a line."""

    def __init__(self, rng):
        self.rng, self.helpers, self.sources = rng, [], {}
        self.owners, self.callees, self.pausing_loops = {}, collections.defaultdict(set), set()
        for self.module in FILES:
            self.lines, self.references = [HEADER], {}
            for helper in self.helpers:
                self.write_import(helper)
            for _ in range(HELPERS_PER_FILE):
                name, kind = f"f{len(self.helpers)}", rng.choice(list(KINDS))
                self.write_definition(name, KINDS[kind][0])
                self.helpers.append(Helper(name, self.module, kind, KINDS[kind][1:]))
            self.sources[self.module] = self.lines
        self.write_definition("task", TASK)

    def write_import(self, helper):
        name, module = helper.name, helper.module
        line, self.references[name] = self.rng.choice([
            (f"import {module}", f"{module}.{name}"),
            (f"import {module} as home_of_{name}", f"home_of_{name}.{name}"),
            (f"from {module} import {name} as my_{name}", f"my_{name}"),
            (f"from {module} import *", name),
        ])
        self.lines.append(line)

    def write_definition(self, name, template):
        self.name, self.references[name] = name, name
        for line in re.sub(r"\bf(?=\b|_)", name, template).split("|"):
            text, depth = line.strip(), len(line) - len(line.lstrip())
            if "def " in text:
                is_async = text.startswith("async")
            if "async def" in text:
                self.callees["event loop"].add(name)
            if text in ("BODY", "YIELDS"):
                self.write_body(depth, 2, Context(is_async, text == "YIELDS", False))
            if text != "BODY":
                self.write(depth, text.replace("YIELDS", "yield"))

    def write(self, depth, text):
        self.lines.append(" " * depth + text)
        self.owners[self.module, len(self.lines)] = self.name

    def write_body(self, depth, nesting, context):
        for _ in range(self.rng.randint(1, 2)):
            self.write_statement(depth, nesting, context)

    def write_block(self, header, depth, nesting, context):
        self.write(depth, header)
        is_loop = re.match(r"(async )?(for|while) ", header) is not None
        if is_loop and context.is_async and self.rng.random() < 0.3:
            self.pausing_loops.add((self.module, len(self.lines)))
            self.write(depth + 1, PAUSE)
        self.write_body(depth + 1, nesting - 1, context._replace(is_in_loop=context.is_in_loop or is_loop))

    def write_statement(self, depth, nesting, context):
        choose = self.rng.choice
        uses = [
            (helper.name, re.sub(r"\bf\b", self.references[helper.name], use))
            for helper in self.helpers for use in [choose(helper.uses)]
            if (context.is_async or not re.search("await|async", use)) and (nesting > 0 or not use.endswith(":"))
        ]
        if uses and self.rng.random() < 0.45:
            callee, use = choose(uses)
            self.callees[self.name].add(callee)
            headers = [use]
        elif nesting > 0 and self.rng.random() < 0.5:
            loop = choose(choose([ENDLESS_LOOPS, FINITE_LOOPS]))
            headers = choose([
                [loop], [loop], [loop, "else:"], ["if coin:"], ["if coin:", "else:"],
                ["try:", "except Exception:"], ["try:", "finally:"], ["with contextlib.suppress(OSError):"],
            ])
        else:
            jump = choose(["return", "raise OSError"] + ["break", "continue"] * context.is_in_loop)
            lines = ["pass", "risky()", choose(["time.sleep(0)", "nap(0)", "input()"]), f"if coin: {jump}"]
            lines.append(f"unused = ({PAUSE if context.is_async else 1} for _ in {choose(['(1, 2)', 'itertools.count()'])})")
            headers = [choose(lines + [PAUSE] * 4 * context.is_async + ["yield"] * 2 * context.can_yield)]

        for header in headers:
            if header.endswith(":"):
                self.write_block(header, depth, nesting, context)
            else:
                self.write(depth, header)

    def task_code(self):
        names = ["event loop"]
        for name in names:
            names += self.callees[name] - set(names)
        return names


class Probes(ast.NodeTransformer):
    """Makes `coin` and `few` random, and has each function and each loop tell the machine what it does."""

    def __init__(self, module):
        self.module = module

    def visit_Name(self, node):
        is_random = node.id in ("coin", "few") and isinstance(node.ctx, ast.Load)
        return ast.parse(f"machine.{node.id}()", mode="eval").body if is_random else node

    def visit_FunctionDef(self, node):
        self.generic_visit(node)
        node.body[:0] = ast.parse("yields = 0").body
        if not any(isinstance(part, (ast.Yield, ast.YieldFrom)) for part in ast.walk(node)):
            [watch] = ast.parse(f"with machine.watch(({self.module!r}, {node.lineno})): pass").body
            watch.body, node.body = node.body, [watch]
        return node

    def visit_Expr(self, node):
        """A lap that yields is up to the loop that asked for the item."""
        self.generic_visit(node)
        return [*ast.parse("yields += 1").body, node] if isinstance(node.value, (ast.Yield, ast.YieldFrom)) else node

    def visit_While(self, node):
        self.generic_visit(node)
        lap = f"lap{node.lineno}"
        node.body[:0] = ast.parse(f"{lap} = machine.lap(({self.module!r}, {node.lineno}), {lap}, yields)").body
        return [*ast.parse(f"{lap} = None").body, node]

    visit_AsyncFunctionDef = visit_FunctionDef
    visit_For = visit_AsyncFor = visit_While


class OutOfFuel(BaseException):
    pass


class Machine:
    """Runs a program's task, and records the places where it did each thing."""

    def __init__(self, sources, rng):
        self.rng, self.pauses, self.fuel = rng, 0, FUEL
        self.spun, self.blocked, self.blockers, self.paused, self.unpaused = set(), set(), set(), set(), set()
        self.modules = {"asyncio": asyncio, "contextlib": contextlib, "itertools": itertools}
        self.modules.update(time=types.SimpleNamespace(sleep=self.block), parts=types.SimpleNamespace())
        names = dict(vars(builtins), machine=self, risky=self.risky, input=self.block, dataclass=dataclasses.dataclass, __import__=self.load)
        for name, lines in sources.items():
            self.modules[name] = module = types.ModuleType(name)
            module.__builtins__ = names
            exec(compile(Probes(name).visit(ast.parse("\n".join(lines))), name, "exec"), vars(module))
            self.modules["parts"].pump = self.modules.get("parts.pump")

    def load(self, name, _globals, _locals, members, _level):
        return self.modules[name if members else name.split(".")[0]]

    def coin(self):
        """Ends the run when it has gone on for long enough. What a `finally` does after that isn't recorded."""
        self.fuel -= 1
        if self.fuel < 0:
            raise OutOfFuel
        return self.rng.random() < 0.5

    def few(self):
        return self.coin() + self.coin()

    def risky(self):
        if self.coin():
            raise OSError

    def block(self, *_):
        self.coin()
        frame = sys._getframe(1)
        self.blocked.add((frame.f_code.co_filename, frame.f_lineno))
        while frame := frame.f_back:
            self.blockers.add((frame.f_code.co_filename, frame.f_code.co_firstlineno))

    def lap(self, place, last, yields):
        self.coin()
        if last == (self.pauses, yields):
            self.spun.add(place)
        return self.pauses, yields

    @contextlib.contextmanager
    def watch(self, place):
        before = self.pauses
        yield
        if self.fuel >= 0:
            (self.unpaused if self.pauses == before else self.paused).add(place)

    def run(self):
        self.fuel, task = FUEL, self.modules["main"].task()
        with contextlib.suppress(StopIteration, OSError, RuntimeError, OutOfFuel):
            while True:
                task.send(None)
                self.pauses += 1
        self.fuel = 0


def complaints(writer, machine, report):
    """`report` has what's said of each place."""
    def says(place, *words):
        return any(text.startswith(words) for text in report.get(place, []))

    for module, line in machine.spun:
        text = writer.sources[module][line - 1].strip()
        is_problem = text in ENDLESS_LOOPS or text.startswith("async")
        if not says((module, line), "loop:", "loop:" if is_problem else "note:"):
            yield f"{module}:{line}: this loop went around without a pause"
    yield from (f"{place}: this blocked" for place in machine.blocked if not says(place, "blocking:"))
    yield from (f"{place}: this led to a blocking call" for place in machine.blockers if says(place, "always", "sometimes", "never p"))
    yield from (f"{place}: this returned without a pause" for place in machine.unpaused if says(place, "always"))
    yield from (f"{place}: this paused" for place in machine.paused if says(place, "never pauses"))
    yield from (f"{place}: this begins with a pause" for place in writer.pausing_loops if says(place, "loop:", "note:"))
    for place in report:
        if says(place, "loop:", "note:", "blocking:") and writer.owners[place] not in writer.task_code():
            yield f"{place}: no task runs this"


def broken_chains(writer, chains):
    """A chain under a blocking call has to begin in a task, and go from each helper to one that it uses."""
    for chain in chains:
        names = ["event loop", *(writer.owners[place] for place in chain)]
        if not all(callee in {caller, *writer.callees[caller]} for caller, callee in itertools.pairwise(names)):
            yield f"{chain}: this isn't a chain of calls from a task"


def check_all(writers):
    """Returns what's said of each place, and the chains under the blocking calls, for each program."""
    homes = {}
    for number, writer in enumerate(writers):
        write({file: "\n".join(writer.sources[module]) + "\n" for module, file in FILES.items()}, str(number))
        homes.update({f"{number}/{file}": (number, module) for module, file in FILES.items()})

    report = check(*map(str, range(len(writers))), exit_code=1, timeout=None)
    assert "Imported, but not checked" not in report.stdout, report.summary
    reports, chains = [{} for _ in writers], [[] for _ in writers]
    for entry, text in [(row, row.verdict) for row in report.rows] + [(finding, finding.word + ":") for finding in report.findings]:
        number, module = homes[entry.file]
        reports[number].setdefault((module, entry.line), []).append(text)
    for finding in report.found("blocking"):
        chains[homes[finding.file][0]].append([(homes[call.file][1], call.line) for call in finding.calls])
    assert sum(len(chain) > 3 for each in chains for chain in each) > 100, "too few long chains were tried"
    return reports, chains


def main():
    # A generator that's left unfinished is closed as it's dropped, which has to happen at the same point in each run.
    gc.disable()
    sys.unraisablehook = lambda _: None

    writers = [Writer(random.Random(seed)) for seed in range(PROGRAM_COUNT)]
    failures, stalling_kinds = [], collections.Counter()
    for number, (writer, report, chains) in enumerate(zip(writers, *check_all(writers))):
        machine = Machine(writer.sources, random.Random(number))
        for _ in range(RUNS):
            machine.run()
        if found := [*complaints(writer, machine, report), *broken_chains(writer, chains)]:
            listing = [f"{module}:{at + 1:<3} {line}" for module in FILES for at, line in enumerate(writer.sources[module])]
            failures.append("\n".join([f"In program {number}:", *found, *listing]))
        stalling = {writer.owners[place] for place in machine.spun | machine.blocked}
        stalling_kinds.update(helper.kind for helper in writer.helpers if helper.name in stalling)

    assert_none(sorted(failures, key=len), f"{PROGRAM_COUNT} programs", shown=2)
    assert all(stalling_kinds[kind] >= 10 for kind in KINDS), f"too few stalls were tried: {stalling_kinds}"


main()
