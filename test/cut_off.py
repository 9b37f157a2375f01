#!/usr/bin/env python3
"""Checks random programs whose helpers create tasks, and runs each in Python with every choice.

A task has to be reported if there's a chain of calls to it that no run follows with a wait, and the
chain under a report has to be the shortest of those. Some programs do it all from their top level,
where running the event loop takes the place of a wait.
"""
import builtins
import contextlib
import random
import sys
import types

from harness import assert_none, check_files, side_by_side

PROGRAM_COUNT = 400
HELPER_COUNT = 4
MOST_TOSSES = 12
RUN = "asyncio.run(job())"
CUT_OFF = [
    "main doesn't pause after creating this task, and the event loop ends with main",
    "this task is created after the event loop's last run",
]


class Writer:
    def __init__(self, rng):
        self.rng, self.lines, self.calls = rng, ["import asyncio; coin = 0", "async def job(): pass"], []
        self.has_main, self.can_return = rng.random() < 0.5, True
        for number in range(HELPER_COUNT):
            kind = rng.choice(["function", "constructor"] + ["coroutine"] * self.has_main)
            self.is_async = kind == "coroutine"
            if kind == "constructor":
                self.lines.append(f"class f{number}:")
                self.write_block("def __init__(self):", 1, 1)
            else:
                self.write_block("async " * self.is_async + f"def f{number}():", 0, 1)
            self.calls.append("await " * self.is_async + f"f{number}()")
        self.is_async = self.can_return = self.has_main
        if self.has_main:
            self.write_block("async def main():", 0, 1)
        self.startup_line = len(self.lines)
        if self.has_main:
            self.lines += [RUN] * rng.randint(0, 1) + ["asyncio.run(main())"]
        else:
            self.write_block("if True:", 0, 1, first=[RUN])
        self.source = "\n".join([*self.lines, ""])

    def write_block(self, header, indent, nesting, first=()):
        self.lines += [" " * indent + header, *(" " * (indent + 1) + line for line in first)]
        for _ in range(self.rng.randint(1, 2)):
            self.write_statement(indent + 1, nesting)

    def write_statement(self, indent, nesting):
        kind = self.rng.choice(["simple", "simple", "if", "try"]) if nesting else "simple"
        if kind == "if":
            self.write_block("if coin:", indent, nesting - 1)
        elif kind == "try":
            self.write_block("try:", indent, nesting - 1, first=["risky()"])
            self.write_block(self.rng.choice(["except Exception:", "finally:"]), indent, nesting - 1)
        else:
            wait = "await asyncio.sleep(0)" if self.has_main else RUN
            lines = ["asyncio.create_task(job())", wait, "risky()", *["if coin: return"] * self.can_return, *self.calls * 2]
            self.lines.append(" " * indent + self.rng.choice([each for each in lines if self.is_async or "await" not in each]))


class Machine(dict):
    """Is a program's globals. A chain is the lines from main's, or the top level's, down to the one that creates a task."""

    def __init__(self, writer):
        self.created, self.started = set(), set()
        definitions, startup = writer.lines[:writer.startup_line], writer.lines[writer.startup_line:]
        exec(compile("\n".join(definitions), "sample", "exec"), self)
        self.startup = compile("\n".join([""] * len(definitions) + startup), "sample", "exec")
        del self["coin"]
        self.update(asyncio=types.SimpleNamespace(create_task=self.create_task, sleep=self.sleep, run=self.run), risky=self.risky)

    def __missing__(self, name):
        return self.toss() if name == "coin" else getattr(builtins, name)

    def toss(self):
        self.tosses.append(len(self.tosses) < len(self.given) and self.given[len(self.tosses)])
        return self.tosses[-1]

    def risky(self):
        if self.toss():
            raise OSError

    def create_task(self, coroutine):
        coroutine.close()
        chain, frame = (), sys._getframe(1)
        while frame.f_code.co_filename == "sample":
            chain, frame = (frame.f_lineno, *chain), frame.f_back
        self.created.add(chain)
        self.waiting.add(chain)

    async def sleep(self, seconds):
        self.started |= self.waiting

    def run(self, coroutine):
        self.started |= self.waiting
        with contextlib.suppress(StopIteration):
            coroutine.send(None)

    def run_every_way(self):
        """Returns False if there are too many ways."""
        pending = [[]]
        while pending:
            self.given, self.tosses, self.waiting = pending.pop(), [], set()
            with contextlib.suppress(OSError):
                exec(self.startup, self)
            if len(self.tosses) > MOST_TOSSES:
                return False
            pending += [self.tosses[:at] + [True] for at in range(len(self.given), len(self.tosses))]
        return True


def reported_chains(number, source):
    """Each program is checked by itself, as hers would be."""
    tasks = check_files({f"tasks{number}.py": source}).found("never started")
    return [tuple(call.line for call in task.calls) for task in tasks if task.message in CUT_OFF]


def main():
    rng, programs = random.Random(0), []
    while len(programs) < PROGRAM_COUNT:
        writer = Writer(rng)
        machine = Machine(writer)
        if machine.run_every_way() and machine.created:
            programs.append((writer.source, machine.created - machine.started))
    assert sum(any(len(chain) > 2 for chain in cut_off) for _, cut_off in programs) > 20, "too few deep chains"

    reports = side_by_side(reported_chains, range(PROGRAM_COUNT), [source for source, _ in programs])
    complaints = [
        f"The chains that are cut off are {sorted(cut_off)}, and those reported are {chains}, in:\n{source}"
        for (source, cut_off), chains in zip(programs, reports)
        if [chain[-1] for chain in chains] != sorted({chain[-1] for chain in cut_off}) or not cut_off.issuperset(chains)
        or any(other[-1] == chain[-1] and len(other) < len(chain) for chain in chains for other in cut_off)
    ]
    assert_none(complaints, f"{PROGRAM_COUNT} programs", shown=3)


main()
