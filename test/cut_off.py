#!/usr/bin/env python3
"""Checks random programs whose helpers create tasks, and runs each in Python with every choice.

A task has to be reported if there's a chain of calls to it that no run follows with a wait, and the
chain under a report has to be the shortest of those.
"""
import builtins
import os
import random
import re
import subprocess
import sys
import types
from concurrent.futures import ThreadPoolExecutor

PROGRAM_COUNT = 200
HELPER_COUNT = 4
MOST_TOSSES = 12


class Writer:
    def __init__(self, rng):
        self.rng, self.lines, self.calls = rng, ["import asyncio; coin = 0", "async def job(): pass"], []
        for number in range(HELPER_COUNT):
            kind = rng.choice(["function", "coroutine", "constructor"])
            self.is_async = kind == "coroutine"
            if kind == "constructor":
                self.lines.append(f"class f{number}:")
                self.write_block("def __init__(self):", 1, 1)
            else:
                self.write_block("async " * self.is_async + f"def f{number}():", 0, 1)
            self.calls.append("await " * self.is_async + f"f{number}()")
        self.is_async = True
        self.write_block("async def main():", 0, 1)
        self.source = "\n".join([*self.lines, "asyncio.run(main())\n"])

    def write_block(self, header, indent, nesting, first=()):
        self.lines += [" " * indent + header, *(" " * (indent + 1) + line for line in first)]
        for _ in range(self.rng.randint(1, 2)):
            self.write_statement(indent + 1, nesting)

    def write_statement(self, indent, nesting):
        kind = self.rng.choice(["simple", "simple", "if", "try"]) if nesting else "simple"
        if kind == "if":
            self.write_block("if coin:", indent, nesting - 1)
        elif kind == "try":
            self.write_block("try:", indent, nesting - 1, first=["risky()"])
            self.write_block(self.rng.choice(["except Exception:", "finally:"]), indent, nesting - 1)
        else:
            lines = ["asyncio.create_task(job())", "await asyncio.sleep(0)", "risky()", "if coin: return", *self.calls * 2]
            self.lines.append(" " * indent + self.rng.choice([each for each in lines if self.is_async or "await" not in each]))


class Machine(dict):
    """Is a program's globals. A chain is the lines from main's down to the one that creates a task."""

    def __init__(self, source):
        self.created, self.started = set(), set()
        exec(compile(source.removesuffix("asyncio.run(main())\n"), "sample", "exec"), self)
        del self["coin"]
        self.update(asyncio=types.SimpleNamespace(create_task=self.create_task, sleep=self.sleep), risky=self.risky)

    def __missing__(self, name):
        return self.toss() if name == "coin" else getattr(builtins, name)

    def toss(self):
        self.tosses.append(len(self.tosses) < len(self.given) and self.given[len(self.tosses)])
        return self.tosses[-1]

    def risky(self):
        if self.toss():
            raise OSError

    def create_task(self, coroutine):
        coroutine.close()
        chain, frame = (), sys._getframe(1)
        while frame.f_code.co_filename == "sample":
            chain, frame = (frame.f_lineno, *chain), frame.f_back
        self.created.add(chain)
        self.waiting.add(chain)

    async def sleep(self, seconds):
        self.started |= self.waiting

    def run_every_way(self):
        """Returns False if there are too many ways."""
        pending = [[]]
        while pending:
            self.given, self.tosses, self.waiting = pending.pop(), [], set()
            try:
                self["main"]().send(None)
            except (StopIteration, OSError):
                pass
            if len(self.tosses) > MOST_TOSSES:
                return False
            pending += [self.tosses[:at] + [True] for at in range(len(self.given), len(self.tosses))]
        return True


def reported_chains(number, source):
    """Each program has a run of its own, since the checker looks for just one main."""
    with open(f"tasks{number}.py", "w") as out:
        out.write(source)
    result = subprocess.run([os.environ["PROGRAM"], f"tasks{number}.py"], capture_output=True, text=True)
    assert result.returncode in (0, 1), result.stderr
    reports = re.findall(r"never started: main doesn't pause .* ends with main\n((?: .*\n)+)", result.stdout)
    return [tuple(int(line) for line in re.findall(r"\.py:(\d+), in", rows)) for rows in reports]


def main():
    rng, programs = random.Random(0), []
    while len(programs) < PROGRAM_COUNT:
        source = Writer(rng).source
        machine = Machine(source)
        if machine.run_every_way() and machine.created:
            programs.append((source, machine.created - machine.started))
    assert sum(any(len(chain) > 2 for chain in cut_off) for _, cut_off in programs) > 20, "too few deep chains"

    with ThreadPoolExecutor(4) as pool:
        reports = list(pool.map(reported_chains, range(PROGRAM_COUNT), [source for source, _ in programs]))
    complaints = [
        f"The chains that are cut off are {sorted(cut_off)}, and those reported are {chains}, in:\n{source}"
        for (source, cut_off), chains in zip(programs, reports)
        if [chain[-1] for chain in chains] != sorted({chain[-1] for chain in cut_off}) or not cut_off.issuperset(chains)
        or any(other[-1] == chain[-1] and len(other) < len(chain) for chain in chains for other in cut_off)
    ]
    assert not complaints, "\n".join([*complaints[:3], f"{len(complaints)} of {PROGRAM_COUNT} programs were misjudged"])


main()
