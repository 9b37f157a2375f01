#!/usr/bin/env python3
"""Runs random programs with every choice, times their hold-ups, and compares those with the report.

No hold-up may be understated. A plain program has no `try`, `with` or generator, so Python can take
every route that the check can. Its lengths have to be exact, and so do its chains of calls.
"""
import asyncio
import builtins
import random
import sys
import types

from harness import check_files

PROGRAM_COUNT = 600
FUNCTION_COUNT = 2
MOST_RUNS = 500
LIMIT = 100


class Writer:
    def __init__(self, rng, is_plain):
        self.rng, self.is_plain = rng, is_plain
        self.lines = ["import asyncio, contextlib, time; coin = 0", "def click():", "    " + self.nap()]
        if not is_plain:
            self.lines += ["def items():", "    for _ in 1, 2:", "        " + self.nap(), "        yield", "    " + self.nap()]
            self.lines += ["@contextlib.contextmanager", "def valve():", "    try: yield", "    finally: " + self.nap()]
        for self.function in range(FUNCTION_COUNT):
            self.write_block(f"async def f{self.function}():", 0, False)

    def nap(self):
        return f"time.sleep_ms({self.rng.randint(1, 99)})"

    def write_block(self, header, depth, is_in_loop):
        self.lines.append("    " * depth + header)
        for _ in range(self.rng.randint(1, 2 if depth else 3)):
            self.write_statement(depth + 1, is_in_loop)

    def write_statement(self, depth, is_in_loop):
        choose, indent, count = self.rng.choice, "    " * depth, self.rng.randint(1, 3)
        kinds = ["simple"] * 2 * depth**2 + ["if", "for", "while"] + ([] if self.is_plain else ["try", "try", "other"])
        kind = choose(kinds) if depth <= 3 else "simple"
        if kind == "if":
            self.write_block("if coin:", depth, is_in_loop)
        elif kind == "for":
            # The check takes it that any lap may be the last.
            self.write_block(f"for _ in range({count}):", depth, True)
        elif kind == "while":
            name = f"laps{len(self.lines)}"
            self.lines.append(f"{indent}{name} = Laps({count})")
            self.write_block(f"while {name}:  # stallcheck: {count} laps", depth, True)
        elif kind == "try":
            self.write_block("try:", depth, is_in_loop)
            self.write_block(choose(["except Exception:", "except asyncio.CancelledError:", "except:", "finally:"]), depth, is_in_loop)
        elif kind == "other":
            self.write_block(choose(["with valve():", "for _ in items():  # stallcheck: 2 laps"]), depth, is_in_loop)
        else:
            waits = ["await asyncio.sleep(0)", "await maybe()"] + [f"await f{earlier}()" for earlier in range(self.function)]
            jumps = ["return"] + ["raise OSError"] * (not self.is_plain) + ["break", "continue"] * is_in_loop
            self.lines.append(indent + choose([self.nap(), "click()", choose(waits), choose(waits), "if coin: " + choose(jumps)]))
        if kind in ("if", "for", "while") and choose([True, False, False]):
            self.write_block("else:", depth, is_in_loop)


class Laps:
    """Is true for as long as the choices say, but keeps the promise."""

    def __init__(self, machine, count):
        self.machine, self.count, self.starts = machine, count, []

    def __bool__(self):
        # Two more laps in all leave room for a pause and a whole count after it.
        self.starts.append(self.machine.pauses)
        is_allowed = self.starts.count(self.machine.pauses) <= self.count and len(self.starts) <= self.count + 2
        return is_allowed and self.machine.toss()


class Machine(dict):
    """Is a program's globals. `longest` has the longest hold-up for each chain of lines to a sleep."""

    def __init__(self, writer):
        self.is_plain, self.rng, self.longest = writer.is_plain, writer.rng, {}
        exec(compile("\n".join(writer.lines), "sample", "exec"), self)
        del self["coin"]
        self.update(time=types.SimpleNamespace(sleep_ms=self.sleep), maybe=self.maybe, range=self.range)
        self.update(Laps=lambda count: Laps(self, count))

    def __missing__(self, name):
        return self.toss() if name == "coin" else getattr(builtins, name)

    def toss(self):
        self.tosses.append(len(self.tosses) < len(self.given) and self.given[len(self.tosses)])
        return self.tosses[-1]

    def fails(self):
        return not self.is_plain and self.toss() and self.toss()

    def range(self, count):
        while count > 1 and self.toss():
            count -= 1
        return range(count)

    async def maybe(self):
        if self.toss():
            await asyncio.sleep(0)

    def sleep(self, milliseconds):
        frame, chain = sys._getframe(1), ()
        while frame:
            chain = (frame.f_lineno,) * (frame.f_code.co_filename == "sample") + chain
            frame = frame.f_back
        self.sleeps.append((chain, milliseconds))
        if self.fails():
            raise OSError

    def run(self, name, given):
        self.given, self.tosses, self.pauses = given, [], 0
        coroutine, is_running = self[name](), True
        while is_running:
            self.sleeps = []
            try:
                coroutine.throw(asyncio.CancelledError) if self.pauses and self.fails() else coroutine.send(None)
            except (StopIteration, OSError, asyncio.CancelledError):
                is_running = False
            self.pauses += 1
            length = sum(milliseconds for _, milliseconds in self.sleeps)
            for chain, _ in self.sleeps:
                self.longest[chain] = max(self.longest.get(chain, 0), length)

    def run_every_way(self, name):
        """Returns false if there are too many ways, after trying some more at random."""
        given = []
        for _ in range(MOST_RUNS):
            self.run(name, given)
            if all(self.tosses):
                return True
            given = self.tosses[: -1 - self.tosses[::-1].index(False)] + [True]
        for _ in range(MOST_RUNS // 5):
            self.run(name, self.rng.choices([True, False], k=100))
        return False


def blocking_calls(report):
    """Returns the finding for each file and line."""
    return {(each.file, each.line): each for each in report.findings if each.message.startswith("time.sleep_ms ")}


def chain_of(finding):
    return tuple(call.line for call in finding.calls)


def compare(file, writer, timed, untimed):
    """Returns how many lengths were shown to be exact."""
    machine = Machine(writer)
    is_exact = all([machine.run_every_way(f"f{function}") for function in range(FUNCTION_COUNT)]) and writer.is_plain
    lines = {chain[-1] for chain in machine.longest}
    for line in lines:
        real = max(length for chain, length in machine.longest.items() if chain[-1] == line)
        call = timed[file, line]
        chain, usual = chain_of(call), chain_of(untimed[file, line])
        context = f"{file}:{line} really takes {real} ms, and {call.message}\n" + "\n".join(writer.lines)
        assert call.hold_up is not None and call.hold_up.is_integer(), context
        assert call.hold_up >= real and call.word == ("note" if call.hold_up <= LIMIT else "blocking"), context
        if is_exact:
            assert call.hold_up == real == machine.longest.get(chain), context
            assert chain == usual or machine.longest[usual] < real, context
    return len(lines) * is_exact


def main():
    writers = {f"sample{seed}.py": Writer(random.Random(seed), seed % 2 == 0) for seed in range(PROGRAM_COUNT)}
    sources = {file: "\n".join(writer.lines) + "\n" for file, writer in writers.items()}
    reports = [check_files(sources, *options, exit_code=1) for options in [["--limit", str(LIMIT)], []]]

    with_limit, without = [sorted((each.file, each.line) for each in report.findings) for report in reports]
    assert with_limit == without, "the limit hid a finding"
    timed, untimed = map(blocking_calls, reports)
    exact = sum(compare(file, writer, timed, untimed) for file, writer in writers.items())
    assert exact > PROGRAM_COUNT / 2, "too few programs were run in every way"
    print(f"{exact} hold-ups were exact, and none was understated")


main()
