#!/usr/bin/env python3
"""Checks random programs, then really runs them with random choices, and compares the two.

In these programs every test is a coin toss, so any route that the checker reports can be taken.
"""
import builtins
import random
import sys
import types

from harness import check_files

PROGRAM_COUNT = 100
FUNCTION_COUNT = 4
USUAL_RUNS, MOST_RUNS = 100, 50_000


class Writer:
    def __init__(self, rng):
        self.rng, self.lines, self.loop_ends = rng, ["import asyncio, time; coin = again = Maybe = 0"], {}
        for self.function in range(FUNCTION_COUNT):
            self.write_block(f"async def f{self.function}():", 0, False)

    def write_block(self, header, depth, is_in_loop):
        self.lines.append("    " * depth + header)
        for _ in range(self.rng.randint(1, 2)):
            self.write_statement(depth + 1, is_in_loop)

    def write_statement(self, depth, is_in_loop):
        choose = self.rng.choice
        waits = ["await asyncio.sleep(0)"] + [f"await f{earlier}()" for earlier in range(self.function)]
        kind = choose(["simple", "if", "loop", "try"]) if depth <= 3 else "simple"
        if kind == "if":
            self.write_block(choose(["if coin:", "if not coin or coin:"]), depth, is_in_loop)
            if choose([True, False]):
                self.write_block("else:", depth, is_in_loop)
        elif kind == "loop":
            top = len(self.lines) + 1
            self.write_block("while again:", depth, True)
            self.loop_ends[top] = len(self.lines)
            if choose([True, False, False]):
                self.write_block("else:", depth, is_in_loop)
        elif kind == "try":
            self.write_block("try:", depth, is_in_loop)
            for header in choose([["except Exception:"], ["except Maybe:", "else:"], ["finally:"]]):
                self.write_block(header, depth, is_in_loop)
        else:
            jumps = ["return", "raise OSError"] + (["break", "continue"] if is_in_loop else [])
            others = ["risky()", "risky()", "time.sleep(0)", f"coin and {choose(waits)}", choose(jumps), choose(jumps)]
            self.lines.append("    " * depth + choose([choose(waits), choose(others)]))


class Machine(dict):
    """Is a program's globals, and records what the program does."""

    def __init__(self, writer, rng):
        self.writer, self.rng = writer, rng
        self.reached, self.laps, self.blocked, self.paused, self.unpaused = {}, {}, set(), set(), set()
        exec(compile("\n".join(writer.lines), "sample", "exec"), self)
        del self["coin"], self["again"], self["Maybe"]  # They're set for the checker, and `__missing__` answers here.
        self.update(time=types.SimpleNamespace(sleep=self.sleep), risky=self.risky)

    def __missing__(self, name):
        if name == "again":
            self.note_lap(sys._getframe(1))
        if name in ("coin", "again"):
            return self.toss()
        if name == "Maybe":
            return OSError if self.toss() else KeyError
        return getattr(builtins, name)

    def toss(self):
        """Repeats the given tosses first. Later ones are false in the end, so that every loop stops."""
        count = len(self.tosses)
        is_given = count < len(self.given)
        self.tosses.append(self.given[count] if is_given else count < len(self.given) + 60 and self.rng.random() < 0.5)
        return self.tosses[-1]

    def risky(self):
        if self.toss():
            raise OSError

    def sleep(self, seconds):
        self.blocked.add(sys._getframe(1).f_lineno)
        self.risky()

    def trace(self, frame, event, argument):
        if frame.f_code.co_filename != "sample":
            return None
        if event == "line":
            self.lines_since_pause.setdefault(frame, []).append(frame.f_lineno)
        return self.trace

    def note_lap(self, frame):
        """Is called as a loop's test runs. A line event won't do, since leaving a `finally` makes one too."""
        top, lines = frame.f_lineno, self.lines_since_pause[frame]
        self.reached.setdefault(top, (self.name, list(self.tosses)))
        if top in lines[:-1]:
            lap = lines[len(lines) - 2 - lines[:-1][::-1].index(top):]
            if all(top <= line <= self.writer.loop_ends[top] for line in lap):
                self.laps.setdefault(top, set()).add(self.statements(lap))

    def statements(self, lines):
        """Python also passes the handlers that don't match, which a circuit doesn't show."""
        return frozenset(line for line in lines if "except" not in self.writer.lines[line - 1])

    def run(self, name, given=()):
        self.name, self.given, self.tosses, self.lines_since_pause = name, given, [], {}
        coroutine, has_paused = self[name](), False
        sys.settrace(self.trace)
        try:
            while True:
                coroutine.send(None)
                has_paused, self.lines_since_pause = True, {}
                self.paused.add(name)
        except StopIteration:
            if not has_paused:
                self.unpaused.add(name)
        except OSError:
            pass
        finally:
            sys.settrace(None)


def compare(file, writer, report):
    """Returns how many of the reported circuits were really taken."""
    circuits = {loop.line: loop.circuit for loop in report.found("loop") if loop.file == file}
    machine = Machine(writer, random.Random(file))
    for _ in range(USUAL_RUNS):
        for function in range(FUNCTION_COUNT):
            machine.run(f"f{function}")

    taken = 0
    for top, circuit in circuits.items():
        assert circuit[0] == circuit[-1] == top, f"{file}:{top}: the circuit isn't closed"
        if top in machine.reached:
            runs = 0
            while machine.statements(circuit) not in machine.laps.get(top, ()):
                assert (runs := runs + 1) < MOST_RUNS, f"{file}:{top}: Python never took this circuit"
                machine.run(*machine.reached[top])
            taken += 1

    blocking = {call.line for call in report.found("blocking") if call.file == file}
    assert machine.laps.keys() <= circuits.keys(), f"{file}: a loop went around unreported"
    assert machine.blocked <= blocking, f"{file}: a blocking call wasn't reported"
    belied = {"always pauses": machine.unpaused, "never pauses": machine.paused}
    for row in report.rows:
        assert row.file != file or row.name not in belied.get(row.verdict, ()), f"{file}: {row.name}"
    return taken


def main():
    writers = {f"sample{seed}.py": Writer(random.Random(seed)) for seed in range(PROGRAM_COUNT)}
    report = check_files({file: "\n".join(writer.lines) + "\n" for file, writer in writers.items()}, exit_code=1)
    taken = sum(compare(file, writer, report) for file, writer in writers.items())
    assert taken > PROGRAM_COUNT, "too few circuits were tried"
    print(f"Python took {taken} of the reported circuits")


main()
