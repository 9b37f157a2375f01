#!/usr/bin/env python3
"""Runs the built program on inputs that are far longer and deeper than a balcony's."""
import asyncio
import os

from harness import check, write

DEPTH = 10_000


def output_for(path, exit_code, options=()):
    return check(*options, path, exit_code=exit_code, timeout=120).stdout


def check_lines(name, lines, exit_code=1, options=()):
    write({name: "\n".join(["import asyncio, time", *lines]) + "\n"})
    return output_for(name, exit_code, options)


chain = [f"def f{n}(nap): f{n - 1}(nap)" for n in range(1, DEPTH)]
report = check_lines("calls.py", ["def f0(nap): nap(1)", *chain, f"async def task(): f{DEPTH - 1}(time.sleep)"])
assert "calls.py:2: blocking: time.sleep" in report and report.count(", in f") == DEPTH

start = ["async def job(): pass", "def f0(_): asyncio.create_task(job())", *chain]
report = check_lines("tasks.py", [*start, f"async def main(): f{DEPTH - 1}(0)", "asyncio.run(main())"])
assert "tasks.py:3: never started: main" in report and report.count(", in f") == DEPTH

# Each helper awaits the next twice, so a circuit that was written out in full would never end.
chain = [f"async def f{n}(): await f{n + 1}(); await f{n + 1}()" for n in range(DEPTH)]
task = ["async def task():", "  while True: await f0()", *chain]
report = check_lines("awaits.py", [*task, f"async def f{DEPTH}(): x and await asyncio.sleep(0)"])
assert report.count("  How f") == DEPTH + 1
check_lines("awaits.py", [*task, f"async def f{DEPTH}(): await asyncio.sleep(0)"], exit_code=0)

# One sleep is awaited at the end of them all, and then each helper makes and keeps its own.
assert "awaited before" in check_lines("kept.py", [*task, f"async def f{DEPTH}(): await tick", "tick = asyncio.sleep(1)"])
chain = [f"async def f{n}(): tick = asyncio.sleep(1); await tick; await f{n + 1}()" for n in range(DEPTH)]
check_lines("fresh.py", [*task[:2], *chain], exit_code=0)

records = [f"@dataclass\nclass R{n}: inner: object\nr{n} = R{n}(partial(lambda it: it.inner(), r{n - 1}))" for n in range(1, DEPTH)]
start = ["from dataclasses import dataclass; from functools import partial", "@dataclass\nclass R0: inner: object", "r0 = R0(input)"]
assert "blocking: input" in check_lines("records.py", [*start, *records, f"async def task(): r{DEPTH - 1}.inner()"])
tangle = [start[0], "f = time.sleep", *["f = partial(f)"] * 100, "async def task(): f(1)"]
assert "blocking: time.sleep" in check_lines("partials.py", tangle)

loop = ["async def task():", " while True:"]
branches = ["  if x: await asyncio.sleep(0)", *["  elif x: await asyncio.sleep(0)"] * 900]
assert check_lines("branches.py", loop + branches).count("<- false") == 901
cases = ["  match x:", *[f"   case {n}: await asyncio.sleep(0)" for n in range(DEPTH)]]
assert check_lines("cases.py", loop + cases).count("<- false") == DEPTH
assert "1 problem" in check_lines("sum.py", [*loop, "  x = x" + " + x" * 2900])
assert f"{DEPTH:,} problems" in check_lines("loops.py", ["async def task():", *[" while x: pass"] * DEPTH])
nested = [f" x{n} = 1\n def g{n}(): return x{n}" for n in range(DEPTH)]
assert check_lines("nested.py", ["async def task():", *nested], exit_code=0).count("task.g") == DEPTH

# Real code, which has most of Python's syntax in it.
assert "Queue.get" in output_for(os.path.dirname(asyncio.__file__), exit_code=1)

# Hold-ups through a deep chain of calls, one that doubles at each call, and many loops in a row.
LIMIT = ["--limit", "60000"]
chain = ["def f0(ms): time.sleep_ms(ms)", *[f"def f{n}(ms): f{n - 1}(ms)" for n in range(1, DEPTH)]]
task = ["async def task():", " f0(1)", " await asyncio.sleep(0)", f" for _ in range(60_000): f{DEPTH - 1}(1)"]
report = check_lines("deep.py", chain + task, 0, LIMIT)
assert "hold-up of 60000 ms" in report and report.count(", in f") == DEPTH
chain = ["def f0(): time.sleep_us(1)", *[f"def f{n}(): f{n - 1}(); f{n - 1}()" for n in range(1, DEPTH)]]
assert "of 68719476.736 ms" in check_lines("doubling.py", [*chain, "async def task(): f36()"], 1, LIMIT)
assert "with no known end" in check_lines("doubling.py", [*chain, f"async def task(): f{DEPTH - 1}()"], 1, LIMIT)
loops = [" while x: time.sleep_ms(2)  # stallcheck: 3 laps"] * DEPTH
assert check_lines("promises.py", ["async def task():", *loops], 0, LIMIT).count("of 60000 ms") == DEPTH
calls = [f" nap({n})" for n in range(DEPTH)]
assert "of 99990 ms" in check_lines("numbers.py", ["def nap(us): time.sleep_us(us)", "async def task():", *calls], 1, LIMIT)
assert "Longest hold-up" in output_for(os.path.dirname(asyncio.__file__), 1, LIMIT)

# A driver whose functions each start or call the next, with a demo that takes a short cut to the last.
chain = ["def f0(): time.sleep_ms(5)", *[f"def f{n}(): f{n - 1}()" for n in range(1, DEPTH)], f"async def t0(): f{DEPTH - 1}()"]
chain += [f"async def t{n}(): asyncio.create_task(t{n - 1}())" for n in range(1, DEPTH)]
write({"mine.py": f"import deep\nasync def task(): await deep.t{DEPTH - 1}()"})
demo = ["async def demo():", " while True: f0()"]
report = check_lines("lib/deep.py", chain + demo, 0, [*LIMIT, "--drivers", "lib", "mine.py"])
assert "Longest hold-up: 5 ms" in report and report.count(", in f") == DEPTH
