#!/usr/bin/env python3
"""Runs loops that use one thing again and again, in each way of carrying on after an exception.

The thing may have finished, failed or been canceled by then. Each loop that froze the other tasks
has to be reported. One that only uses a new sleep or generator mustn't be.
"""
import asyncio
import itertools

from harness import assert_none, check_files

LAPS = 4

# `|` ends a line.
HEADER = """\
import asyncio, contextlib
async def finish(): await asyncio.sleep(0)
async def fail(): raise OSError
async def time_out(): await asyncio.wait_for(asyncio.sleep(1), 0)
async def ticks(): await asyncio.sleep(0); yield; await asyncio.sleep(0)
async def join(job): await job
@contextlib.contextmanager|def catching():| try: yield| except BaseException: pass
@contextlib.contextmanager|def suppressing():| with contextlib.suppress(BaseException): yield
@contextlib.contextmanager|def relaying():| with suppressing(): yield
@contextlib.contextmanager|def returning():| try: yield| finally: return
"""
JOBS = [
    "it = asyncio.create_task(finish())",
    "it = asyncio.create_task(fail())",
    "it = asyncio.create_task(time_out())",
    "it = asyncio.create_task(finish()); it.cancel()",
    "it = asyncio.gather(finish()); it.cancel()",
]
WAITS = ["await it", "await join(it)", "await asyncio.wait_for(it, 5)", "await asyncio.gather(it)"]
USES = [
    *itertools.product(JOBS, WAITS + [wait + "; await asyncio.sleep(0)" for wait in WAITS]),
    ("it = ticks()", "async for _ in it: pass"),
    ("it = ticks()", "[_ async for _ in it]"),
    ("kept = ticks(); it = lambda: kept", "async for _ in it(): pass"),
]
FRESH_USES = [("", "await asyncio.sleep(0)"), ("", "await finish()"), ("", "async for _ in ticks(): pass")]
GUARDS = [
    "USE",
    *(f"try:| USE|except {error}: pass" for error in ["asyncio.CancelledError", "asyncio.TimeoutError", "OSError"]),
    *(f"with {manager}():| USE" for manager in ["catching", "suppressing", "relaying", "returning"]),
]


def write_program(setup, use, guard):
    body = guard.replace("USE", use).replace("|", "|  ")
    return f"{HEADER}async def task(lap):| {setup}| while True:|  if lap(): break|  {body}|".replace("|", "\n")


async def freezes(source):
    """Whether two laps began with no turn for the others between them."""
    names, turns, laps, loop = {}, [], [], asyncio.get_running_loop()

    def lap():
        laps.append(len(turns))
        loop.call_soon(turns.append, None)
        return len(laps) > LAPS

    exec(source, names)
    await asyncio.gather(names["task"](lap), return_exceptions=True)
    return len(set(laps)) < len(laps)


async def main():
    cases = list(itertools.product(USES + FRESH_USES, GUARDS))
    sources = {f"loop{at}.py": write_program(*use, guard) for at, (use, guard) in enumerate(cases)}
    reported = check_files(sources, exit_code=1).files("loop")

    complaints, frozen_count = [], 0
    for (file, source), (use, guard) in zip(sources.items(), cases):
        is_frozen = await freezes(source)
        frozen_count += is_frozen
        if is_frozen and file not in reported:
            complaints.append(f"This freezes, but passes: {use} in {guard!r}")
        if use in FRESH_USES and file in reported:
            complaints.append(f"This always pauses, but is reported: {use} in {guard!r}")
    assert_none(complaints, f"{len(cases)} loops")
    assert frozen_count > len(cases) / 3, "too few loops froze"


asyncio.run(main())
