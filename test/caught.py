#!/usr/bin/env python3
"""Raises each kind of exception in a loop, through each kind of inner handler, to each outer one.

Each loop that froze the other tasks has to be reported, and no hold-up may be understated. If the
inner handler pauses for any Exception, a loop that a cancel or an exit leaves mustn't be reported.
"""
import asyncio
import itertools
from types import SimpleNamespace

from harness import assert_none, check_files

# `|` ends a line.
HEADER = """\
import asyncio, concurrent.futures, contextlib, socket, sys, time
from sys import exit as stop
class Late(asyncio.TimeoutError): pass
class Later(Late): pass
class Slow(TimeoutError): pass
class Halt(BaseException): pass
class Dropped(asyncio.CancelledError): pass
STOPS = (SystemExit, Halt, asyncio.CancelledError)
def throw(error): raise error
@contextlib.asynccontextmanager|async def valve():| try: yield| except Exception: pass| await asyncio.sleep(0)
"""
CANCELED = "it = asyncio.create_task(asyncio.sleep(9)); it.cancel()"

# Each has the lines that make `it`, and the line that raises.
TIMEOUTS = [
    *(("it = 0", f"raise {error}") for error in [
        "TimeoutError", "Late()", "Later", "Slow('no sensor')", "socket.timeout",
        "asyncio.exceptions.TimeoutError()", "concurrent.futures.TimeoutError",
    ]),
    ("it = TimeoutError()", "throw(it)"),
    ("try: await asyncio.wait_for(asyncio.sleep(9), 0)| except asyncio.TimeoutError as error: it = error", "raise it"),
    ("it, other = socket.socketpair(); it.settimeout(1e-6)", "it.recv(1)  # stallcheck: 0 ms"),
]
OTHERS = [
    *(("it = 0", line) for line in [
        "sys.exit()", "stop(1)", "raise SystemExit", "raise KeyboardInterrupt", "raise Halt()",
        "raise Dropped", "raise asyncio.CancelledError", "[throw(Halt) for _ in 'a']",
    ]),
    *((CANCELED, line) for line in ["await it", "await asyncio.shield(it)", "it.result()"]),
    ("it = asyncio.get_event_loop().create_future(); it.cancel()", "await it"),
]

# These may be reported without freezing here, since another Python's `wait_for` doesn't pause, and any task may be canceled.
DOUBTFUL = [
    (CANCELED, "await asyncio.wait_for(it, 1)"),
    ("async def halt(): raise Halt| it = asyncio.create_task(halt())", "await it"),
]
PAUSING = [
    "try: LINE| except Exception: pass",
    "try: LINE| except Exception: pass| finally: pass",
    "try:|  try: LINE|  except: raise| except Exception: pass",
    "try:|  try: LINE|  except BaseException as error: raise error| except (OSError, Exception): pass",
    "with contextlib.suppress(KeyError):|  try: LINE|  except Exception: pass",
]
INNER = PAUSING + ["LINE", "try: LINE| except KeyError: pass", "async with valve(): LINE"]
OUTER = [
    *(f"try: await step(it)|  except {classes}: time.sleep(2)" for classes in [
        "", "BaseException", "Exception", "OSError", "SystemExit", "KeyboardInterrupt", "Halt", "STOPS",
        "asyncio.TimeoutError", "asyncio.CancelledError",
    ]),
    *(f"with contextlib.suppress({classes}): await step(it)" for classes in ["OSError", "*STOPS"]),
]


def write_program(setup, line, inner, outer, loop):
    step = f"async def step(it):| {inner.replace('LINE', 'time.sleep(1); ' + line)}| await asyncio.sleep(0)"
    task = f"async def task(lap):| {setup}| for _ in range(3): await asyncio.sleep(0)| {loop} lap():|  {outer}"
    return f"{HEADER}{step}|{task}|".replace("|", "\n")


async def run(source):
    """Returns whether a lap ended with no turn for the others, and how many seconds that lap slept for."""
    names, turns, laps, sleeps = {}, [], [], []

    def lap():
        laps.append(len(turns))
        asyncio.get_running_loop().call_soon(turns.append, None)
        return len(laps) == 1

    exec(source, names)
    names["time"] = SimpleNamespace(sleep=lambda seconds: turns or sleeps.append(seconds))
    try:
        await names["task"](lap)
    except BaseException:
        pass
    return laps == [0, 0], sum(sleeps)


def check_cases(cases, loop, *options):
    """The cases share a source of exceptions, since one raise can count for the whole program."""
    return check_files({f"{at}.py": write_program(*case, loop) for at, case in enumerate(cases)}, *options, exit_code=1)


wrong, frozen_count, count = [], 0, 0
for source in TIMEOUTS + OTHERS + DOUBTFUL:
    cases = [(*source, *guards) for guards in itertools.product(INNER, OUTER)]
    loops = check_cases(cases, "while").files("loop")
    calls = check_cases(cases, "if", "--limit", "0").found("blocking")
    hold_ups = {call.file: call.hold_up for call in reversed(calls) if call.message.startswith("time.sleep ") and call.hold_up is not None}
    for at, case in enumerate(cases):
        is_frozen, seconds = asyncio.run(run(write_program(*case, "while")))
        count, frozen_count = count + 1, frozen_count + is_frozen
        if is_frozen and f"{at}.py" not in loops:
            wrong.append(f"This freezes, but passes: {case}")
        if f"{at}.py" in loops and not is_frozen and source in OTHERS and case[2] in PAUSING:
            wrong.append(f"This doesn't freeze, but is reported: {case}")
        if hold_ups[f"{at}.py"] < seconds * 1000:
            wrong.append(f"This hold-up is understated: {case}")
assert_none(wrong, f"{count} loops")
assert frozen_count > count / 5, "too few loops froze"
