#!/usr/bin/env python3
"""Checks random programs in which a coroutine is made, passed from hand to hand, and then started or dropped.

Each such trip is really run, and has to be reported just if Python warns that it was never awaited.
"""
import asyncio
import contextlib
import gc
import io
import random
import re
import warnings
from concurrent.futures import ThreadPoolExecutor

from harness import assert_none, check_files

PROGRAM_COUNT = 300
TRIPS_PER_PROGRAM = 6
MOST_HANDS = 3

# A program's trips share these, so that one caller's `await` could be taken to excuse another.
SHARED = """\
import asyncio, itertools
yes = 1
async def water(): pass
async def is_dry(zone): pass
class Pump:
 async def run(self): pass
 def later(self): return self.run()
def returned(): return water()
def relayed(): return returned()
async def promised(): return asyncio.sleep(0)
anonymous = lambda: water()
def chosen(): return water() if yes else asyncio.sleep(0)
def fallen_back(): return None or water()
def named():
 job = water()
 same = job
 return same
"""
SOURCES = [
    "water()", "Pump().run()", "asyncio.sleep(0)", "asyncio.Lock().acquire()", "asyncio.Queue().put(1)",
    "Pump().later()", "returned()", "relayed()", "(await promised())", "anonymous()",
    "chosen()", "fallen_back()", "named()",
    "list(map(is_dry, [1]))[0]", "[*map(asyncio.sleep, [0])][0]", "next(map(lambda _: water(), [1]))",
]

# Each has its definitions, its statements and its expression, where `|` ends a line. IT is the
# coroutine, and each use gets its own names in place of the Ns.
HANDS = [
    ("", "vN = IT", "vN"),
    ("", "vN = wN = IT", "wN"),
    ("", "vN, wN = IT, 1", "vN"),
    ("", "", "(vN := IT)"),
    ("", "", "(IT if yes else None)"),
    ("", "", "(None or IT)"),
    ("", "", "asyncio.wait_for(IT, 5)"),
    ("", "vN = [IT]", "vN[0]"),
    ("", "vN = []|vN.append(IT)", "vN.pop()"),
    ("", "vN = {}|vN['job'] = IT", "vN.get('job')"),
    ("", "wN = (IT,)|[vN] = [each for each in wN]", "vN"),
    ("", "for vN in list([IT]): pass", "vN"),
    ("", "vN = IT", "(lambda: vN)()"),
    ("class CN: pass", "vN = CN()|vN.job = IT", "vN.job"),
    ("class CN:| def __init__(self, job): self.job = job", "", "CN(IT).job"),
    ("class CN:| def __init__(self, job): self.job = job| def get(self): return self.job", "", "CN(IT).get()"),
    ("def fN(job):| global vN| vN = job", "fN(IT)", "vN"),
    ("def fN(job): return job", "", "fN(IT)"),
    ("def fN(*, job=None): return job", "", "fN(job=IT)"),
    ("async def fN(job): return job", "", "(await fN(IT))"),
    ("def fN(*jobs): return jobs[0]", "", "fN(IT)"),
    ("def fN(**jobs): return jobs['job']", "", "fN(job=IT)"),
    ("def fN(job): return job", "", "fN(*[IT])"),
    ("def fN(job): yield job", "for vN in fN(IT): pass", "vN"),
    ("", "", "next(iter([IT]))"),
    ("", "", "max([IT])"),
    ("", "[vN] = filter(None, [IT])", "vN"),
    ("", "[vN] = map(lambda job: job, [IT])", "vN"),
    ("", "[vN] = itertools.islice(itertools.chain([IT]), 1)", "vN"),
]
ENDS = [
    ("", "await IT"),
    ("", "await asyncio.create_task(IT)"),
    ("", "asyncio.ensure_future(IT)"),
    ("", "asyncio.get_event_loop().create_task(IT)"),
    ("", "await asyncio.gather(IT)"),
    ("", "await asyncio.gather(*[IT])"),
    ("", "async with asyncio.TaskGroup() as vN: vN.create_task(IT)"),
    ("async def fN(job): await job", "await fN(IT)"),
    ("def fN(job): asyncio.create_task(job)", "fN(IT)"),
    ("async def fN(*jobs): await asyncio.gather(*jobs)", "await fN(IT)"),
    ("def fN(*jobs):| for job in jobs: asyncio.create_task(job)", "fN(IT)"),
    ("", "asyncio.get_event_loop().call_soon(asyncio.ensure_future, IT)"),
    ("", "vN = IT|asyncio.get_event_loop().call_soon(lambda: asyncio.create_task(vN))"),
    ("", "vN = IT|asyncio.get_event_loop().call_later(0, lambda: vN)"),
    ("async def fN(job): await job", "asyncio.get_event_loop().call_soon(fN, IT)"),
    ("", "IT"),
    ("", "vN = IT"),
    ("", "if IT: pass"),
    ("", "vN = IT is None"),
    ("", "print(IT)"),
    ("", "print('soil: ' + str(IT))"),
    ("vN = []", "vN.append(IT)"),
    ("def fN(job): pass", "fN(IT)"),
    ("def fN(*parts): print(*parts)", "fN('soil:', IT)"),
    ("def fN(**fields): pass", "fN(soil=IT)"),
    ("async def fN(job): await job", "fN(IT)"),
    ("", "try: await asyncio.sleep(IT)|except TypeError: pass"),
    ("", "try: await asyncio.to_thread(IT)|except TypeError: pass"),
    ("", "try: await asyncio.get_event_loop().run_in_executor(None, IT)|except TypeError: pass"),
    ("", "asyncio.get_event_loop().call_later(0, IT)"),
    ("async def fN(job): await job", "await asyncio.to_thread(fN, IT)"),
    ("async def fN(job): await job", "await asyncio.get_event_loop().run_in_executor(None, fN, IT)"),
    ("", "await asyncio.to_thread(asyncio.run, IT)"),
    ("", "await IT|asyncio.get_event_loop().run_in_executor(None, int)"),
    ("", "if any([IT]): pass"),
    ("", "wN = [IT]|vN = all(each for each in wN)"),
    ("def fN(job): yield job", "any(fN(IT))"),
    ("def fN(*jobs): return all(jobs)", "fN(IT)"),
    ("", "try: sum([IT])|except TypeError: pass"),
    ("", "await sum([[IT]], [])[0]"),
    ("", "list(map(print, [IT]))"),
    ("", "list(map(asyncio.create_task, [IT]))"),
    ("", "vN = []|list(map(vN.append, [IT]))|await vN[0]"),
    ("async def fN(job): await job", "await asyncio.gather(*map(fN, [IT]))"),
    ("async def fN(job): await job", "for vN in map(fN, [IT]): await vN"),
    ("async def fN(job): await job", "list(filter(fN, [IT]))"),
    ("async def fN(job): await job", "sorted([IT], key=fN)"),
]


def write_trip(rng, number):
    definitions, statements, expression = [], [], rng.choice(SOURCES)
    hands = rng.choices(HANDS, k=rng.randint(0, MOST_HANDS)) + [(*rng.choice(ENDS), "")]
    for at, hand in enumerate(hands):
        defined, run, expression = (re.sub(r"\b([vwfC])N\b", rf"\g<1>{number}_{at}", part).replace("IT", expression) for part in hand)
        definitions += filter(None, defined.split("|"))
        statements += filter(None, run.split("|"))
    return "\n".join([*definitions, f"async def trip{number}():", *(" " + line for line in statements), ""])


class PromptExecutor(ThreadPoolExecutor):
    """Waits for each job's thread to end, so that it doesn't hold a coroutine beyond its trip."""

    def submit(self, *job):
        with ThreadPoolExecutor(1) as pool:
            return pool.submit(*job)


async def run_and_settle(trip):
    await trip()
    for _ in range(4 * MOST_HANDS):
        await asyncio.sleep(0)


def is_dropped(loop, trip, number):
    names, caught = {}, []
    with warnings.catch_warnings(action="always"), contextlib.redirect_stdout(io.StringIO()):
        warnings.showwarning = lambda message, *_: caught.append(str(message))
        exec(SHARED + trip, names)
        loop.run_until_complete(run_and_settle(names[f"trip{number}"]))
        names.clear()
        gc.collect()
    return any("was never awaited" in message for message in caught)


def main():
    rng = random.Random(0)
    programs = {f"trips{at}.py": [write_trip(rng, number) for number in range(TRIPS_PER_PROGRAM)] for at in range(PROGRAM_COUNT)}
    report = check_files({file: SHARED + "".join(trips) for file, trips in programs.items()}, exit_code=1)
    reported = report.places("never started", "never awaited")

    gc.freeze()
    loop, complaints, dropped_count = asyncio.new_event_loop(), [], 0
    loop.set_default_executor(PromptExecutor())
    loop.set_exception_handler(lambda *_: None)
    for file, trips in programs.items():
        end = SHARED.count("\n")
        complaints += [f"{file}:{line} is blamed for what its caller does" for line in range(end + 1) if (file, line) in reported]
        for number, trip in enumerate(trips):
            start, end = end, end + trip.count("\n")
            is_reported = any((file, line + 1) in reported for line in range(start, end))
            dropped_count += is_reported
            if is_reported != is_dropped(loop, trip, number):
                complaints.append(f"In {file}, this is {'reported but runs' if is_reported else 'dropped but passes'}:\n{trip}")
    loop.close()

    count = PROGRAM_COUNT * TRIPS_PER_PROGRAM
    assert_none(sorted(complaints, key=len), f"{count} trips")
    assert count / 3 < dropped_count < count * 2 / 3, "too few trips of one kind were tried"


main()
