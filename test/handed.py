#!/usr/bin/env python3
"""Checks random programs in which an object is passed from hand to hand, and then one of its methods is called.

Each such trip is really run, and has to be reported just if it reached a blocking call.
"""
import asyncio
import random
import re
import types

from harness import assert_none, check_files

PROGRAM_COUNT = 300
TRIPS_PER_PROGRAM = 6
MOST_HANDS = 3

HEADER = "import asyncio, collections, copy, functools, itertools, random, time\n"
PUMP = "class PumpN:| def pulse(self): time.sleep(1)| def rest(self): pass"

# Each has its definitions, its statements and its expression, where `|` ends a line. IT is the
# object, and each use gets its own names in place of the Ns.
HANDS = [
    ("", "vN, wN = IT, 1", "vN"),
    ("", "", "(None or IT)"),
    ("", "vN = []|vN.append(IT)", "vN.pop()"),
    ("", "vN = {}|vN['pump'] = IT", "vN.get('pump')"),
    ("", "vN = {}|vN.update(pump=IT)", "vN['pump']"),
    ("", "for _, vN in enumerate([IT]): pass", "vN"),
    ("", "match IT:| case vN: pass", "vN"),
    ("", "match IT:| case object() as vN: pass", "vN"),
    ("", "match (1, [IT]):| case (1, [vN, *_]): pass", "vN"),
    ("", "match {'pump': IT}:| case {'pump': vN}: pass", "vN"),
    ("class CN:| def __init__(self, it): self.it = it", "match CN(IT):| case CN(it=vN): pass", "vN"),
    ("class CN:| def __init__(self, it): self.it = it", "", "CN(IT).it"),
    (
        "class CN:| def __init__(self, it): self.it = it"
        "|class DN(CN):| def __init__(self, *args, **kwargs): super().__init__(*args, **kwargs)",
        "", "DN(IT).it",
    ),
    ("def fN(it): return it", "", "fN(IT)"),
    ("def fN(it): return it", "", "fN(*[IT])"),
    ("def fN(it): return it", "", "fN(**{'it': IT})"),
    ("def fN(*all): return all[0]", "", "fN(IT)"),
    ("def fN(**all): return all['it']", "", "fN(it=IT)"),
    ("def fN(f, *args): return f(*args)", "", "fN(lambda it: it, IT)"),
    (
        "def gN(f):| @functools.wraps(f)| def wrapper(*args, **kwargs): return f(*args, **kwargs)| return wrapper"
        "|class CN:| @gN| def get(self, it): return it",
        "", "CN().get(IT)",
    ),
    ("def fN(it): yield it", "for vN in fN(IT): pass", "vN"),
    ("async def fN(it): return it", "", "(await fN(IT))"),
    ("async def fN(it): return it", "", "(await asyncio.wait_for(fN(IT), 5))"),
    ("async def fN(it): return it", "", "(await asyncio.create_task(fN(IT)))"),
    ("async def fN(it): return it", "", "(await asyncio.gather(fN(IT)))[0]"),
    ("", "vN = asyncio.Queue()|await vN.put(IT)", "(await vN.get())"),
    ("", "vN = asyncio.LifoQueue()|vN.put_nowait(IT)", "vN.get_nowait()"),
    ("", "vN = collections.deque()|vN.append(IT)", "vN.popleft()"),
    ("", "vN = dict()|vN['pump'] = IT", "vN['pump']"),
    ("", "", "dict(pump=IT)['pump']"),
    ("", "", "dict(zip('a', [IT]))['a']"),
    ("", "", "collections.OrderedDict([('pump', IT)])['pump']"),
    ("", "", "{'pump': IT}.popitem()[1]"),
    ("", "", "next(iter([]), IT)"),
    ("", "", "max(IT, 0, key=lambda each: each != 0)"),
    ("", "", "list(map(lambda each: each, [IT]))[0]"),
    ("class CN:| def __init__(self, it): self.it = it", "", "next(map(CN, [IT])).it"),
    ("class CN:| def __init__(self, it): self.all = [it]| def __iter__(self): return iter(self.all)", "", "list(CN(IT))[0]"),
    ("", "", "copy.copy(IT)"),
    ("", "", "copy.deepcopy(IT)"),
]

# Each of these has the object as its only item, and each of those takes it out again.
ITERABLES = [
    "frozenset([IT])", "collections.deque([IT])", "reversed([IT])", "random.sample([IT], 1)", "(each for each in [IT])",
    "iter([IT])", "filter(None, [IT])", "itertools.chain([], [IT])", "itertools.repeat(IT, 1)",
    "itertools.islice(itertools.cycle([IT]), 1)",
]
TAKERS = [("for vN in ALL: pass", "vN"), ("", "next(iter(ALL))"), ("", "min(ALL, key=id)"), ("", "random.choice(list(ALL))")]
HANDS += [("", run.replace("ALL", each), value.replace("ALL", each)) for each in ITERABLES for run, value in TAKERS]

# USE is the name of a method.
ENDS = [
    ("", "IT.USE()"),
    ("def fN(*all):| for it in all: it.USE()", "fN(IT)"),
    ("", "sorted([IT], key=lambda it: it.USE())"),
    ("def fN(*jobs): jobs[0]()", "fN(IT.USE)"),
    ("async def fN(it): it.USE()", "asyncio.create_task(fN(IT))"),
    ("", "asyncio.get_event_loop().call_soon(IT.USE)"),
    ("def fN(it): it.USE()", "asyncio.get_event_loop().call_later(0, fN, IT)"),
    ("class CN:| def __call__(self, it): it.USE()", "asyncio.get_event_loop().call_soon(CN(), IT)"),
]


def write_trip(rng, number):
    definitions, statements, expression = PUMP.replace("N", str(number)).split("|"), [], f"Pump{number}()"
    method = rng.choice(["pulse", "pulse", "rest"])
    hands = rng.choices(HANDS, k=rng.randint(0, MOST_HANDS)) + [(*rng.choice(ENDS), "")]
    for at, hand in enumerate(hands):
        defined, run, expression = (
            re.sub(r"\b([vwfgCD])N\b", rf"\g<1>{number}_{at}", part).replace("USE", method).replace("IT", expression) for part in hand
        )
        definitions += filter(None, defined.split("|"))
        statements += filter(None, run.split("|"))
    return "\n".join([*definitions, f"async def trip{number}():", *(" " + line for line in statements), ""])


async def blocks(trip, number):
    names, naps = {}, []
    exec(HEADER + trip, names)
    names["time"] = types.SimpleNamespace(sleep=naps.append)
    await names[f"trip{number}"]()
    for _ in range(4):
        await asyncio.sleep(0)
    return bool(naps)


async def main():
    rng = random.Random(0)
    programs = {f"trips{at}.py": [write_trip(rng, number) for number in range(TRIPS_PER_PROGRAM)] for at in range(PROGRAM_COUNT)}
    report = check_files({file: HEADER + "".join(trips) for file, trips in programs.items()}, exit_code=1)
    reported = report.places("blocking", "loop", "never started", "never awaited")

    complaints, blocked_count = [], 0
    for file, trips in programs.items():
        end = HEADER.count("\n")
        for number, trip in enumerate(trips):
            start, end = end, end + trip.count("\n")
            blamed = [line for line in range(1, end - start + 1) if (file, start + line) in reported]
            has_blocked = await blocks(trip, number)
            blocked_count += has_blocked
            if blamed != [2] * has_blocked:
                complaints.append(f"In {file}, this {'blocks' if has_blocked else 'is fine'}, and lines {blamed} are reported:\n{trip}")

    count = PROGRAM_COUNT * TRIPS_PER_PROGRAM
    assert_none(sorted(complaints, key=len), f"{count} trips")
    assert count / 2 < blocked_count < count * 3 / 4, "too few trips of one kind were tried"


asyncio.run(main())
