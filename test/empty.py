#!/usr/bin/env python3
"""Gets a count in each way, and runs a loop that only pauses inside a `for` that's made from it.

If that `for` ever had no items, the loop has to be reported. A count that's plainly positive mustn't be.
"""
import itertools

from harness import assert_none, check_files

# Each calls USE with the count as `n`. `|` ends a line.
POSITIVE = [
    "for n in PINS: USE",
    "for i, n in enumerate(PINS): USE",
    "for pair in enumerate(PINS): n = pair[1]; USE",
    "for i, bed in enumerate([Bed()]): n = bed.count(); USE",
]
OTHERS = [
    *(f"for {target} in {items}: USE" for target, items in [
        ("n", "range(2)"), ("n, pin", "enumerate(PINS)"), ("n, pin", "enumerate(PINS, 0)"),
        ("n, pin", "enumerate(PINS, start=-1)"), ("n, *rest", "enumerate(PINS)"), ("*rest, n, pin", "enumerate(PINS)"),
        ("n, pin", "sorted(enumerate(PINS))"), ("n, pin", "zip(range(2), PINS)"), ("n", "dict(enumerate(PINS))"),
        ("n, pin", "zip(itertools.count(), PINS)"), ("pin, (n, _)", "zip(PINS, enumerate(PINS))"),
        ("n", "[i for i, _ in enumerate(PINS)]"), ("_, n", "[(pin, i) for i, pin in enumerate(PINS)]"),
    ]),
    *(f"for pair in enumerate(PINS):| {line}" for line in [
        "n = pair[0]; USE", "n = pair[-2]; USE", "n, pin = pair; USE", "for n in pair: USE",
        "pin, n = reversed(pair); USE", "(lambda n, pin: USE)(*pair)", "match pair:|  case n, _: USE",
    ]),
]
PLAIN_RANGES = ["range(n)", "range(0, n)"]
RANGES = PLAIN_RANGES + ["range(*[n])", "range(*(22, n))", "range(0, *(n, -1))", "range(n, 6)", "enumerate(range(n))"]
HEADER = "import asyncio, itertools|PINS = (14, 15)|class Bed:| def count(self): return 3|"

cases = list(itertools.product(POSITIVE + OTHERS, RANGES))
sources = {}
for at, (source, items) in enumerate(cases):
    blink = f"async def blink(n):| while True:|  for _ in {items}: await asyncio.sleep(1)|"
    sources[f"{at}.py"] = (HEADER + blink + source.replace("USE", "asyncio.run(blink(n))")).replace("|", "\n")
reported = check_files(sources).files("loop")

wrong = []
for file, (source, items) in zip(sources, cases):
    laps = []
    exec((HEADER + source.replace("USE", f"laps.append(list({items}))")).replace("|", "\n"), {"laps": laps})
    if [] in laps and file not in reported or source in POSITIVE and items in PLAIN_RANGES and file in reported:
        wrong.append(f"{items} with {source}")
assert_none(wrong, f"{len(cases)} loops")
