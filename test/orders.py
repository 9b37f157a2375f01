#!/usr/bin/env python3
"""Gives the same files by paths that overlap and are spelled in many ways, in every order.

Each program has one real problem. Every order has to report just that one.
"""
import itertools
import os
import re
import subprocess
from concurrent.futures import ThreadPoolExecutor
from pathlib import Path

# `|` ends a line.
PUMP = "def pulse(): input()"
TASK = "|async def task(): pump.pulse()"

# Each has its files, its links, its options and its paths. The problem is in the first file.
PROGRAMS = [
    ({"garden/pump.py": PUMP, "garden/__init__.py": "", "main.py": "from garden import pump" + TASK}, {}, "", "."),
    ({"garden/pump.py": PUMP, "garden/__init__.py": "", "garden/bed.py": "from . import pump" + TASK}, {}, "", "garden"),
    ({"garden/pump.py": PUMP, "garden/__init__.py": "", "main.py": "from garden import pump" + TASK}, {}, "", "main.py garden/__init__.py"),
    ({"pump/__init__.py": PUMP, "pump.py": "def pulse(): pass", "main.py": "import pump" + TASK}, {}, "", "main.py pump.py"),
    ({"a/kit/pump.py": PUMP, "b/kit/pump.py": "", "main.py": "from kit import pump" + TASK}, {}, "", "main.py a b"),
    ({"a/pump.py": PUMP, "kit/__init__.py": "", "main.py": "from kit import pump" + TASK}, {"kit/pump.py": "../a/pump.py"}, "", "."),
    ({"a/pump.py": PUMP, "main.py": "from kit import pump" + TASK}, {"kit": "a"}, "", "main.py a kit/./pump.py"),
    (
        {"app/pump.py": PUMP, "pump.py": "", "a/bed.py": "import pump" + TASK},
        {"app/lib": "../a"}, "", ". app/lib",
    ),
    ({"a/pump.py": "async def task(): input()", "lib/led.py": ""}, {"lib/mine": "../a"}, "--drivers lib", "lib lib/mine"),

    # What's known of a class mustn't depend on whether its base's file was read first.
    (
        {
            "a/pump.py": PUMP + "|class Base:| def __init__(self, pin): pass",
            "main.py": "import asyncio, pump|class Led(pump.Base): times = 3|async def blink():| while True:"
            "|  for _ in range(Led(1).times): await asyncio.sleep(1)" + TASK,
        },
        {}, "", "main.py",
    ),
]
SPELLINGS = ["FILE", "./FILE", "TOP/FILE", "FOLDER/../FILE", "../NAME/FILE", "TOP.link/FILE"]


def misjudged(number, program):
    files, links, options, paths = program
    top, culprit = Path(f"program{number}").absolute(), Path(next(iter(files)))
    for file, source in files.items():
        (top / file).parent.mkdir(parents=True, exist_ok=True)
        (top / file).write_text(source.replace("|", "\n"))
    for link, target in (links | {f"{top}.link": top}).items():
        (top / link).symlink_to(target)

    wrong, words = [], {"FILE": culprit, "FOLDER": culprit.parts[0], "TOP": top, "NAME": top.name}
    for spelling in SPELLINGS:
        path = re.sub("[A-Z]+", lambda word: str(words[word[0]]), spelling)
        for order in itertools.permutations([path, *paths.split()]):
            result = subprocess.run([os.environ["PROGRAM"], *options.split(), *order], cwd=top, capture_output=True, text=True)
            found = [((top / file).resolve(), word) for file, word in re.findall(r"^(\S+):\d+: ([a-z ]+):", result.stdout, re.M)]
            if (result.returncode, found) != (1, [((top / culprit).resolve(), "blocking")]):
                wrong.append(f"{top.name}: {' '.join(order)} {result.stderr}")
    return wrong


with ThreadPoolExecutor(4) as pool:
    wrong = list(filter(None, pool.map(misjudged, itertools.count(), PROGRAMS)))
assert not wrong, "\n".join([*(orders[0] for orders in wrong), f"{len(wrong)} of {len(PROGRAMS)} programs were misjudged in some order"])

# The working folder isn't taken for a module that wasn't given.
Path("program0/lost.py").write_text("import program0\nfrom .. import pump")
for path in "lost.py", "./lost.py", ".", "garden/..":
    result = subprocess.run([os.environ["PROGRAM"], path], cwd="program0", capture_output=True, text=True)
    assert "not checked: .., program0." in result.stdout, result
