#!/usr/bin/env python3
"""Gives the same files by paths that overlap and are spelled in many ways, in every order.

Each program has one real problem. Every order has to report just that one.
"""
import itertools
import re
from pathlib import Path

from harness import assert_none, check, lay_out, side_by_side

# `|` ends a line.
PUMP = "def pulse(): input()"
TASK = "|async def task(): pump.pulse()"

# Each has its files, its links, its options and its paths. The problem is in the first file.
PROGRAMS = [
    ({"garden/pump.py": PUMP, "garden/__init__.py": "", "main.py": "from garden import pump" + TASK}, {}, "", "."),
    ({"garden/pump.py": PUMP, "garden/__init__.py": "", "garden/bed.py": "from . import pump" + TASK}, {}, "", "garden"),
    ({"garden/pump.py": PUMP, "garden/__init__.py": "", "main.py": "from garden import pump" + TASK}, {}, "", "main.py garden/__init__.py"),
    ({"pump/__init__.py": PUMP, "pump.py": "def pulse(): pass", "main.py": "import pump" + TASK}, {}, "", "main.py pump.py"),
    ({"a/kit/pump.py": PUMP, "b/kit/pump.py": "", "main.py": "from kit import pump" + TASK}, {}, "", "main.py a b"),
    ({"a/pump.py": PUMP, "kit/__init__.py": "", "main.py": "from kit import pump" + TASK}, {"kit/pump.py": "../a/pump.py"}, "", "."),
    ({"a/pump.py": PUMP, "main.py": "from kit import pump" + TASK}, {"kit": "a"}, "", "main.py a kit/./pump.py"),
    (
        {"app/pump.py": PUMP, "pump.py": "", "a/bed.py": "import pump" + TASK},
        {"app/lib": "../a"}, "", ". app/lib",
    ),
    ({"a/pump.py": "async def task(): input()", "lib/led.py": ""}, {"lib/mine": "../a"}, "--drivers lib", "lib lib/mine"),

    # What's known of a class mustn't depend on whether its base's file was read first.
    (
        {
            "a/pump.py": PUMP + "|class Base:| def __init__(self, pin): pass",
            "main.py": "import asyncio, pump|class Led(pump.Base): times = 3|async def blink():| while True:"
            "|  for _ in range(Led(1).times): await asyncio.sleep(1)" + TASK,
        },
        {}, "", "main.py",
    ),
]
SPELLINGS = ["FILE", "./FILE", "TOP/FILE", "FOLDER/../FILE", "../NAME/FILE", "TOP.link/FILE"]


def misjudged(number, program):
    files, links, options, paths = program
    top = lay_out(f"program{number}", {file: source.replace("|", "\n") for file, source in files.items()}, links)
    Path(f"{top}.link").symlink_to(top)
    culprit = Path(next(iter(files)))

    wrong, words = [], {"FILE": culprit, "FOLDER": culprit.parts[0], "TOP": top, "NAME": top.name}
    for spelling in SPELLINGS:
        path = re.sub("[A-Z]+", lambda word: str(words[word[0]]), spelling)
        for order in itertools.permutations([path, *paths.split()]):
            result = check(*options.split(), *order, cwd=top)
            found = [((top / finding.file).resolve(), finding.word) for finding in result.findings]
            if (result.exit_code, found) != (1, [((top / culprit).resolve(), "blocking")]):
                wrong.append(f"{top.name}: {' '.join(order)}")
    return wrong


wrong = side_by_side(misjudged, itertools.count(), PROGRAMS)
assert_none([orders[0] for orders in wrong if orders], f"{len(PROGRAMS)} programs")

# The working folder isn't taken for a module that wasn't given.
Path("program0/lost.py").write_text("import program0\nfrom .. import pump")
for path in "lost.py", "./lost.py", ".", "garden/..":
    result = check(path, cwd="program0")
    assert "not checked: .., program0." in result.stdout, result
