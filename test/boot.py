#!/usr/bin/env python3
"""Runs a boot.py and then a main.py with the same globals, as a board does, and with every choice.

Each sets one name in any way, to something that blocks or not, and a task calls it. If that blocked, it
has to be reported. If it didn't, it may only be reported where the name stands for both files'.
"""
import itertools
import re
import sys
from types import ModuleType

from harness import assert_none, check, write

# `|` ends a line, and IT is `input` or `print`.
OWN_WAYS = [
    "def act(): IT()",
    "from builtins import IT as act",
    "class act:| def __init__(self): IT()",
    "@(lambda f: f)|def act(): IT()",
    "if coin:| def act(): IT()|else: from builtins import IT as act",
    "try: from builtins import IT as act|except ImportError: raise",
    "try: from builtins import IT as act|finally: pass",
]
OTHER_WAYS = [
    "",
    "act = IT",
    "act = lambda: IT()",
    "if coin:| def act(): IT()",
    "for _ in range(coin): from builtins import IT as act",
    "try: 1 / coin; from builtins import IT as act|except Exception: pass",
    "def install():| global act| def act(): IT()|if coin: install()",
    "from IT_kit import *",
    "earlier = act|def act(): IT(); earlier()",
]
WAYS = [(way.replace("IT", it), way in OWN_WAYS) for way in OWN_WAYS + OTHER_WAYS for it in ["input", "print"]]
CALLS = ["act()", "relay()"]


def blocks(sources, coin):
    calls = []
    sys.modules["builtins"].input, sys.modules["builtins"].print = lambda: calls.append(1), lambda: None
    names = {"coin": coin}
    try:
        for source in sources:
            exec(source, names)
        names["task"]().send(None)
    except (NameError, StopIteration, RecursionError):
        return bool(calls)


for it in "input", "print":
    write({f"{it}_kit.py": f"def act(): {it}()"})
    sys.modules[f"{it}_kit"] = ModuleType(it)
    exec(f"def act(): {it}()", vars(sys.modules[f"{it}_kit"]))

programs = []
for number, ((first, _), (second, is_own), call) in enumerate(itertools.product(WAYS, WAYS, CALLS)):
    task = f"|async def task(): {call}"
    files = {"boot.py": f"def relay(): act()|{first}", "main.py": second + task, "other.py": task, "below/main.py": task}
    files = {f"app{number}/{name}": source.replace("|", "\n") for name, source in files.items()}
    write(files)

    # If main.py's name is only its own, boot.py's functions keep theirs.
    if not (is_own and first and call == "relay()" or "earlier" in second and call == "relay()"):
        programs.append((number, list(files.values())[:2], is_own or not first or not second))

rows = check(".", timeout=None).rows
reported = {row.file.removeprefix("./") for row in rows if row.name == "task" and row.verdict.startswith("blocks everything")}
wrong = [f"{name} has no boot.py" for name in reported if not re.fullmatch(r"app\d+/main.py", name)]
for number, sources, is_exact in programs:
    is_blocked, is_reported = blocks(sources, 0) or blocks(sources, 1), f"app{number}/main.py" in reported
    if is_blocked > is_reported or is_reported > is_blocked and is_exact and "earlier" not in str(sources):
        wrong.append(f"{'Missed' if is_blocked else 'Blamed'}: {sources}")
assert_none(wrong, f"{len(programs)} programs")
