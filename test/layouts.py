#!/usr/bin/env python3
"""Tries a module with a blocking call under each name, in each place and by each kind of import, with and
without a bare folder of the same name, or a harmless old copy that Python doesn't find.

Wherever Python can import the module, the call has to be reported.
"""
import itertools
import subprocess
import sys
from pathlib import Path

from harness import assert_none, check, side_by_side, write

# All but the first are also libraries on a board.
NAMES = ["pump", "wifi", "network", "alarm"]

# Each has the files, of which the first has the call, and the folder that she adds to Python's path.
PLACES = [
    ("NAME.py", "."),
    ("NAME.py __init__.py", "."),
    ("NAME/__init__.py", "."),
    ("NAME/link.py", "."),
    ("NAME/link.py NAME/__init__.py __init__.py", "."),
    ("lib/NAME.py", "lib"),
    ("lib/NAME/link.py", "lib"),
    ("drivers/NAME.py", "drivers"),
    ("drivers/NAME/link.py", "drivers"),
]
DECOYS = ["", "NAME/calibration.py", "lib/NAME/calibration.py", "archive/NAME/calibration.py"]
DECOYS += ["backup/NAME.py", "old/NAME.py", "backup/NAME/link.py", "backup/NAME/link.py backup/NAME/__init__.py"]
MODULE = "def connect(): BODY\nclass Link:\n def open(self): connect()"
IMPORTS = [
    "import NAME; connect = NAME.connect",
    "from NAME import connect",
    "from NAME import *",
    "import NAME\nclass Mine(NAME.Link): pass\nconnect = Mine().open",
    "from NAME import Link\nclass Link(Link):\n def open(self): super().open()\nconnect = Link().open",
    "import NAME.link; connect = NAME.link.connect",
    "import NAME.link as link; connect = link.connect",
    "from NAME import link; connect = link.connect",
    "from NAME.link import *",
]


def judge(number, case):
    """Returns whether the call is reported, or None if Python can't import it."""
    name, (files, path), decoy, line = case
    folder, files, decoys = Path(str(number)), files.replace("NAME", name).split(), decoy.replace("NAME", name).split()
    sources = dict.fromkeys(files, "") | dict.fromkeys(decoys, MODULE.replace("BODY", "pass")) | {
        files[0]: MODULE.replace("BODY", "input()"),
        "main.py": f"import sys; sys.path.append({path!r})\n{line.replace('NAME', name)}\nconnect\nasync def task(): connect()",
    }
    write(sources, folder)

    if subprocess.run([sys.executable, "-BS", "main.py"], cwd=folder, capture_output=True).returncode:
        return None
    report = check(".", cwd=folder)
    is_reported = any((call.file, call.line) == (f"./{files[0]}", 1) and call.message.startswith("input ") for call in report.found("blocking"))
    return is_reported and "not checked" not in report.stdout


cases = list(itertools.product(NAMES, PLACES, DECOYS, IMPORTS))
verdicts = side_by_side(judge, itertools.count(), cases)
missed = [str(case) for case, verdict in zip(cases, verdicts) if verdict is False]
assert_none(missed, f"{len(cases) - verdicts.count(None)} layouts")
assert verdicts.count(True) > 400, "too few layouts were tried"
