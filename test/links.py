#!/usr/bin/env python3
"""Reaches her drivers through each kind of link to a folder, and gives the check each set of folders.

Python really imports the driver, so its blocking call has to be reported, and just once. If a file
beside it can't be parsed, there mustn't be a report at all.
"""
import itertools
import subprocess
import sys

from harness import assert_none, check, lay_out, side_by_side, write

# Each has where the drivers are, and the links that lead there from app/LINK. TOP is an absolute path.
ROUTES = [
    ("drivers", {"app/LINK": "../drivers"}),
    ("drivers", {"app/LINK": "TOP/drivers"}),
    ("drivers", {"app/LINK": "../current", "current": "drivers"}),
    ("drivers", {"app/LINK": "../drivers", "app/again": "../drivers", "drivers/back": "../app", "drivers/up": ".."}),
    ("app/drivers", {"app/LINK": "drivers", "app/here": "."}),
    ("app/.vendor/drivers", {"app/LINK": ".vendor/drivers"}),
    (".shared", {"app/LINK": "../.shared"}),
    ("notes.txt", {"app/LINK": "../notes.txt"}),
]

# Each has the link's name, and an import through it.
IMPORTS = [
    ("lib", "sys.path.append('lib'); import pump"),
    ("lib", "from lib import pump"),
    ("lib.v2", "sys.path.append('lib.v2'); import pump"),
    ("hardware", "import hardware.pump as pump"),
]
OPERANDS = ["app", "app/", "app app/LINK", "app/LINK app", "app REAL", "REAL app", "."]


def misjudged(number, case):
    """Returns the operands that the check is wrong about."""
    (real, links), (name, line) = case
    files = {"app/main.py": f"import sys\n{line}\npump.pulse\nasync def task(): pump.pulse()", f"{real}/pump.py": "def pulse(): input()"}
    top = lay_out(str(number), files, {link.replace("LINK", name): target for link, target in links.items()})
    subprocess.run([sys.executable, "-BS", "main.py"], cwd=top / "app", check=True)

    commands = [each.replace("LINK", name).replace("REAL", real).split() for each in OPERANDS]
    results = [check(*command, cwd=top) for command in commands]
    write({"spare/broken.py": "("}, top / real)
    return [
        f"{' '.join(command)} with {case}" for command, result in zip(commands, results)
        if result.stdout.count("pump.py:1: blocking: input") != 1 or not result.stdout.endswith("\n1 problem in 2 files.\n")
        or check(*command, cwd=top).exit_code != 2
    ]


cases = list(itertools.product(ROUTES, IMPORTS))
wrong = [each for found in side_by_side(misjudged, itertools.count(), cases) for each in found]
assert_none(wrong, f"{len(cases) * len(OPERANDS)} runs")

# A link behind a link is followed too.
files = {"app/main.py": "", "drivers/pump.py": "", "sensors/soil.py": "("}
result = check("app", cwd=lay_out("nested", files, {"app/lib": "../drivers", "drivers/more": "../sensors"}))
assert result.exit_code == 2 and "app/lib/more/soil.py:1:" in result.stderr, result

# None of these links hides a Python file that would have been read.
files = {"app/main.py": "", "app/.git/x": "", "venv/broken.py": "(", "README": "(", "photos/basil.png": ""}
links = {"app/.venv": "../venv", "app/.git/hooks": "../../venv", "app/README": "../README", "app/photos": "../photos", "app/old": "../gone"}
result = check("app", cwd=lay_out("harmless", files, links))
assert (result.exit_code, result.stdout, result.stderr) == (0, "No problems in 1 file.\n", ""), result

# A link that can't be followed may hide anything.
result = check("app", cwd=lay_out("circular", {"app/main.py": ""}, {"app/lib": "lib"}))
assert (result.exit_code, result.stdout) == (2, "") and "app/lib" in result.stderr, result

# A driver may be linked into its folder, and the folder may be a link. A link back makes no driver of her file.
files = {"app/main.py": "def mine(): pass", "vendor/led.py": "def blink(): pass", "downloads/oled/text.py": "def show(): pass"}
top = lay_out("drivers", files, {"app/lib": "../vendor", "vendor/oled": "../downloads/oled", "vendor/back": "../app"})
for folder in ["app/lib", "vendor", f"{top}/app/lib/"]:
    for paths in [["app"], [f"{top}/app"], ["vendor", "app"], ["app/main.py", "vendor/led.py", "./app/lib//oled/text.py"]]:
        result = check("--drivers", folder, *paths, cwd=top)
        assert result.stdout.removeprefix(f"{top}/") == "app/main.py:1  mine  never pauses\n\nNo problems in 3 files.\n", result
assert check("--drivers", "..", "text.py", cwd=top / "downloads/oled").stdout == "No problems in 1 file.\n"
