#!/usr/bin/env python3
"""Checks on a real disk that her code is never run, and that nothing passes unless it was all read."""
import os
from pathlib import Path

from harness import check, write


def folder_with(name, source):
    write({"main.py": source}, name)
    return Path(name)


# Running any of these would end the checker, even where its sandbox stops a write. The last few have
# the names of modules that its own parser imports.
trap = "open('ran', 'w')\nimport os\nos._exit(77)\n"
traps = folder_with("traps", trap + "import pump\n@pump.start()\ndef f(x=exit(77)) -> exit(77): pass\n")
names = ["pump.py", "__init__.py", "sitecustomize.py", "ast.py", "re.py", "stet.py", "syntax.py"]
for name in names:
    (traps / name).write_text(trap)
result = check(".", cwd=traps)
assert result.exit_code == 0 and result.stdout.endswith("No problems in 8 files.\n"), result
assert sorted(os.listdir(traps)) == sorted(["main.py", *names])

Path("outside.py").write_text("")
spoilers = {
    "dangling": lambda path: path.symlink_to("gone.py"),
    "circular": lambda path: path.symlink_to(path.name),
    "outward": lambda path: path.symlink_to("../outside.py"),
    "not_utf8": lambda path: path.write_bytes(b"name = '\xff'"),
    "null_byte": lambda path: path.write_bytes(b"x = 1\0"),
    "unknown_coding": lambda path: path.write_text("# coding: basil\n"),
    "too_deep": lambda path: path.write_text("x = " + "-" * 100_000 + "1"),
}
for name, spoil in spoilers.items():
    spoil(folder_with(name, "") / "pump.py")
    result = check(".", cwd=name)
    assert (result.exit_code, result.stdout) == (2, "") and "pump.py" in result.stderr, (name, result)

# What's behind a link to a folder is read too.
(folder_with("drivers", "") / "pump.py").write_text("import time\ndef pulse(): time.sleep(5)")
(folder_with("linked", "import pump\nasync def main(): pump.pulse()") / "lib").symlink_to("../drivers")
result = check(".", cwd="linked")
assert result.exit_code == 1 and "./lib/pump.py:2: blocking: time.sleep" in result.stdout, result

# A link to a file is a module of its own, even if the file was read under another name.
aliased = folder_with("aliased", "import pump\nasync def water(): pump.pulse()")
(aliased / "old_pump.py").write_text("def pulse(): input()")
(aliased / "pump.py").symlink_to("old_pump.py")
assert "/pump.py:1: blocking: input" in check(".", cwd="aliased").stdout

if os.path.exists("/dev/full"):
    with open("/dev/full", "w") as full:
        assert check(".", cwd=folder_with("unprinted", ""), stdout=full).exit_code == 2
