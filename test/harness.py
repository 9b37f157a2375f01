"""Writes programs for the scripts beside this file, starts the built checker on them, and reads its report."""
import os
import re
import subprocess
from collections import namedtuple
from concurrent.futures import ThreadPoolExecutor
from functools import cached_property
from pathlib import Path

Row = namedtuple("Row", "file line name verdict")
Call = namedtuple("Call", "file line source")

# `word` is the kind, such as `loop`. `calls` are the lines that lead there, and `circuit` has a loop's line numbers.
# `hold_up` is in milliseconds, and is None if it's unknown or there's no limit.
Finding = namedtuple("Finding", "file line word message calls circuit hold_up text")

ROW = re.compile(r"(.+?):(\d+) +(\S+) +(.+)")
FINDING = re.compile(r"(.+?):(\d+): ([a-z ]+): (.+)((?:\n +\d+ \|.*)*)")
CALL = re.compile(r"^    (\S.*?):(\d+), in .+?: (.*)", re.M)
HOLD_UP = re.compile(r"\S+ is part of a hold-up of ([\d.]+) ms")
CIRCUIT_LINE = re.compile(r"^ +(\d+) \|", re.M)


class Report:
    """Reading the rows or the findings fails if there's no report, or if any of them is malformed."""

    def __init__(self, result):
        self.result, self.exit_code, self.stdout, self.stderr = result, result.returncode, result.stdout, result.stderr

    def __repr__(self):
        return repr(self.result)

    @cached_property
    def parts(self):
        """Has the table, which is empty if there are no helpers, then each finding, and then the summary."""
        assert self.exit_code in (0, 1), self
        parts = self.stdout.split("\n\n")
        return parts if len(parts) > 1 and not FINDING.match(parts[0]) else ["", *parts]

    @cached_property
    def rows(self):
        rows = [ROW.fullmatch(row).groups() for row in self.parts[0].splitlines()]
        return [Row(file, int(line), name, verdict) for file, line, name, verdict in rows]

    @cached_property
    def findings(self):
        return [read_finding(text) for text in self.parts[1:-1]]

    @property
    def summary(self):
        return self.parts[-1].splitlines()

    def found(self, *words):
        return [finding for finding in self.findings if finding.word in words]

    def places(self, *words):
        return {(finding.file, finding.line) for finding in self.found(*words)}

    def files(self, *words):
        return {finding.file for finding in self.found(*words)}


def read_finding(text):
    file, line, word, message, circuit = FINDING.match(text).groups()
    calls = [Call(caller, int(at), source) for caller, at, source in CALL.findall(text)]
    lines, hold_up = [int(at) for at in CIRCUIT_LINE.findall(circuit)], HOLD_UP.fullmatch(message)
    return Finding(file, int(line), word, message, calls, lines, hold_up and float(hold_up[1]), text)


def check(*arguments, cwd=None, exit_code=None, stdout=subprocess.PIPE, timeout=60):
    command = [os.environ["PROGRAM"], *arguments]
    result = subprocess.run(command, cwd=cwd, stdout=stdout, stderr=subprocess.PIPE, text=True, timeout=timeout)
    assert exit_code in (None, result.returncode), (arguments[:5], result.returncode, result.stderr)
    return Report(result)


def write(sources, top="."):
    """Is given the source of each file by its path, and makes the folders too."""
    for file, source in sources.items():
        Path(top, file).parent.mkdir(parents=True, exist_ok=True)
        Path(top, file).write_text(source)


def lay_out(name, sources, links):
    """Returns a new folder with these files and links. TOP in a link's target is the folder's own path."""
    top = Path(name).absolute()
    write(sources, top)
    for link, target in links.items():
        (top / link).symlink_to(target.replace("TOP", str(top)))
    return top


def check_files(sources, *options, exit_code=None):
    """Writes the files, and checks them all in one run."""
    write(sources)
    return check(*options, *sources, exit_code=exit_code, timeout=None)


def side_by_side(function, *columns):
    """Is like `map`, on several threads."""
    with ThreadPoolExecutor(4) as pool:
        return list(pool.map(function, *columns))


def assert_none(complaints, out_of, shown=10):
    assert not complaints, "\n".join([*complaints[:shown], f"{len(complaints)} of {out_of} were misjudged"])
