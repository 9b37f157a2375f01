#!/usr/bin/env python3
"""Makes random dataclasses, named tuples and partials, and gives each argument, default and factory its own object.

Python really runs each program, which calls a method of what ends up in one place. That object's
blocking call has to be reported, and so does any that a factory made. No other may be, except for
that place's own default, or a partial's keyword for it, since a name stands for all that it's given.
"""
import itertools
import random
import re

from harness import assert_none, check_files

PROGRAM_COUNT = 200  # of each kind

HEADER = """\
import collections, dataclasses, functools, typing
from collections import namedtuple, namedtuple as record
from dataclasses import KW_ONLY, InitVar, dataclass, field, replace
from functools import partial
from typing import ClassVar, NamedTuple
"""


class Writer:
    """Each method named for a kind adds its definitions, and returns the expression for one place."""

    def __init__(self, rng):
        self.rng, self.lines, self.numbers = rng, [], itertools.count()
        self.defaults = {}  # the numbers of the objects that each name may have without being given them

    def thing(self, default_of=None):
        number = next(self.numbers)
        self.lines.append(f"class T{number}:\n def pulse(self): input({number})")
        self.defaults.setdefault(default_of, set()).add(number)
        return f"T{number}"

    def factory(self, name):
        thing, number = self.thing(name), next(self.numbers)
        self.lines.append(f"def make{number}(): input({number}); return {thing}()")
        return self.rng.choice([thing, f"make{number}", f"lambda: make{number}()", f"partial(make{number})"])

    def arguments(self, names, are_bound=False):
        by_position = [f"{self.thing()}()" for _ in range(self.rng.randint(0, 3))]
        return ", ".join(by_position + [f"{name}={self.thing(are_bound and name)}()" for name in names if self.rng.random() < 0.25])

    def call(self, callee, names):
        while self.rng.random() < 0.3:
            callee = f"{self.rng.choice(['partial', 'functools.partial'])}({callee}, {self.arguments(names, are_bound=True)})"
        return f"{callee}({self.arguments(names)})"

    def declaration(self, name):
        return self.rng.choice([
            lambda: "object",
            lambda: "object",
            lambda: f"object = {self.thing(name)}()",
            lambda: f"object = field(default={self.thing(name)}())",
            lambda: f"object = dataclasses.field(default_factory={self.factory(name)})",
            lambda: f"object = field(default_factory={self.factory(name)}, init=False)",
            lambda: "object = field(kw_only=True)",
            lambda: f"ClassVar[object] = {self.thing(name)}()",
        ])()

    def dataclass(self, names):
        classes = []
        for depth in range(self.rng.randint(1, 3)):
            body = [f"{name}: {self.declaration(name)}" for name in self.rng.sample(names, self.rng.randint(1, 2))]
            if self.rng.random() < 0.15:
                body.insert(self.rng.randint(0, len(body)), "_: KW_ONLY")
            decorator = self.rng.choice(["@dataclass", "@dataclass", "@dataclasses.dataclass()", "@dataclass(kw_only=True)", ""])
            bases = ", ".join(reversed([each for each in classes if self.rng.random() < 0.7]))
            self.lines.append(f"{decorator}\nclass R{depth}({bases}):\n " + "\n ".join(body))
            classes.append(f"R{depth}")
        return self.use(self.heir(classes[-1], names, "def __init__(self, ALL): super().__init__(ALL)"), names)

    def late_dataclass(self, names):
        self.lines.append("@dataclass\nclass R:\n a: object\n x: InitVar[object]\n b: object\n def __post_init__(self, x): self.x = x")
        return self.use("R", ["a", "x", "b"])

    def named_tuple(self, names):
        fields = self.rng.sample(names, self.rng.randint(1, 3))
        defaults = {name: f"{self.thing(name)}()" for name in fields[self.rng.randint(0, len(fields)):]}
        spelled = self.rng.choice([repr(fields), repr(tuple(fields)), repr(" ".join(fields)), f"field_names={', '.join(fields)!r}"])
        maker = self.rng.choice(["namedtuple", "record", "collections.namedtuple"])
        self.lines.append(self.rng.choice([
            f"R = {maker}('R', {spelled}, defaults=[{', '.join(defaults.values())}])",
            f"class R({maker}('R', {spelled})): pass",
            "R = NamedTuple('R', [" + ", ".join(f"({name!r}, object)" for name in fields) + "])",
            "class R(typing.NamedTuple):" + "".join(f"\n {name}: object" + (f" = {defaults[name]}" if name in defaults else "") for name in fields),
        ]))
        return self.use(self.heir("R", fields, "def __new__(cls, ALL): return super().__new__(cls, ALL)"), fields)

    def function(self, names):
        name = self.rng.choice(names)
        parameters = ", ".join(f"{each}={self.thing(each)}()" for each in names)
        self.lines.append(f"def f({parameters}): return {name}\nclass C:\n def f(self, {parameters}): return {name}")
        return self.call(f"partial({self.rng.choice(['f', 'C().f', 'C.f, C()'])}, {self.arguments(names, are_bound=True)})", names), name

    def heir(self, base, names, method):
        """Sometimes adds a subclass that passes its two arguments on."""
        if self.rng.random() < 0.8:
            return base
        self.lines.append(f"class Heir({base}):\n " + method.replace("ALL", "x, y", 1).replace("ALL", "y, x"))
        return "Heir"

    def use(self, record, names):
        name = self.rng.choice(names)
        return f"{self.call(record, names)}.{name}", name


def write_program(rng, kind):
    """Returns a program that Python can run, the blocking calls that ran, and those that may be blamed too."""
    while True:
        writer, ran, names = Writer(rng), set(), {}
        expression, name = kind(writer, list("abcd"))
        source = HEADER + "\n".join(writer.lines) + f"\nasync def task(): {expression}.pulse()\n"
        names["input"] = ran.add
        try:
            exec(source, names)
            names["task"]().send(None)
        except StopIteration:
            return source, ran, writer.defaults.get(name, set())
        except (AttributeError, TypeError):
            continue


rng = random.Random(0)
kinds = [Writer.dataclass, Writer.dataclass, Writer.late_dataclass, Writer.named_tuple, Writer.function]
programs = {f"record{at}.py": write_program(rng, kind) for at, kind in enumerate(kinds * PROGRAM_COUNT)}
report = check_files({file: source for file, (source, _, _) in programs.items()})
reported = {file: set() for file in programs}
for call in (call for finding in report.findings for call in finding.calls):
    reported[call.file].update(map(int, re.findall(r"input\((\d+)\)", call.source)))

complaints = [
    f"In {file}, {sorted(ran)} ran and {sorted(reported[file])} are reported:\n{source.removeprefix(HEADER)}"
    for file, (source, ran, excused) in programs.items() if not ran <= reported[file] <= ran | excused
]
assert_none(sorted(complaints, key=len), f"{len(programs)} programs", shown=5)
