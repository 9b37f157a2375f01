#!/usr/bin/env python3
"""Runs programs whose task is started or lost, with a demo that runs the event loop in each other file.

A board never runs those demos. So the task has to be reported just if it's lost when main.py runs.
"""
import itertools
from types import SimpleNamespace

from harness import assert_none, check, side_by_side, write

# `|` ends a line.
FILES = {
    "main.py": "import asyncio, pump",
    "boot.py": "import asyncio, clock",
    "pump.py": "import asyncio, tasks|def start(): tasks.start()",
    "clock.py": "import asyncio",
    "tasks.py": "import asyncio|async def job(): pass|def start(): asyncio.create_task(job())",
    "unused.py": "import asyncio, pump",
}
DEMO = "|async def demo(): pass|if __name__ == '__main__': RUN"
DEMO_RUNS = ["asyncio.run(demo())", "asyncio.get_event_loop().run_forever()"]
FOREVER = "|if __name__ == '__main__': asyncio.get_event_loop().run_forever()"
RUNNER = "|def run(main): asyncio.run(main)"
START = "|import tasks|tasks.start()"
PROGRAMS = [
    {"main.py": "|pump.start()"},
    {"main.py": "|if __name__ == '__main__': pump.start()"},
    *({"main.py": FOREVER, file: START} for file in ["boot.py", "clock.py", "pump.py"]),
    {"main.py": "|pump.start()" + FOREVER},
    *(
        {"main.py": f"|async def main(): pump.start(); {last}|def go(): pump.run(main())|{guard}go(){after}", "pump.py": RUNNER}
        for last in ["pass", "await asyncio.sleep(1)"]
        for guard in ["", "if __name__ == '__main__': "] for after in ["", FOREVER]
    ),
]


def is_lost(sources):
    waiting = []

    async def sleep(_):
        waiting.clear()

    def run(main):
        waiting.clear()
        list(main.__await__())

    def load(name, *_):
        if name not in modules:
            modules[name] = SimpleNamespace(__name__=name, __builtins__={"__import__": load})
            exec(sources[f"{name}.py"], vars(modules[name]))
        return modules[name]

    modules = {"asyncio": SimpleNamespace(
        sleep=sleep, run=run, create_task=lambda job: waiting.append(job.close()),
        get_event_loop=lambda: SimpleNamespace(run_forever=waiting.clear),
    )}
    exec(sources["boot.py"] + "\n" + sources["main.py"], {"__name__": "__main__", "__builtins__": {"__import__": load}})
    return bool(waiting)


def is_misjudged(number, case):
    program, demo_file, demo_run = case
    demo = {demo_file: DEMO.replace("RUN", demo_run)}
    sources = {file: (start + program.get(file, "") + demo.get(file, "")).replace("|", "\n") for file, start in FILES.items()}
    write({file if file in ("main.py", "boot.py") else f"lib/{file}": source for file, source in sources.items()}, str(number))
    reports = [check(*options, ".", cwd=str(number)) for options in [[], ["--drivers", "lib"]]]
    return any((report.exit_code, len(report.found("never started"))) != (is_lost(sources),) * 2 for report in reports)


cases = list(itertools.product(PROGRAMS, ["pump.py", "clock.py", "tasks.py", "unused.py"], DEMO_RUNS))
wrong = [str(case) for case in itertools.compress(cases, side_by_side(is_misjudged, itertools.count(), cases))]
assert_none(wrong, f"{len(cases)} programs")
