#!/usr/bin/env python3
"""Runs random programs to see which of a driver's functions they use, and blanks out the others.

With --drivers, her own rows and findings have to be those of the whole program. The driver's findings,
their chains of calls and the longest hold-up have to be those of the program with the blanks.
"""
import random
from types import SimpleNamespace

from harness import check, side_by_side, write

PROGRAM_COUNT = 150
IMPORTS = "import asyncio, machine, time"


def use(rng, functions, may_await):
    name, is_async = rng.choice(functions)
    if is_async:
        return rng.choice([f"asyncio.create_task({name}())"] + [f"await {name}()"] * 2 * may_await)
    return rng.choice([f"{name}()", f"{name}()", f"machine.Pin(1).irq({name})"])


def statement(rng, functions, is_async):
    nap = f"time.sleep_ms({rng.randint(1, 60)})"
    simple = [nap, nap, "asyncio.sleep(1)"] + ["await asyncio.sleep(0)"] * is_async
    line = use(rng, functions, is_async) if functions and rng.random() < 0.5 else rng.choice(simple)
    return rng.choice([""] * 12 + ["for _ in 1, 2: "] * 2 + ["while machine.busy(): "]) + line


def define(rng, name, functions):
    """Returns the lines of a function that may use the earlier ones, and adds it to them."""
    is_async = rng.random() < 0.6
    body = ["    " + statement(rng, functions, is_async) for _ in range(rng.randint(1, 3))]
    functions.append((name, is_async))
    return [f"{'async ' * is_async}def {name}():", f"    print('{name}')", *body]


def functions_run(main, driver):
    """Runs each task and callback as soon as it's handed over, and each `while` once."""
    class Wait:
        def __await__(self):
            yield

    ran = set()
    modules = {
        "asyncio": SimpleNamespace(
            sleep=lambda _: Wait(),
            create_task=lambda task: list(task.__await__()),
            get_event_loop=lambda: SimpleNamespace(run_forever=lambda: None),
        ),
        "machine": SimpleNamespace(busy=lambda: True, Pin=lambda _: SimpleNamespace(irq=lambda handler: handler())),
        "time": SimpleNamespace(sleep_ms=lambda _: None),
    }
    for name, lines in ("led", driver), ("__main__", main):
        names = {"__name__": name, "__builtins__": {"print": ran.add, "__import__": lambda name, *_: modules[name]}}
        exec("\n".join(lines).replace("while ", "if "), names)
        modules[name] = SimpleNamespace(**names)
    return ran


def check_with(top, driver, *options):
    """Returns the table's rows, the findings, and the line on the longest hold-up."""
    write({"lib/led.py": "\n".join(driver)}, top)
    report = check(*options, "main.py", "lib", cwd=top)
    problems = len(report.findings) - len(report.found("note"))
    assert not report.stderr and report.exit_code == bool(problems), report
    assert report.summary[-1] == f"{problems or 'No'} problem{'s' * (problems != 1)} in 2 files.", report
    return report.rows, report.findings, report.summary[:-1]


def in_file(file, entries):
    return [entry for entry in entries if entry.file == file]


def compare(seed):
    """Returns how many of the driver's findings were kept, and how many were left out."""
    rng, functions = random.Random(seed), []
    bodies = {f"d{n}": define(rng, f"d{n}", functions) for n in range(7)}
    on_import = rng.choice(["", "", use(rng, functions, False)])
    demo = f"if __name__ == '__main__': {use(rng, functions, False)}"
    driver = [IMPORTS, *[line for body in bodies.values() for line in body], on_import, demo]

    functions = [(f"led.{name}", is_async) for name, is_async in functions]
    main = [f"{IMPORTS}, led", *[line for n in range(2) for line in define(rng, f"m{n}", functions)]]
    main += [use(rng, functions, False), "asyncio.get_event_loop().run_forever()"]
    ran = functions_run(main + [use(rng, [hers], False) for hers in functions[-2:]], driver)
    blanked = [IMPORTS, *[line * (name in ran) for name, body in bodies.items() for line in body], on_import]

    top = f"drivers{seed}"
    write({"main.py": "\n".join(main)}, top)
    limit = ["--limit", "60"] * (seed % 3 > 0)
    all_rows, everything, _ = check_with(top, driver, *limit)
    _, used, expected_longest = check_with(top, blanked, *limit)
    kept = in_file("lib/led.py", used)
    expected = in_file("main.py", all_rows), sorted(in_file("main.py", everything) + kept), expected_longest
    rows, findings, longest = check_with(top, driver, *limit, "--drivers", "lib")
    assert (rows, sorted(findings), longest) == expected, (seed, rows, sorted(findings), longest, expected)
    return len(kept), len(in_file("lib/led.py", everything)) - len(kept)


kept, left_out = map(sum, zip(*side_by_side(compare, range(PROGRAM_COUNT))))
assert min(kept, left_out) > PROGRAM_COUNT, "the programs have too few findings"
print(f"{kept} of the drivers' findings were kept, and {left_out} were left out")
