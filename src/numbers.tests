import ./facts { Numbers }
import ./loading { Loading }
import ./program { Program }
import ./samples { program_of, program_with }

fn numbers_of(program: Program) -> Numbers { Numbers.of(program, Loading.of(program)) }

// Lists the times that are known.
fn times(source: Str) -> Text {
  numbers_of(program_of(source)).times.values().map(time => time.text()).join(", ")
}

fn laps(source: Str) -> List<Int> { numbers_of(program_of(source)).laps.values() }

test "each sleep has its own unit" {
  expect times("time.sleep(2)") == "2000 ms"
  expect times(each("time.sleep_ms(2)", "import pyb|pyb.delay(2)")) == "2 ms"
  expect times(
    "import pyb, microcontroller|"
      + each("time.sleep_us(2)", "pyb.udelay(2)", "microcontroller.delay_us(2)")
  ) == "0.002 ms"
  expect times("(time.sleep or time.sleep_ms)(2)") == "2000 ms, 2 ms"
  expect times("import machine|machine.lightsleep(2)") == ""
}

test "a time is rounded to the nearest microsecond" {
  expect times("time.sleep({each("0.0000025", "3.4e-6", "0.000003")})") == "0.003 ms"
  expect times("time.sleep_ms(1.0005)") == "1.001 ms" and times("time.sleep(0.29)") == "290 ms"
  expect times("time.sleep_us({each("0.49", "0", "0.0", "-5", "1e-300")})") == "0 ms"
  expect times("time.sleep_us(8.64e10)") == "86400000 ms"
  huge = each("86400000001", "1e999", "9223372036854775807", "99999999999999999999")
  expect times("time.{each("sleep", "sleep_us")}({huge})") == "no known end"
}

test "the largest number that a name, a parameter or a field is given counts" {
  expect times(
    each(
      "ms = 30|ms = const(5)|time.sleep_ms(ms)",
      "ms = 5 if x else 30.0|time.sleep_ms(ms)",
      "def f(ms=5): time.sleep_ms(ms)|f(ms=30)",
      "class A:| ms = 5| def f(self): time.sleep_ms(self.ms)|A().ms = 30",
      "for ms in (5, 30): time.sleep_ms(ms)",
      "from functools import partial|partial(time.sleep_ms, 30)()",
    )
  ) == "30 ms"
}

test "a number is unknown if its name may be given anything but a written one" {
  other = each(
    "ms = 2 * 3",
    "ms += 1",
    "ms = None",
    "ms = x",
    "ms = int(7)",
    "def f(): return 7|ms = f()",
    "ms = (7, 8)[0]",
    "for ms in range(7): pass",
    "for ms, _ in enumerate([1, 1, 1]): pass",
    "d = \{1: 1}|d[500] = 1|for ms in d: pass",
    "d = [1]|fill(d)|for ms in d: pass",
  )
  expect times("ms = 5|{other}|time.sleep_ms(ms)") == ""
  expect times("def f(ms=5): time.sleep_ms(ms)|" + each("", "f(); other(f)")) == ""
}

test "a sleep that's reached through tangled partials is unknown" {
  start = "from functools import partial|p = partial(time.sleep)|"
  expect times(start + "(partial(p, 1) or partial(p, 500))()") == "500000 ms"
  expect times(start + "partial(partial(p, 1) or partial(p, 500))()") == ""
}

test "a for is counted if it's over a known range or items that are written there" {
  expect laps("N = 2|N = 3|for _ in {each("range(3)", "range(N)", "a, b, c", "[a, b, c]")}: pass")
    == [3]
  expect laps("[x for x in {each("range(0)", "range(-2)", "()")}]") == [0]
  uncounted = each("range(x)", "range(1 + 2)", "range(1, 4)", "range(*T)", "T", "[1, *T]", "'abc'")
  expect laps("T = (-9, 2)|for _ in {uncounted}: pass") == []
  expect laps("def range(n): return x|for _ in range(3): pass") == []
}

test "a number that may be replaced in a way that isn't followed is unknown" {
  start = "MS = 5|class A:| ms = MS|a = A()|time.sleep_ms(a.ms)|"
  expect times(start + each("", "other.speed = 500", "class B: pass|setattr(B(), k, v)")) == "5 ms"
  expect times(
    start + each(
      "setattr(a, k, v)",
      "setattr(A, k, v)",
      "a.__dict__.update(x)",
      "vars(a)[k] = v",
      "object.__setattr__(a, k, v)",
      "globals().update(x)",
      "import main|setattr(main, k, v)",
      "other.ms = 500",
    )
  ) == ""
}

fn times_in(files: [(Str, Str)]) -> Text {
  numbers_of(program_with(files)).times.values().map(time => time.text()).join(", ")
}

test "a number that boot.py and main.py both set stands for both" {
  boot = "import time|MS = 5|def nap(): time.sleep_ms(MS)"
  (main, expected) =
    each(("MS = 30", "30 ms, 30 ms"), ("MS = 1", "5 ms, 5 ms"), ("globals().update(x)", ""))

  expect times_in([("boot.py", boot), ("main.py", "{main}|time.sleep_ms(MS)")]) == expected
}

test "a * import from an unseen file may replace any global number, wherever that came from" {
  (setting, sleep) = each(
    ("MS = 5", "nap(MS)"),
    ("from defaults import MS", "nap(MS)"),
    ("from defaults import *", "nap(MS)"),
    ("def load():| global MS| MS = 5", "nap(MS)"),
    ("", "nap(BOOT_MS)"),
    ("ALL = (1, 5)", "for ms in ALL: nap(ms)"),
    ("MS = 5", "import main|nap(main.MS)"),
  )

  (source, expected) = each(
    ("settings", ""),
    (".settings", ""),
    ("relay", ""),
    ("folder", ""),
    ("machine", "5 ms"),
    ("folder.given", "5 ms"),
  )

  expect times_in([
    ("main.py", "{setting}|from {source} import *|{sleep}"),
    ("boot.py", "from time import sleep_ms as nap|BOOT_MS = 5"),
    ("defaults.py", "MS = 5"),
    ("relay.py", "from settings import *"),
    ("folder/given.py", ""),
  ]) == expected
}

test "a * import from an unseen file can't replace a local, or another file's number" {
  sleep = each("nap(5)", "def f(ms): nap(ms)|f(5)", "import defaults|nap(defaults.MS)")
  start = "from defaults import *|from settings import *|from time import sleep_ms as nap|"
  expect times_in([("main.py", start + sleep), ("defaults.py", "MS = 5")]) == "5 ms"
}

test "an unseen * import in a class's body may replace its objects' numbers, but no global" {
  start = "MS = 5|class Pump:| ms = 7| from settings import *|"
  expect times(start + "time.sleep_ms(MS)") == "5 ms"
  expect times(start + "time.sleep_ms(Pump().ms)") == ""
}
