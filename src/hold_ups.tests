import ./samples { analysis_of, indented }

// Lists the milliseconds of each blocking call's hold-up, and then the longest's, with ? for no
// known end. In the source, `nap` is a blocking sleep and PAUSE is a guaranteed pause.
fn held(source: Str) -> Text {
  (_, hold_ups) = check(source)
  "{hold_ups.through.values().map(length => brief(length)).join(" ")} of {brief(hold_ups.longest)}"
}

fn check(source: Str) -> (Analysis, HoldUps) {
  lines = source.replace("PAUSE", "await asyncio.sleep(0)")
  analysis = analysis_of("{lines}|from time import sleep_ms as nap")
  timing = Timing.of(analysis, findings.find_all(analysis), Promises.of(analysis.program))
  (analysis, timing.shown)
}

fn brief(length: Length) -> Text {
  if length is :endless { "?" } else { length.text().trim_suffix(" ms") }
}

fn task(body: Str) -> Text { "async def task():|{indented(body)}|" }

test "the calls between two guaranteed pauses are added up" {
  expect held(task("pass")) == " of 0"
  expect held(task("nap(1)|nap(2)|PAUSE|nap(4)|await other()|nap(8)")) == "3 3 12 12 of 12"
  expect held(task("if x: nap(1)|else: nap(2)|nap(4)")) == "5 6 6 of 6"
  expect held(task("nap(1)|input()|PAUSE|nap(4)")) == "? ? 4 of ?"
}

test "other tasks and startup aren't added" {
  other = "async def other(): nap(2)|nap(100)|while x: pass"
  expect held(task("nap(1)|await asyncio.{each("gather", "create_task")}(other())") + other)
    == "1 2 of 2"
}

test "a helper returns to the caller that called it, or to any after a pause" {
  callers = "async def a(): nap(10); await f()|async def b(): await f(); nap(20)|"
  expect held(callers + "async def f(): nap(1)") == "11 21 21 of 21"
  expect held(callers + "async def f(): nap(1); PAUSE; nap(2)") == "11 22 11 22 of 22"
}

test "counted loops multiply, and a lap that pauses is one of the count" {
  expect held(task("for _ in range(3):| for _ in a, b: nap(1)")) == "6 of 6"
  expect held(task("for _ in range(1): nap(1); PAUSE; nap(2)")) == "1 2 of 2"
  expect held(task("for _ in range(9): nap(1); PAUSE; nap(2)")) == "3 3 of 3"
  expect held(task("for _ in range(3):| if x: PAUSE; nap(100)| else: nap(1)")) == "102 102 of 102"
  expect held(task("for _ in range(3):| if x: nap(100); break| nap(1)")) == "102 102 of 102"
  expect held(task("nap(1)|for _ in range(0): nap(100)|nap(2)")) == "3 0 3 of 3"
  expect held(task("for _ in range(86400001): nap(1)")) == "? of ?"
}

test "only a call that can be repeated without a count has no known end" {
  expect held(task("for _ in x: nap({each("0", "1")})")) == "? of ?"
  expect held(task("for _ in x:| if y: nap(1); break")) == "1 of 1"
  expect held(task("f()") + "def f():| nap(1)| if x: f()") == "? of ?"
  expect held(task("f()") + "def f():| if x: f()| else: nap(1)") == "1 of 1"
  expect held(task("nap(1)|PAUSE|await task()")) == "1 of 1"
  expect held(task("PAUSE|if x: await task()|nap(1)")) == "? of ?"
}

test "a loop that's still a problem has no known end, even without a blocking call" {
  expect held(task("while x: pass")) == " of ?"
  expect held(task("nap(1)|PAUSE|nap(2)|while True: pass")) == "1 ? of ?"
}

test "a promise counts the laps that start after a pause" {
  expect held(task("while x:  # stallcheck: 2 laps| nap(1)")) == "2 of 2"
  expect held(task("while {each("x", "x and y", "not x")}:  # stallcheck: 2 laps| nap(1)|nap(4)"))
    == "6 6 of 6"
  expect held(task("while True:  # stallcheck: 2 laps| await other()| nap(1)")) == "3 of 3"
  expect held(task("while not nap(10):  # stallcheck: 2 laps| nap(1)")) == "32 32 of 32"
  expect held(task("while True:| while x: nap(1)  # stallcheck: 2 laps")) == "? of ?"
}

test "a promise is ignored where the code gives the number" {
  expect held(task("for _ in range(3): nap(1)  # stallcheck: {each("1 lap", "9 ms")}")) == "3 of 3"
  expect held(task("nap(1); nap(x); input()  # stallcheck: 10 ms")) == "21 21 21 of 21"
  expect held(task("(nap or input)(50)  # stallcheck: 10 ms")) == "50 of 50"
}

test "a promise is for a comprehension only if its line has no other loop" {
  expect held(task("[nap(1) for _ in x]  # stallcheck: 2 laps")) == "2 of 2"
  expect held(task("while [nap(1) for _ in x]: pass  # stallcheck: 2 laps")) == "? of ?"
}

test "a generator's parts run between the laps of its loop" {
  generator = "def g():| for _ in range(3):|  nap(1)|  yield|  nap(2)"
  expect held(task("for _ in g(): PAUSE") + generator) == "3 3 of 3"
  expect held(task("for _ in g(): pass") + generator) == "? ? of ?"
  expect held(task("with g(): nap(4)") + "def g(): nap(1); yield; nap(2)").ends_with("of 7")
}

test "a blocking call may take its time and then raise" {
  expect held(task("try: nap(1); PAUSE|except OSError: nap(2)|nap(4)")) == "7 7 7 of 7"
  expect held(task("try:| if nap(1): PAUSE|finally: nap(2)")) == "3 3 of 3"
  expect held(task("try: await f()|except OSError: nap(2)") + "async def f(): nap(1); PAUSE")
    == "3 3 of 3"
}

test "a cancel goes through each cleanup on the way to its handler" {
  caller = task("try: await f(); PAUSE|except asyncio.CancelledError: nap(8)")
    + "async def f():| try: PAUSE| "
  cleanup = each(
    "finally:|  for _ in range(2): nap(1)",
    "except asyncio.CancelledError: nap(2); raise",
    "except Exception: pass| finally: nap(2)",
  )
  expect held(caller + cleanup) == "10 10 of 10"
}

test "a cancel goes through a context manager's own handler" {
  manager = "def g():| try: yield| except asyncio.CancelledError: nap(2)"
  expect held(task("with g():| try: PAUSE| finally: nap(1)") + manager).starts_with("3 3")
}

test "only a wait in the try leads to a handler for a timeout" {
  expect held(task("while True:| try: nap(1); PAUSE; nap(2)| except asyncio.TimeoutError: nap(4)"))
    == "5 3 5 of 5"
}

test "a wait that fails starts a promise afresh" {
  body = "| if y: nap(1); continue| try: PAUSE| except OSError: nap(10)"
  expect held(task("while x:  # stallcheck: 2 laps" + body)) == "12 12 of 12"
}

test "an exit gets past a handler for any Exception" {
  (line, expected) = each(
    ("work()", "1 2 of 2"),
    ("sys.exit()", "3 3 of 3"),
    ("raise asyncio.CancelledError", "3 3 of 3"),
  )
  expect held(task("try:| try: nap(1); {line}; PAUSE| except Exception: PAUSE|finally: nap(2)"))
    == expected
}

test "a call that nothing leads to still takes its time" {
  expect held(task("try: {each("pass", "f()")}|except OSError: nap(1); nap(2)") + "def f(): pass")
    == "3 3 of 3"
  expect held(task("f()|nap(1)") + "def f(): raise NotImplementedError") == "1 of 1"
}

// Lists the lines of each chain that isn't the usual one.
fn other_chains(source: Str) -> List<List<Size>> {
  (analysis, hold_ups) = check(source)
  hold_ups.chains.values().map(chain => chain.map(step => analysis.flow.labels[step].line))
}

test "the usual chain stays unless another has a longer hold-up" {
  helpers = "def f(): nap(1)|def g(): f()|"
  expect other_chains(helpers + task(each("g()|PAUSE|f()", "g()|f()", "f(); PAUSE; f(); f()")))
    == []
  expect other_chains(helpers + task("f()|PAUSE|g()|nap(1)")) == [[6, 2]]
  expect other_chains(helpers + task("f()|PAUSE|for _ in x: f()")) == [[6]]
  expect other_chains(helpers + task("f()|PAUSE|f(); input()") + "async def main(): await task()")
    == [[7, 6]]
  expect other_chains("def f(): input()|" + task("f()|PAUSE|f(); f()")) == []
}

test "a hold-up that begins in a helper takes the call that it comes out of" {
  expect other_chains("async def f(): PAUSE; nap(1)|" + task("await f()|await f()|nap(1)")) == [[4]]
}

test "a chain shows the recursion that makes its hold-up endless" {
  expect other_chains("def f():| if x: nap(1); f()| else: nap(2)|" + task("f()")) == [[5, 2]]
  expect other_chains("def f():| if x: f()| else: nap(2)| nap(1)|" + task("f()")) == [[6, 2]]
}

test "a callback has a hold-up of its own, with the arguments that it's handed" {
  start = "from functools import partial|loop = asyncio.get_event_loop()|def f(ms): nap(ms)|"
  for call in ["call_later(99, nap, 2)", "call_soon(partial(nap, 2))", "call_later(99, f, 2)"] {
    expect held(start + task("loop.{call}|nap(1)")) == "2 1 of 2"
  }

  expect held(start + "loop.call_soon(input)  # stallcheck: 3 ms") == "3 of 3"
  expect held(start + "loop.call_soon({each("nap", "f")}, {each("x", "*x")})") == "? of ?"
  expect held(start + "f(1)|asyncio.create_task(x).add_done_callback(f)") == "? of ?"
}

test "a builtin that runs her code for each item is an uncounted loop" {
  helpers = "def f(_): nap(1)|def g():| while x: f(0); yield|class A:| def __iter__(self): return self| def __next__(self): f(0)|"
  line = each(
    "sum(g())",
    "list(A())",
    "[*g()]",
    "a, b = g()",
    "1 in g()",
    "bytes(g())",
    "[].extend(g())",
    "sorted(x, key=f)",
    "list(map(f, x))",
  )
  expect held(helpers + task(line)) == "? of ?"
  expect held(
    helpers + task(each("next(g())", "next(A())", "g().send(None)", "if next(g()): pass"))
  ) == "1 of 1"
}

test "asking for an item may run a generator to its end" {
  expect held("def g(): yield; nap(1)|" + task("next(g(), 0)|nap(2)")) == "3 3 of 3"
}

test "all that makes an object is added up" {
  start = "from dataclasses import dataclass, field|def f(): nap(1)|@dataclass|class A:"
    + "| a: int = field(default_factory=f)| b: int = field(default_factory=f)"
    + "| def __new__(cls): nap(4)| def __post_init__(self): nap(8)|"
  expect held(start + task("A()")) == "14 14 14 of 14"
  outer = "@dataclass|class B:| a: A = field(default_factory=A)|"
  expect held(start + outer + task("B()")) == "14 14 14 of 14"
  expect held(start + outer + " b: A = field(default_factory=A)|" + task("B()")) == "? ? ? of ?"
}

test "a generator expression is counted only if it's used up where it's written" {
  naps = "(nap(1) for _ in range(3))"
  expect held(task(each("sum{naps}", "''.join{naps}", "[*{naps}]") + "|nap(2)")) == "5 5 of 5"
  kept = each(naps, "enumerate{naps}", "map(nap, y)", "(z for z in {naps})")
  use = each("list(it)", "list(zip(it))", "for _ in it: pass", "''.join(it)")
  expect held(task("it = {kept}|PAUSE|nap(2)|{use}|PAUSE|nap(4)")) == "? ? 4 of ?"
}

// The loop asks once more than it has laps, and `enumerate` is taken to ask once too.
test "a promise counts a generator's items, also through enumerate" {
  (source, expected) = each(("g()", "4 of 4"), ("enumerate(g())", "5 of 5"))
  expect held(
    "def g():| while True: nap(1); yield|" + task("for _ in {source}: pass  # stallcheck: 3 laps")
  ) == expected
}

test "a dropped generator's cleanup may come into any hold-up" {
  user = "|" + task("for _ in g(): PAUSE; break|nap(2)")
  expect held(
    "def g():| try: yield| {each("finally", "except", "except GeneratorExit")}: nap(1)" + user
  ) == "? ? of ?"
  expect held("def g():| yield| try: pass| finally: nap(1)" + user) == "3 3 of 3"
  expect held("def g():| try: yield| finally: pass" + user) == "2 of 2"
}

test "a hold-up goes on from her own timeout into its handler" {
  read = "class Late(asyncio.TimeoutError): pass|def read(): nap(40); raise "
    + each("TimeoutError", "Late()")
  expect held(task("try: read(); PAUSE|except asyncio.TimeoutError: nap(40)") + read)
    == "80 80 of 80"
}
