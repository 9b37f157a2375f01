import ./circuits
import ./samples { indented, program_of }
import ./search { Reached }

const helpers = """
  async def always(): await asyncio.sleep(1)
  async def never(): pass
  async def risky():
    sensor.read()
    await always()

  """

// Whether a task can go around `while True:` with this body.
fn spins(body: Str) -> Bool {
  program = program_of("{helpers}async def task():| while True:|{indented(body)}")
  flow = Flow.of(program, Facts.of(program))
  outermost = flow.loops.last() else panic("there's a loop")
  circuits.find(flow.steps, Reached.from(flow.entries, flow.steps), outermost.span) is not none
}

test "only a wait that's sure to pause ends a circuit" {
  expect not spins("await asyncio.sleep(0)") and not spins("await always()")
  expect spins(each("pass", "await never()", "always()", "await other()", "time.sleep(1)"))
}

test "every branch has to pause" {
  expect spins("if x: await always()")
  expect not spins("if x: await always()|else: await always()")
  expect spins("if x: continue|await always()")
  expect not spins("if x: break|await always()") and not spins("if x: return|await always()")
  expect spins("match x:| case 1: await always()")
  expect not spins("match x:| case 1: await always()| case _: await always()")
}

test "a constant test goes only one way" {
  expect not spins("if 1: await always()") and spins("if False: await always()")
  expect not spins("while True: pass") and not spins("assert False")
}

test "an await may be cut short" {
  expect spins(each("x and await always()", "x or await always()", "1 < x < await always()"))
  expect spins("y = await always() if x else 0") and spins("[await always() for _ in x]")
  expect not spins("await always() or x")
  expect not spins("if x and await always(): pass|else: await always()")
  expect not spins("if not (x and await always()): await always()")
}

test "an inner loop may not run at all" {
  expect spins("while x: await always()") and spins("for _ in x: await always()")
  expect not spins("while x: pass|else: await always()")
  expect spins("while x: break|else: await always()")
  expect not spins("while True:| await always()| if x: break")
}

test "a range is sure to have an item only if its bounds say so" {
  expect spins("for _ in range({each("0", "3, 3", "3, 1, 1", "1, 3, -1", "x, 3")}): await always()")
  expect not spins("for _ in range({each("3", "1, 3", "1, 3, 2", "3, 1, -1")}): await always()")
}

test "a time limit doesn't make a doubtful wait sure to pause" {
  waited = each("never()", "other", "asyncio.create_task(never())", "asyncio.gather(always())")
  expect spins("await asyncio.wait_for({waited}, 5)")
  expect not spins("await asyncio.wait_for(always(), 5)")
}

test "an exception can skip the pause" {
  expect spins("try:| sensor.read()| await always()|except OSError: pass")
  expect spins("try: await risky()|except OSError: pass")
  expect spins("try: await asyncio.sleep(1 / x)|except ZeroDivisionError: pass")
  expect not spins("try: await risky()|except OSError: await always()")
  expect not spins("try:| await always()| sensor.read()|except OSError: pass")
  expect not spins("try:| print(1)| await asyncio.sleep(5 * 60)|except OSError: pass")
  expect not spins("await risky()")
}

test "an exception passes a handler that may not catch it" {
  expect spins("try:| try: await risky()| except KeyError: await always()|except: pass")
  expect not spins("try:| try: await risky()| except Exception: await always()|except: pass")
  expect spins("try:| try: pass| except: await always()| else: await risky()|except: pass")
}

test "a finally runs on every way out" {
  expect not spins("try: continue|finally: await always()")
  expect spins("try: return|finally: continue")
  expect not spins("try:| if x: break| await always()|finally: pass")
}

test "a loop over what plainly has items runs at least once" {
  filled = each("range(3)", "range(1, 4)", "range(9, 0, -1)", "range(n)", "[1]", "pair", "'ab'")
  expect not spins("n = const(3); pair = (1, 2)|for _ in {filled}: await always()")
  empty = each("range(0)", "range(4, 1)", "range(1, 4, -1)", "range(n - 3)", "[*x]", "items", "()")
  expect spins("n = 3; items = [1]|for _ in {empty}: await always()")
  expect not spins("for _ in itertools.count(): pass")
}

test "a range may be empty if an unseen file may replace its bound" {
  body = "global N|N = 3|for _ in range(N): await always()\nfrom "
  expect spins(body + "settings import *") and not spins(body + "machine import *")
}

test "a timeout or a cancel comes after a pause, unless she raises it herself" {
  class = each("asyncio.TimeoutError", "(asyncio.CancelledError, asyncio.TimeoutError)")
  expect not spins("try: await risky()|except {class}: pass")
  expect spins("try:| if x: raise asyncio.TimeoutError()| await always()|except {class}: pass")
  expect spins("try: await risky()|except (asyncio.TimeoutError, OSError): pass")
}

test "a task that has already been canceled or timed out raises without a pause" {
  class = each("asyncio.CancelledError", "asyncio.TimeoutError")
  job = "job = asyncio.create_task(always())|async def join(): await job|"
  expect spins("{job}try: await {each("job", "join()")}; await always()|except {class}: pass")
  expect not spins("{job}try: await always()|except {class}: pass|await join()")
}

test "a generator that was made earlier may have run out" {
  ticks = "async def ticks(): await always(); yield; await always()|"
  expect spins(ticks + "if x: stream = ticks()|async for _ in stream: pass")
  expect not spins(ticks + "async for _ in ticks(): pass")
}

test "a generator swallows an exception if a manager around its yield does" {
  manager = "@contextlib.contextmanager|def m():| with "
  expect spins(manager + "contextlib.suppress(OSError): yield|with m(): await risky()")
  expect not spins(manager + "other: yield|with m(): await risky()")
}

test "an async with pauses only if its manager must" {
  expect spins("async with {each("asyncio.Lock()", "other", "asyncio.timeout(1)")}: pass")
  manager = "class M:| async def __aenter__(self): pass| async def __aexit__(self, *e): "
  expect not spins(manager + "await always()|async with M(): continue")
  expect spins(manager + "pass|async with M(): continue")
}

test "a manager can swallow the exception that skips the pause" {
  expect spins("with contextlib.suppress(OSError): await risky()")
  expect not spins("with other: await risky()")
  manager = "class M:| def __enter__(self): pass| def __exit__(self, *e): "
  expect spins(manager + "return True|with M(): await risky()")
  expect not spins(manager + each("pass", "return False") + "|with M(): await risky()")
}

test "a generator can be a manager" {
  manager = "@contextlib.asynccontextmanager|async def m():| "
  expect not spins(
    manager + each("await always(); yield", "yield; await always()") + "|async with m(): pass"
  )
  expect spins(manager + "try: yield| except OSError: pass|async with m(): await risky()")
  expect not spins(manager + "try: yield| finally: pass|async with m(): await risky()")
  expect spins(manager + "yield; await always()|try:| async with m(): await risky()|except: pass")
}

test "a cancel or an exit gets past a helper's handler for any Exception" {
  (line, class) = each(("await job", "asyncio.CancelledError"), ("sys.exit()", "SystemExit"))
  finish = "import sys|job = asyncio.create_task(always())|async def finish():"
    + "| try: {line}| except Exception: pass| await always()|try: await finish()|except "
  expect spins(finish + each(class, "", "BaseException") + ": pass")
  expect not spins(finish + each("OSError", "Exception", "KeyboardInterrupt") + ": pass")
}

test "a try whose body has no steps raises nothing" {
  expect not spins("try: ...|except Exception: continue|await always()")
}
