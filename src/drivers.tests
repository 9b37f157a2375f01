import ./report
import ./samples { analysis_of }

// Lists the lines that each finding shows, which end with its own. Those in led.py have an L.
// Her source begins at line 2.
fn shown(source: Str, driver: Str, script: Str = "") -> Text {
  analysis =
    analysis_of("import led, machine|{source}", [("lib/script.py", script), ("lib/led.py", driver)])
  drivers = Drivers.of(analysis, Set.of(analysis.program.files[1..].map(file => file.module)))
  found = sift(analysis, findings.find_all(analysis), drivers)
  entries =
    report.show(analysis, found, none, drivers).split_text("\n\n").map(entry => places_in(entry))
  entries.filter(entry => not entry.is_empty()).join("; ")
}

fn places_in(entry: Str) -> Text {
  own = entry.cut(' ').0.strip_suffix(":") else return ""
  var places =
    entry.lines().filter(line => line.contains(", in ")).map(line => line.trim().cut(',').0)
  places.push_unique(own)
  places.join(" ").replace("main.py:", "").replace("lib/led.py:", "L")
}

test "a stall in a driver is shown if her task runs into it, with the calls from there" {
  stall = each("time.sleep(1)", "while x: pass", "for _ in x: pass")
  driver = "def send():| {stall}|def show(): send()|async def demo(): send()"
  expect shown("async def task(): led.show()", driver) == "2 L3 L2"
  expect shown(
    each("", "led.show()", "async def task(): await asyncio.to_thread(led.show)"),
    driver,
  ) == ""
}

test "a driver's task or callback is hers if her program starts it" {
  driver = "async def poll(): input()|def beep(_): input()"
    + "|def start(): asyncio.create_task(poll())|def arm(): machine.Pin(1).irq(beep)"
    + "|def ask(): machine.Timer(1, callback=input)"
    + "|if __name__ == '__main__': start(); arm(); ask(); machine.Pin(2).irq(input)"
  run = "|asyncio.get_event_loop().run_forever()"
  (source, expected) = each(
    ("led.beep(0)", ""),
    ("asyncio.create_task(led.poll())", "L1"),
    ("async def task(): await asyncio.gather(led.poll())", "L1"),
    ("led.start()", "L1"),
    ("machine.Pin(3).irq(led.beep)", "L2"),
    ("led.arm()", "L2"),
    ("led.ask()", "L5"),
  )

  expect shown(source + run, driver) == expected
}

test "her helper is a task's code even if only a demo runs it" {
  driver = "def show(): input()|async def demo(): main.log()|import main"
  expect shown("def log():| input()| led.show()", driver) == "L2 3; 4 L1"
}

test "she's told if she has a driver create a task, and never runs the event loop" {
  driver = "async def poll(): pass|def start(): asyncio.create_task(poll())|if __name__ == '__main__': start()"
  expect shown("led.start()", driver) == "L2"
  expect shown("", driver) == ""
}

test "a driver's task is shown if her main cuts it off, though a demo's chain is shorter" {
  driver =
    "async def poll(): pass|def start(): asyncio.create_task(poll())|async def demo(): start()"
      + "|if __name__ == '__main__': asyncio.run(demo())"
  script = each("", "import led|asyncio.run(led.demo())")
  helper = "def set_up(): led.start()|"
  expect shown(helper + "async def main(): set_up()|asyncio.run(main())", driver, script)
    == "3 2 L2"
  expect shown(
    helper + "async def main(): set_up(); await asyncio.sleep(1)|asyncio.run(main())",
    driver,
    script,
  ) == ""
  expect shown("asyncio.run(led.demo())", driver) == "L3 L2"
  expect shown(helper, driver) == ""
}

test "what a driver fails to start is shown if she uses that code" {
  body = each("job()", "asyncio.create_task(job)", "machine.Pin(1).irq(job)", "unseen(job())")
  driver = "async def blink(): pass|def launch(job=blink): {body}"
  run = "|async def water(): await led.blink()|asyncio.get_event_loop().run_forever()"
  expect shown(run, driver) == ""
  expect shown("led.launch({each("", "water", "led.blink")})" + run, driver) == "L2"
}

test "she's told if a driver drops the wait that her function returns" {
  expect shown("led.launch(lambda: asyncio.sleep(1))", "def launch(job): job()") == "L1"
}

test "a chain begins at the task that she starts, even if a demo awaits that" {
  driver = "async def send(): input()|async def poll(): await send()|async def demo(): await poll()"
  expect shown("asyncio.run(led.poll())", driver) == "L2 L1"
}

test "each kind of fault is shown, however her program gets to it" {
  fault =
    each("input()", "while x: pass", "asyncio.sleep(1)", "idle()", "asyncio.create_task(idle)")
  hook = each("__await__", "__getitem__", "__del__")
  driver = "async def settle():| {fault}|async def idle(): pass"
    + "|class Base:| def go(self): return settle()| {hook} = go|class Valve(Base): pass"
    + "|class Quiet(Base):| def {hook}(self): pass"
    + "|def make(): return Valve()|async def demo(): await Valve()"
    + "|if __name__ == '__main__': getattr(Valve(), x)"
  start = "import dataclasses, functools; asyncio.get_event_loop().run_forever()|"
  uses = [
    "led.Valve()",
    "led.make()",
    "class Mine(led.Valve): pass|Mine()",
    "functools.partial(led.Valve)()",
    "list(map(led.Valve, x))",
    "@dataclasses.dataclass|class Bed: valve: object = dataclasses.field(default_factory=led.Valve)|Bed()",
    "getattr(led, x)",
    "getattr(led.Quiet(), x, None)",
    "getattr(led.Quiet, x)",
  ]

  for source in uses { expect shown(start + source, driver) == "L2" }
  for source in ["", "led.Valve", "led.Quiet()", "getattr(machine, x)"] {
    expect shown(start + source, driver) == ""
  }
}

test "a demo doesn't hide a task that main cuts off, if her run is in a function" {
  source = "async def main(): asyncio.create_task(led.demo())|def go(): asyncio.run(main())|go()"
  expect shown(source, "async def demo(): pass|if __name__ == '__main__': asyncio.run(demo())")
    == "2"
}

test "a driver's task isn't shown if it's only an unused script that never runs the event loop" {
  source = "led.start()|if __name__ == '__main__': asyncio.get_event_loop().run_forever()"
  driver = "async def poll(): pass|def start(): asyncio.create_task(poll())"
  expect shown(source, driver, "import led|led.start()") == ""
}
