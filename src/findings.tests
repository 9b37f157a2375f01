import ./samples { analysis_of, indented }

// Lists the findings in brief, as in "loop 2, note 5".
fn found(source: Str) -> Text {
  analysis = analysis_of(source)
  find_all(analysis)
    .map(finding => {
      word = match finding.kind {
        :blocking_call(_) | :blocking_callback(_) => "blocking"
        :spinning_loop(_) => "loop"
        :finite_loop(_) => "note"
        :abandoned(what) => match what {
          :coroutine(_) => "unstarted"
          :passed_out => "passed out"
          :wait => "unawaited"
          :uncalled(_) => "uncalled"
          :plain_result => "plain"
          :async_callback(_, _) => "async callback"
        }
        :no_event_loop => "no loop"
        :cut_off_by_main(_) => "cut off"
      }

      "{word} {analysis.flow.labels[finding.step].line}"
    })
    .join(", ")
}

test "a loop is reported only where a task can run it" {
  helper = "def poll():\n  while not ready(): pass\n"
  expect found(helper + "poll()\nwhile True: pass") == ""
  expect found(helper + "async def task(): poll()") == "loop 2"
  expect found(helper + "async def task(): await asyncio.to_thread(poll)") == ""
  expect found(helper + "async def a(): await b()\nasync def b(): poll(); await a()") == "loop 2"
}

test "a for loop is a note, and a comprehension isn't mentioned" {
  expect found("async def task():\n  for pin in pins: pin.off()\n  [x for x in y]") == "note 2"
}

test "a loop in a finally is reported once" {
  expect found("async def task():\n  try: f()\n  finally:\n    while x: pass") == "loop 4"
}

test "helpers that await each other pause only if one of them must" {
  task = "async def task():\n  while True: await a()\nasync def b(): await a()\n"
  expect found(task + "async def a():\n  if x: await b()") == "loop 2"
  expect found(task + "async def a():\n  if x: await b()\n  else: await asyncio.sleep(0)") == ""
}

test "a kept sleep is used up by a for too, unless the for hands out the sleeps" {
  task = "tick = asyncio.sleep(1)\nasync def task():\n  "
  expect found(task + "for _ in range(3): await tick") == "note 3"
  expect found(task + "for _ in itertools.count(): await tick") == "loop 3"
  expect found(task + each("await tick", "for nap in [tick, asyncio.sleep(1)]: await nap")) == ""
  expect found(task + "while True: await asyncio.create_task(tick)") == ""
}

test "a blocking call is reported only where a task can run it" {
  helper = "def pulse():\n  time.sleep(1)\n  input()\n"
  expect found(helper + "pulse()") == ""
  expect found(helper + "async def task(): await asyncio.to_thread(pulse)") == ""
  expect found(helper + "async def task(): await asyncio.to_thread(pulse())")
    == "blocking 2, blocking 3"
  expect found("async def task(): await time.sleep(1)") == "blocking 1"
}

test "a blocking call is found wherever it's written" {
  body = each(
    "f(x=time.sleep(1))",
    "return [1 for _ in x if time.sleep(1)]",
    "x[time.sleep(1)] += 1",
    "print(f'\{time.sleep(1)}')",
    "(lambda: time.sleep(1))()",
    "assert x, time.sleep(1)",
  )

  expect found("async def task(): {body}") == "blocking 1"
}

test "a blocking call is found wherever its function was kept" {
  body = each(
    "fs = []; fs.extend([nap]); fs[0]()",
    "fs = \{}; fs.update(\{1: nap}); fs.get(1, None)()",
    "\{}.get(1, nap)()",
    "[f() for f in \{1: nap}.values()]",
    "sorted([nap])[0]()",
    "(lambda f: f())(*[nap])",
    "Pump.run = nap; Pump.run()",
    "asyncio.get_event_loop().call_soon(Pump().later)",
  )

  pump = "class Pump:\n  def later(self): self.stop()\n  def stop(self): nap()\n"
  expect found("def nap(): time.sleep(1)\n{pump}async def task():\n  {body}") == "blocking 1"
}

// A pump's `pulse` blocks, on line 2.
fn found_with_pump(source: Str) -> Text {
  found("class Pump:| def pulse(self): time.sleep(1)|{source}")
}

test "an object is followed through a wrapper's *args and **kwargs" {
  logged = "def logged(f):| def wrapper(*args, **kwargs): f(*args, **kwargs)| return wrapper|"
  water = "@logged|def water(pump): pump.pulse()|"
  call = each("water(Pump())", "water(pump=Pump())")
  expect found_with_pump("{logged}{water}async def task(): {call}") == "blocking 2"
}

test "an argument that a wrapper passes on isn't taken for the method's own object" {
  logged = "def logged(f):| def wrapper(*args): f(*args)| return wrapper|"
  bed = "class Bed:| def pulse(self): pass| @logged| def fit(self, pump): self.pulse()|"
  expect found_with_pump("{logged}{bed}async def task(): Bed().fit(Pump())") == ""
}

test "an object is followed to a callback, from a task and into a case" {
  body = each(
    "asyncio.get_event_loop().call_later(5, lambda pump: pump.pulse(), Pump())",
    "pump = await asyncio.create_task(make()); pump.pulse()",
    "match Pump():|  case Pump() as pump: pump.pulse()",
  )

  expect found_with_pump("async def make(): return Pump()|async def task():| {body}")
    == "blocking 2"
}

test "an object is followed through the library's collections and iterators" {
  body = each(
    "for pump in itertools.cycle(pumps): pump.pulse(); await asyncio.sleep(60)",
    "next(pump for pump in pumps if pump.is_dry).pulse()",
    "min(pumps, key=id).pulse()",
    "by_name = dict(basil=Pump()); by_name['basil'].pulse()",
    "queue = asyncio.Queue(); queue.put_nowait(Pump()); (await queue.get()).pulse()",
  )

  expect found_with_pump("pumps = [Pump()]|async def task():| {body}") == "blocking 2"
}

test "a decorator of hers can be a class, an object or a method" {
  wraps = "(self, f):|  def wrapper(): Pump().pulse(); f()|  return wrapper|"
  decorator = each(
    "class Retry:| def __init__(self, f): self.f = f| def __call__(self): Pump().pulse()|@Retry",
    "class Retry:| def __call__{wraps}@Retry()",
    "class Bus:| def locked{wraps}bus = Bus()|@bus.locked",
  )

  expect found_with_pump("{decorator}|def read(): pass|async def task(): read()") == "blocking 2"
}

test "a decorator that's used twice on one function still wraps the others" {
  retry = "def retry(f):| def wrapper(): Pump().pulse(); f()| return wrapper|"
  reads = "@retry|@retry|def dial(): pass|@retry|def read(): pass|"
  expect found_with_pump("{retry}{reads}async def task(): read()") == "blocking 2"
}

test "a function that a method's decorator keeps is found where it's run" {
  plan = "class Plan:| jobs = []| def add(self, f): self.jobs.append(f); return f|plan = Plan()|"
  job = "@plan.add|def water(): Pump().pulse()|"
  expect found_with_pump("{plan}{job}async def task(): plan.jobs[0]()") == "blocking 2"
}

test "a builtin runs the function that it's given" {
  body = each(
    "list(map(lambda pump: pump.pulse(), [Pump()]))",
    "min([Pump()], key=Pump.pulse)",
    "pumps = [Pump()]; pumps.sort(key=lambda pump: pump.pulse())",
  )

  expect found_with_pump("async def task(): {body}") == "blocking 2"
}

test "a builtin runs her object's own iterator" {
  bed = "class Bed:| def __iter__(self): return self| def __next__(self): Pump().pulse()|"
  task = bed + "async def task():| "
  expect found_with_pump(task + each("list(Bed())", "sum(Bed())", "next(Bed())")) == "blocking 2"
  expect found_with_pump(task + "for _ in enumerate(Bed()): pass") == "blocking 2, loop 7"
}

test "a generator runs when it's sent a value or is zipped" {
  body = each("readings().send(None)", "for _ in zip(readings(), x): await asyncio.sleep(1)")
  expect found_with_pump("def readings(): Pump().pulse(); yield|async def task():| {body}")
    == "blocking 2"
}

test "making an object runs its __new__ and its __post_init__" {
  bed = each(
    "class Bed:| def __new__(cls): Pump().pulse(); return super().__new__(cls)",
    "@dataclass|class Bed:| def __post_init__(self): Pump().pulse()",
  )

  expect found_with_pump("{bed}|async def task(): Bed()") == "blocking 2"
}

test "a parameter's annotation says whether its calls block" {
  expect found("import socket\nasync def serve(client: socket.socket): client.recv(1)")
    == "blocking 2"
}

test "each kind of blocking call is known by its usual name" {
  (module, call) = each(
    ("time", each("sleep(1)", "sleep_ms(1)", "sleep_us(1)")),
    ("sys", each("stdin.read(1)", "stdin.readline()")),
    ("machine", each("lightsleep(1)", "deepsleep(1)", "sleep(1)", "time_pulse_us(pin, 1)")),
    ("pyb", "delay(1)"),
    (each("machine", "esp", "pyb"), "dht_readinto(pin, buffer)"),
    ("microcontroller", "delay_us(1)"),
    ("alarm", "light_sleep_until_alarms(x)"),
    ("dht", "DHT22(pin).measure()"),
    ("urequests", "post(url)"),
    ("requests", "Session().get(url)"),
    ("httpx", "get(url)"),
    ("adafruit_requests", "Session(pool).get(url)"),
    ("urllib.request", "urlopen(url)"),
    ("ntptime", "settime()"),
    ("socket", "getaddrinfo(host, 80)"),
    ("select", "select(x, x, x)"),
    ("network", "WLAN(0).scan()"),
    ("wifi", "radio.connect(x)"),
    ("umqtt.simple", "MQTTClient(x, y).wait_msg()"),
    ("os", "system(x)"),
    ("subprocess", each("run(x)", "check_output(x)", "Popen(x).communicate()")),
    ("threading", each("Thread().join()", "Event().wait()")),
    ("serial", "Serial(x).readline()"),
  )

  expect found("import {module} as library\nasync def task(): library.{call}") == "blocking 2"
}

test "a blocking call is found in cleanup that only a cancel leads to" {
  task = "async def task():\n try:\n  while True: await asyncio.sleep(1)\n"
  expect found(task + " finally: time.sleep(1)") == "blocking 4"
  expect found(task + " except asyncio.CancelledError: time.sleep(1)") == "blocking 4"
}

test "no number of direct calls hides a blocking call" {
  var source = "def helper0(): time.sleep(1); helper499()\n"
  for depth in 1..500 { source.add("def helper{depth}(): helper{depth - 1}()\n") }
  expect found(source + "async def task(): helper499()") == "blocking 1"
}

test "the event loop's callbacks count as tasks" {
  expect found("def off(): time.sleep(1)\nasyncio.get_event_loop().call_later(5, off)")
    == "blocking 1"
}

test "a signal's handler and the callback for a task's end count as tasks" {
  schedule = each(
    "asyncio.get_event_loop().add_signal_handler(15, off)",
    "asyncio.create_task(water()).add_done_callback(off)",
  )

  expect found("def off(*_): time.sleep(1)\nasync def task(): {schedule}") == "blocking 1"
}

// The body is on line 4.
fn found_in_task(body: Str) -> Text {
  found("async def water(): pass\ndef ignore(x): pass\nasync def task():\n  {body}")
}

test "a coroutine that nothing awaits or starts is reported" {
  body = each(
    "water()",
    "job = water()",
    "if water(): pass",
    "print(water())",
    "water().level",
    "ignore(water())",
    "asyncio.wait_for(water(), 5)",
  )

  expect found_in_task(body) == "unstarted 4"
  expect found_in_task(each("asyncio.sleep(1)", "asyncio.Event().wait()")) == "unawaited 4"
  expect found_in_task("while True: asyncio.sleep(1)") == "loop 4, unawaited 4"
  expect found("async def main(): pass\nmain()") == "unstarted 2"
}

test "a coroutine that's awaited, started or handed on isn't reported" {
  body = each(
    "await water()",
    "job = water(); await job",
    "asyncio.create_task(water())",
    "await asyncio.gather(water(), water(), return_exceptions=None)",
    "await asyncio.wait_for(water(), 5)",
    "async with asyncio.TaskGroup() as group: group.create_task(water())",
    "water().close()",
    "return water()",
  )

  expect found_in_task(body) == ""
}

test "a coroutine that goes to unknown code gets a note" {
  expect found_in_task(each("scheduler.add(water())", "x = water(); screen.show(x)"))
    == "passed out 4"
  expect found_in_task("x = water(); log.debug(x); await x") == ""
  expect found_in_task("x = water(); log.debug(x); asyncio.create_task(x)") == ""
  expect not Finding { step: 0, kind: :abandoned(:passed_out) }.is_problem()
}

test "a wait that a helper returns has to be awaited by each caller" {
  nap = "def nap(): return asyncio.sleep(1)\nasync def task():\n  while True: await nap()\n"
  expect found(nap) == "" and found(nap + "async def other(): nap()") == "unawaited 4"
  expect found("async def nap(): return asyncio.sleep(1)\nasync def task(): await nap()")
    == "unawaited 2"
}

test "each caller has to await a wait that a helper names or chooses, unless the helper keeps it" {
  callers = "\nasync def task(): await nap()\nasync def other(): nap()"
  returns = each("job = asyncio.sleep(1); return job", "return asyncio.sleep(1) if x else None")
  expect found("def nap(): {returns}" + callers) == "unawaited 3"

  keeps = each(
    "job = asyncio.sleep(1); jobs.append(job); return job",
    "job = jobs[0] = asyncio.sleep(1); return job",
    "global job; job = asyncio.sleep(1); return job",
  )
  expect found("def nap(): {keeps}" + callers) == ""
}

test "a task needs a coroutine" {
  expect found_in_task(each("asyncio.create_task(water)", "await water")) == "uncalled 4"
  expect found_in_task("asyncio.create_task(ignore(1))") == "plain 4"
}

test "the event loop doesn't await what a callback returns" {
  schedule = "asyncio.get_event_loop()." + each("call_soon(", "call_later(5, ", "add_reader(fd, ")
  expect found_in_task(schedule + "water)") == "async callback 4"
  expect found_in_task(schedule + "lambda: water())") == "unstarted 4"
  expect found_in_task(schedule + "lambda: asyncio.create_task(water()))") == ""
  expect found_in_task(schedule + "asyncio.create_task, water())") == ""
  expect found_in_task(schedule + "lambda job: asyncio.create_task(job()), water)") == ""
}

test "a library call that wants something else doesn't start a coroutine" {
  body = each(
    "await asyncio.sleep(water())",
    "asyncio.get_event_loop().call_later(5, water())",
    "await asyncio.to_thread(water())",
    "await asyncio.start_server(water(), '', 80)",
  )

  expect found_in_task(body) == "unstarted 4"
  expect found_in_task("time.sleep(water())") == "blocking 4, unstarted 4"
}

test "a thread doesn't await an async function, but needs no await to start" {
  run = "asyncio.get_event_loop().run_in_executor(None, "
  expect found_in_task("await " + each("asyncio.to_thread(", run) + "water)") == "async callback 4"
  expect found_in_task(run + "ignore, 1)") == ""
  expect found_in_task("f = water if x else ignore; await (f() if x else asyncio.to_thread(f))")
    == ""
  expect found_in_task("await asyncio.to_thread(asyncio.run, water())") == ""
}

test "a task needs an event loop that runs" {
  start = "async def water(): pass\nloop = asyncio.get_event_loop()\ndef start(): loop.create_task(water())\n"
  expect found(start + "start()") == "no loop 3"
  expect found(start) == "" and found(start + "start()\nloop.run_forever()") == ""
}

test "a task needs main to wait for something" {
  main = "async def water(): pass\nasync def main():\n  asyncio.create_task(water())\n"
  expect found(main + "asyncio.run(main())") == "cut off 3"
  expect found(main + "  await water()\nasyncio.run(main())") == "cut off 3"
  expect found(main + "  await other()\nasyncio.run(main())") == ""
  expect found(main + "asyncio.run(main())\nasyncio.get_event_loop().run_forever()") == ""
}

// The task is created on line 2.
fn found_at_startup(source: Str) -> Text {
  found("""
    import asyncio; loop = asyncio.get_event_loop()
    def start(): loop.create_task(water())
    async def water(): pass
    async def main(): start()
    def run(): loop.run_until_complete(water())
    {source}
    """)
}

test "a task needs the event loop to run after it's created" {
  run = each("run()", "loop.run_until_complete(water())", "loop.run_forever()")
  expect found_at_startup("{run}|start()") == "cut off 2"
  expect found_at_startup("start()|{run}") == ""
  expect found_at_startup("while x: {run}; start()") == ""
}

test "an earlier run of the event loop doesn't save a task that main cuts off" {
  expect found_at_startup("run()|asyncio.run(main())") == "cut off 2"
  expect found_at_startup("loop.run_until_complete(main())|run()") == ""
}

// The body is main's. The task is created on line 2, or by a generator on line 3 or 4.
fn found_in_main(body: Str) -> Text {
  found("""
    async def water(): pass
    def start(): asyncio.create_task(water())
    def before(): asyncio.create_task(water()); yield
    def behind(): yield; asyncio.create_task(water())
    def log(): pass
    async def rest(): await asyncio.sleep(1)
    async def main():
    {indented(body)}
    import asyncio; asyncio.run(main())
    """)
}

test "a helper's task is reported once, if any of its calls has no wait after it" {
  expect found_in_main(each("start(); start()", "start(); await rest(); start()")) == "cut off 2"
  expect found_in_main("try: start(); log()|except Exception: await rest()") == "cut off 2"
  fine = each(
    "start(); await rest()",
    "try: start(); risky()|except Exception: await rest()",
    "try: risky()|finally: start()|await rest()",
    "while x: await rest(); start()",
    "await asyncio.to_thread(start)",
  )

  expect found_in_main(fine) == ""
}

test "a generator's task is judged by what follows the part that creates it" {
  expect found_in_main("with before(): await rest()") == ""
  expect found_in_main("with before(): pass") == "cut off 3"
  expect found_in_main("with behind(): pass|await rest()") == ""
  expect found_in_main("with behind(): await rest()") == "cut off 4"
  expect found_in_main("list(behind())") == "cut off 4"
  expect found_in_main("list(behind()); await rest()") == ""
}

test "a for loop that may never end is a problem" {
  generators =
    "def forever():\n  while True: yield\ndef few(): yield 1; yield 2\nasync def task():\n"
  endless = each(
    "itertools.count()",
    "enumerate(itertools.cycle(x))",
    "iter(f, None)",
    "forever()",
    "zip(itertools.count(), itertools.cycle(x))",
    "zip(itertools.count(), forever())",
    "itertools.islice(forever(), 1, None)",
  )

  expect found(generators + "  for _ in {endless}: pass") == "loop 5"
  finite = each(
    "few()",
    "itertools.repeat(1, 3)",
    "zip(itertools.count(), x)",
    "zip(itertools.count(), few())",
    "itertools.islice(forever(), 3)",
  )

  expect found(generators + "  for _ in {finite}: pass") == "note 5"
}

test "making a generator expression neither pauses nor holds up the lines after it" {
  expect found_in_task("while True: naps = (await asyncio.sleep(1) for _ in range(3))") == "loop 4"
  expect found_in_task("ids = (n for n in itertools.count())\n  time.sleep(1)") == "blocking 5"
}

test "a generator expression lasts as long as what it loops over" {
  endless = each(
    "(n for n in itertools.count())",
    "(n for _ in x if y for n in itertools.count())",
    "enumerate(m for m in (n for n in itertools.count()))",
  )

  expect found_in_task("for _ in {endless}: pass") == "loop 4"
  expect found_in_task("for _ in (n for n in range(3)): pass") == "note 4"
  expect found_in_task("for nap in (asyncio.sleep(1) for _ in itertools.count()): await nap") == ""
}

test "an async for pauses only if each item takes a pause" {
  task = "async def task():\n  async for _ in ticks(): pass\n"
  ticks = "async def ticks():\n  for _ in x:\n"
  expect found(task) == "loop 2"
  expect found(task + ticks + "    await asyncio.sleep(1); yield") == ""
  expect found(task + ticks + "    await asyncio.sleep(1); yield; yield") == "loop 2"
  class = "class ticks:\n  def __aiter__(self): return self\n  async def __anext__(self): "
  expect found(task + class + "await asyncio.sleep(1)") == ""
  expect found(task + class + "return 1") == "loop 2"
}

test "a generator blocks whoever asks it for an item" {
  readings = "def readings():\n  time.sleep(1); yield\nasync def task(): "
  expect found(readings + each("sum(readings())", "list(readings())", "a, = readings()"))
    == "blocking 2"
  expect found(readings + "later = readings()") == ""
}

test "a coroutine in a list still has to be started" {
  expect found_in_task("jobs = [water()]") == "unstarted 4"
  expect found_in_task("jobs = []; jobs.append(water())") == "unstarted 4"
  expect found_in_task("await asyncio.gather(*[water() for _ in x])") == ""
  expect found_in_task("await asyncio.wait([water()])") == ""
}

test "a coroutine in a helper's *args or **kwargs still has to be started" {
  task =
    "async def water(): pass\nasync def task(): log(" + each("1, water()", "*[water()]") + ")\n"
  expect found(task + "def log(*parts): print(*parts)") == "unstarted 2"
  expect found(task + "def log(*parts): screen.show(*parts)") == "passed out 2"
  expect found(task + "def log(*parts): scheduler.add_all(parts)") == ""
  expect found(task + "def log(*parts): asyncio.create_task(parts[-1])") == ""
}

test "a manager can hide a blocking call" {
  valve = "class Valve:\n  def __enter__(self): pass\n  def __exit__(self, *e): time.sleep(1)\n"
  expect found(valve + "async def task():\n  with Valve(): pass") == "blocking 3"
}

test "one finding doesn't hide another about the same call" {
  expect found("async def task():\n  nap = time.sleep if x else asyncio.sleep\n  nap(1)")
    == "blocking 3, unawaited 3"
  expect found_in_main("run = asyncio.create_task if x else water|screen.show(run(other))")
    == "passed out 9, cut off 9"
}
