// A callback is checked in the same way, whoever calls it and however it's handed over.
import ./samples { headlines }

// `IT` stands for the callback.
const takers: List<Text> = [
  "loop.call_later(5, callback=IT)",
  "loop.call_soon(callback=IT)",
  "loop.call_at(callback=IT, when=5)",
  "loop.add_reader(fd, IT)",
  "loop.add_signal_handler(sig=15, callback=IT)",
  "Pin(4).irq(IT)",
  "Pin(4).irq(IT, Pin.IRQ_FALLING)",
  "Pin(4).irq(trigger=Pin.IRQ_FALLING, handler=IT)",
  "Pin(4).irq(**\{'handler': IT})",
  "pyb.Pin('X1').irq(IT)",
  "Button(4).irq(IT)",
  "Timer(0, period=1000, callback=IT)",
  "Timer(0).init(callback=IT, period=1000)",
  "Timer(0).init(Timer.PERIODIC, 1000, IT)",
  "Timer(0, callback=lambda timer: timer.init(callback=IT))",
  "pyb.Timer(4).callback(IT)",
  "Clock(0, callback=IT)",
  "Clock.__init__(Clock(), 0, callback=IT)",
  "micropython.schedule(IT, 0)",
  "micropython.schedule(arg=0, func=IT)",
  "simple.MQTTClient('balcony', 'hub').set_callback(IT)",
  "robust.MQTTClient('balcony', 'hub').set_callback(f=IT)",
]

// The callback is handed over on line 14, which is in a task or in startup code.
fn report_on(place: Str, taker: Str, callback: Str) -> Text {
  headlines("""
    import asyncio, micropython, pyb; from machine import Pin, Timer; from umqtt import robust, simple
    def nap(*_): time.sleep(1)
    def spin(*_):| while x: pass
    async def water(*_): await asyncio.sleep(1)
    def start(*_): asyncio.create_task(water())
    class Pump:| def pulse(self, *_): nap()| async def __call__(self, *_): pass
    class Button(Pin): pass
    class Clock(Timer): pass
    loop = asyncio.get_event_loop()
    loop.run_forever()
    {place}{taker.replace("IT", callback)}
    """)
}

// A row of the table has no colon after its line number.
fn has_finding(report: Str) -> Bool { report.lines().any(line => line.cut(' ').0.ends_with(":")) }

const places: List<Text> = ["", "def setup(): ", "async def task(): "]

test "every callback is checked like one of call_later's" {
  (callback, problem) = each(
    ("nap", "main.py:2: blocking:"),
    ("Pump().pulse", "main.py:2: blocking:"),
    ("lambda *_: nap()", "main.py:2: blocking:"),
    ("spin", "main.py:4: loop:"),
    ("water", "main.py:14: never started: water is async"),
    ("Pump()", "main.py:14: never started: Pump.__call__ is async"),
    ("water()", "main.py:14: never started: water is called"),
    ("lambda *_: water()", "main.py:14: never started: water is called"),
    ("start", none),
    ("None", none),
  )

  place = each(places)
  report = report_on(place, each(takers), callback)
  expect report == report_on(place, "loop.call_later(5, IT)", callback)
  expect if problem is some(words) { report.contains(words) } else { not has_finding(report) }
}

test "a blocking call is reported wherever it's the callback, even if that's arranged at startup" {
  (callback, name) = each(
    ("time.sleep", "time.sleep"),
    ("(input if x else start)", "input"),
    ("simple.MQTTClient().wait_msg", "umqtt.simple.MQTTClient().wait_msg"),
  )

  others: List<Text> = [
    "loop.call_later(1, IT, 1)",
    "loop.call_later(*[1, IT])",
    "asyncio.create_task(water()).add_done_callback(IT)",
    "asyncio.create_task(asyncio.start_server(IT, '', 80))",
  ]

  expect report_on(each(places), each(takers + others), callback)
    .contains("main.py:14: blocking: {name} holds up every task")
}

test "a blocking call that's only passed to a callback isn't reported" {
  expect not has_finding(
    report_on("", each("loop.call_soon(start, IT)", "micropython.schedule(start, IT)"), "input")
  )
}

test "a callback gets the arguments that come with it" {
  taker = each("loop.call_later(5, IT, Pump())", "micropython.schedule(IT, Pump())")
  expect report_on("", taker, "lambda pump: pump.pulse()").contains("main.py:2: blocking:")
  expect not has_finding(report_on("", "micropython.schedule(asyncio.create_task, IT)", "water()"))
}

test "a thread's function isn't a callback" {
  taker = each(
    "await asyncio.to_thread(IT)",
    "loop.run_in_executor(None, IT)",
    "loop.run_in_executor(func=IT, executor=None)",
  )

  expect not report_on("async def task(): ", taker, each("nap", "time.sleep"))
    .contains(": blocking:")
  expect report_on("async def task(): ", taker, "water").contains("a thread doesn't await it")
}
