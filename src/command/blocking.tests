// The blocking calls that tasks and handlers run into.
import server/scenarios
import /src/main { check, with_tool }

test "a socket that accept gave her blocks" with scenarios {
  with_tool(() => {
    result = check("""
      import asyncio, socket

      server = socket.socket()
      client, address = server.accept()

      def command(connection):
          return connection.recv(64)

      async def listen():
          while True:
              print(command(client))
              print(client.readline())
              await asyncio.sleep(1)

      asyncio.run(listen())
      """)

    expect result.exit_code == 1
    expect result.stdout == """
      main.py:6  command  blocks everything: socket.socket().recv at main.py:7
      main.py:9  listen   blocks everything: socket.socket().readline at main.py:12

      main.py:7: blocking: socket.socket().recv holds up every task until it returns
          main.py:11, in listen: print(command(client))
          main.py:7, in command: return connection.recv(64)

      main.py:12: blocking: socket.socket().readline holds up every task until it returns
          main.py:12, in listen: print(client.readline())

      2 problems in 1 file.

      """
  })
}

test "a dataclass, a named tuple or a partial doesn't hide a blocking call" with scenarios {
  with_tool(() => {
    result = check("""
      import asyncio, time
      from collections import namedtuple
      from dataclasses import dataclass
      from functools import partial

      class Pump:
          def pulse(self):
              time.sleep(5)

      class Probe:
          def read(self):
              time.sleep_ms(750)

      @dataclass
      class Zone:
          pump: Pump

      Bed = namedtuple("Bed", ("name", "probe"))

      def beep(seconds):
          time.sleep(seconds)

      basil = Zone(Pump())
      mint = Bed("mint", Probe())
      short_beep = partial(beep, 1)

      async def water():
          basil.pump.pulse()

      async def sense():
          mint.probe.read()

      async def alarm():
          short_beep()
      """)

    expect result.exit_code == 1
    expect result.stdout == """
      main.py:7   Pump.pulse  blocks everything: time.sleep at main.py:8
      main.py:11  Probe.read  blocks everything: time.sleep_ms at main.py:12
      main.py:20  beep        blocks everything: time.sleep at main.py:21
      main.py:27  water       blocks everything: time.sleep at main.py:8
      main.py:30  sense       blocks everything: time.sleep_ms at main.py:12
      main.py:33  alarm       blocks everything: time.sleep at main.py:21

      main.py:8: blocking: time.sleep holds up every task until it returns
          main.py:28, in water: basil.pump.pulse()
          main.py:8, in Pump.pulse: time.sleep(5)

      main.py:12: blocking: time.sleep_ms holds up every task until it returns
          main.py:31, in sense: mint.probe.read()
          main.py:12, in Probe.read: time.sleep_ms(750)

      main.py:21: blocking: time.sleep holds up every task until it returns
          main.py:34, in alarm: short_beep()
          main.py:21, in beep: time.sleep(seconds)

      3 problems in 1 file.

      """
  })
}

test "a button's, a timer's or a scheduled handler is a task's code" with scenarios {
  with_tool(() => {
    result = check("""
      import asyncio, micropython, time
      from machine import Pin, Timer

      def pressed(pin):
          time.sleep_ms(200)

      def tick(timer):
          time.sleep(1)

      def later(argument):
          time.sleep(2)

      def setup():
          time.sleep(3)

      async def main():
          micropython.schedule(later, 0)
          await asyncio.sleep(60)

      setup()
      Pin(4, Pin.IN).irq(trigger=Pin.IRQ_FALLING, handler=pressed)
      Timer(0).init(period=1000, callback=tick)
      asyncio.run(main())
      """)

    expect result.exit_code == 1
    expect result.stdout == """
      main.py:4   pressed  blocks everything: time.sleep_ms at main.py:5
      main.py:7   tick     blocks everything: time.sleep at main.py:8
      main.py:10  later    blocks everything: time.sleep at main.py:11
      main.py:13  setup    blocks everything: time.sleep at main.py:14
      main.py:16  main     always pauses

      main.py:5: blocking: time.sleep_ms holds up every task until it returns
          main.py:5, in pressed: time.sleep_ms(200)

      main.py:8: blocking: time.sleep holds up every task until it returns
          main.py:8, in tick: time.sleep(1)

      main.py:11: blocking: time.sleep holds up every task until it returns
          main.py:11, in later: time.sleep(2)

      3 problems in 1 file.

      """
  })
}

test "a message's handler is a task's code, and an async handler is never started" with scenarios {
  with_tool(() => {
    result = check("""
      import asyncio, time
      from machine import Pin
      from umqtt.simple import MQTTClient

      def on_message(topic, message):
          time.sleep(30)

      async def stop(pin):
          await asyncio.sleep(1)

      async def main():
          client = MQTTClient("balcony", "hub")
          client.set_callback(on_message)
          Pin(4, Pin.IN).irq(stop)
          while True:
              client.check_msg()
              await asyncio.sleep(1)

      asyncio.run(main())
      """)

    expect result.exit_code == 1
    expect result.stdout == """
      main.py:5   on_message  blocks everything: time.sleep at main.py:6
      main.py:8   stop        always pauses
      main.py:11  main        always pauses

      main.py:6: blocking: time.sleep holds up every task until it returns
          main.py:6, in on_message: time.sleep(30)

      main.py:14: never started: stop is async, and the event loop doesn't await a callback
          main.py:14, in main: Pin(4, Pin.IN).irq(stop)

      2 problems in 1 file.

      """
  })
}

test "a blocking call that's itself the callback is shown at that line" with scenarios {
  with_tool(() => {
    result = check("""
      import asyncio, time

      async def main():
          loop = asyncio.get_event_loop()
          loop.call_later(1, time.sleep, 1)
          await loop.run_in_executor(None, time.sleep, 1)

      asyncio.run(main())
      """)

    expect result.exit_code == 1
    expect result.stdout == """
      main.py:3  main  always pauses

      main.py:5: blocking: time.sleep holds up every task until it returns
          main.py:5, in main: loop.call_later(1, time.sleep, 1)

      1 problem in 1 file.

      """
  })
}

test "a contextmanager's cleanup blocks, and a thread's function doesn't" with scenarios {
  with_tool(() => {
    result = check("""
      import asyncio, contextlib, time

      @contextlib.contextmanager
      def powered():
          try:
              yield
          finally:
              time.sleep(1)

      def save():
          time.sleep(2)

      async def main():
          with powered():
              await asyncio.to_thread(save)

      asyncio.run(main())
      """)

    expect result.exit_code == 1
    expect result.stdout == """
      main.py:4   powered  blocks everything: time.sleep at main.py:8
      main.py:10  save     blocks everything: time.sleep at main.py:11
      main.py:13  main     blocks everything: time.sleep at main.py:8

      main.py:8: blocking: time.sleep holds up every task until it returns
          main.py:14, in main: with powered():
          main.py:8, in powered: time.sleep(1)

      1 problem in 1 file.

      """
  })
}
