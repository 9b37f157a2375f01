// --limit, and the promises that it reads.
import server/scenarios { CommandResult, run_command, write_file }
import /src/main { with_tool }

test "a limit is a whole number from 0 to 60000" with scenarios {
  with_tool(() => {
    write_file("main.py", "")
    for limit in ["0", "60000"] {
      expect run_command("--limit {limit} main.py")
        == CommandResult { stdout: "Longest hold-up: 0 ms.\nNo problems in 1 file.\n" }
    }

    for limit in ["-1", "60001", "1.5", "1e3", "5ms", "soon", "", "99999999999999999999"] {
      result = run_command("--limit {limit} main.py")
      expect result.exit_code == 2 and result.stdout == ""
    }
  })
}

test "what only runs at startup is in no hold-up, and still blocks everything" with scenarios {
  with_tool(() => {
    write_file(
      "main.py",
      """
        import ssd1306, time
        def settle(): time.sleep_ms(1)
        def connect():
            while x: pass  # stallcheck: 1 lap
        """,
    )

    expect run_command("--limit 50 main.py").stdout == """
      main.py:2  settle   blocks everything: time.sleep_ms at main.py:2
      main.py:3  connect  blocks everything: the loop at main.py:4

      Imported, but not checked: ssd1306.
      Longest hold-up: 0 ms.
      No problems in 1 file.

      """
  })
}

test "short sleeps in counted loops are within the limit" with scenarios {
  with_tool(() => {
    write_file(
      "config.py",
      """
        from micropython import const

        SAMPLES = const(8)
        SETTLE_US = const(50)
        """,
    )

    write_file(
      "main.py",
      """
        import asyncio, time
        import config

        def sample(pin):
            for _ in range(config.SAMPLES):
                time.sleep_us(config.SETTLE_US)

        async def sense():
            while True:
                for pin in (26, 27, 28):
                    sample(pin)
                await asyncio.sleep(60)

        asyncio.run(sense())
        """,
    )

    result = run_command("--limit 50 config.py main.py")
    expect result.exit_code == 0
    expect result.stdout == """
      main.py:4  sample  never pauses
      main.py:8  sense   always pauses

      main.py:5: note: sample can go around this loop without pausing, until its items run out
           5 | for _ in range(config.SAMPLES):
           6 |     time.sleep_us(config.SETTLE_US)  <- time.sleep_us blocks, and gives nobody a turn
           5 | for _ in range(config.SAMPLES):  <- and around again
        A task gets there by:
          main.py:11, in sense: sample(pin)

      main.py:6: note: time.sleep_us is part of a hold-up of 1.2 ms
          main.py:11, in sense: sample(pin)
          main.py:6, in sample: time.sleep_us(config.SETTLE_US)

      main.py:10: note: sense can go around this loop without pausing, until its items run out
          10 | for pin in (26, 27, 28):
          11 |     sample(pin)
          10 | for pin in (26, 27, 28):  <- and around again

      Longest hold-up: 1.2 ms.
      No problems in 2 files.

      """
  })
}

test "a hold-up goes out of a helper, around the loop and in again" with scenarios {
  with_tool(() => {
    write_file(
      "main.py",
      """
        import asyncio, time

        async def dose():
            time.sleep_ms(10)
            await asyncio.sleep(5)
            time.sleep_ms(30)

        async def water():
            while True:
                await dose()
                time.sleep(0.02)

        async def display():
            while True:
                time.sleep(0.05)
                await asyncio.sleep(1)
        """,
    )

    result = run_command("--limit 50 main.py")
    expect result.exit_code == 1
    expect result.stdout == """
      main.py:3   dose     blocks everything: time.sleep_ms at main.py:4
      main.py:8   water    blocks everything: time.sleep at main.py:11
      main.py:13  display  always pauses

      main.py:15: note: time.sleep is part of a hold-up of 50 ms
          main.py:15, in display: time.sleep(0.05)

      main.py:4: blocking: time.sleep_ms is part of a hold-up of 60 ms
          main.py:10, in water: await dose()
          main.py:4, in dose: time.sleep_ms(10)

      main.py:6: blocking: time.sleep_ms is part of a hold-up of 60 ms
          main.py:10, in water: await dose()
          main.py:6, in dose: time.sleep_ms(30)

      main.py:11: blocking: time.sleep is part of a hold-up of 60 ms
          main.py:11, in water: time.sleep(0.02)

      Longest hold-up: 60 ms.
      3 problems in 1 file.

      """
  })
}

test "a wait that may not pause doesn't end a hold-up" with scenarios {
  with_tool(() => {
    write_file(
      "main.py",
      """
        import asyncio, time

        thirsty = asyncio.Event()

        async def water(cold):
            while True:
                if cold:
                    time.sleep_ms(5)
                else:
                    time.sleep_ms(30)
                await thirsty.wait()
                time.sleep_ms(25)
                await asyncio.sleep(1)
        """,
    )

    result = run_command("--limit 50 main.py")
    expect result.exit_code == 1
    expect result.stdout == """
      main.py:5  water  blocks everything: time.sleep_ms at main.py:10

      main.py:8: note: time.sleep_ms is part of a hold-up of 30 ms
          main.py:8, in water: time.sleep_ms(5)

      main.py:10: blocking: time.sleep_ms is part of a hold-up of 55 ms
          main.py:10, in water: time.sleep_ms(30)

      main.py:12: blocking: time.sleep_ms is part of a hold-up of 55 ms
          main.py:12, in water: time.sleep_ms(25)

      Longest hold-up: 55 ms.
      2 problems in 1 file.

      """
  })
}

test "the chain of calls is one that the longest hold-up takes" with scenarios {
  with_tool(() => {
    write_file(
      "main.py",
      """
        import asyncio, time
        from machine import Pin

        def click(ms):
            time.sleep_ms(ms)

        async def greet():
            click(5)
            await asyncio.sleep(1)

        async def alarm():
            for _ in range(3):
                click(20)
            await asyncio.sleep(1)

        def pressed(pin):
            time.sleep_ms(15)

        Pin(4, Pin.IN).irq(pressed)
        """,
    )

    result = run_command("--limit 50 main.py")
    expect result.exit_code == 1
    expect result.stdout == """
      main.py:4   click    blocks everything: time.sleep_ms at main.py:5
      main.py:7   greet    blocks everything: time.sleep_ms at main.py:5
      main.py:11  alarm    blocks everything: time.sleep_ms at main.py:5
      main.py:16  pressed  never pauses

      main.py:12: note: alarm can go around this loop without pausing, until its items run out
          12 | for _ in range(3):
          13 |     click(20)
          12 | for _ in range(3):  <- and around again

      main.py:17: note: time.sleep_ms is part of a hold-up of 15 ms
          main.py:17, in pressed: time.sleep_ms(15)

      main.py:5: blocking: time.sleep_ms is part of a hold-up of 60 ms
          main.py:13, in alarm: click(20)
          main.py:5, in click: time.sleep_ms(ms)

      Longest hold-up: 60 ms.
      1 problem in 1 file.

      """
  })
}

test "some hold-ups have no known end, and a promise hides nothing" with scenarios {
  with_tool(() => {
    write_file(
      "main.py",
      """
        import asyncio, time

        async def connect(wlan):
            while not wlan.isconnected():
                time.sleep_ms(1)

        async def sense(zones):
            for zone in zones:
                time.sleep_ms(1)

        async def dose(litres):
            time.sleep_ms(1)
            time.sleep(litres * 30)

        async def flush():
            time.sleep(1)  # stallcheck: 1 ms
            asyncio.sleep(1)  # stallcheck: 1 ms
            time.sleep_ms(1)
        """,
    )

    result = run_command("--limit 50 main.py")
    expect result.exit_code == 1
    expect result.stdout == """
      main.py:3   connect  blocks everything: time.sleep_ms at main.py:5
      main.py:7   sense    blocks everything: time.sleep_ms at main.py:9
      main.py:11  dose     blocks everything: time.sleep_ms at main.py:12
      main.py:15  flush    blocks everything: time.sleep at main.py:16

      main.py:8: note: sense can go around this loop without pausing, until its items run out
           8 | for zone in zones:
           9 |     time.sleep_ms(1)  <- time.sleep_ms blocks, and gives nobody a turn
           8 | for zone in zones:  <- and around again

      main.py:4: loop: connect can go around this loop without pausing
           4 | while not wlan.isconnected():  <- true
           5 |     time.sleep_ms(1)  <- time.sleep_ms blocks, and gives nobody a turn
           4 | while not wlan.isconnected():  <- and around again

      main.py:5: blocking: time.sleep_ms is part of a hold-up with no known end
          main.py:5, in connect: time.sleep_ms(1)

      main.py:9: blocking: time.sleep_ms is part of a hold-up with no known end
          main.py:9, in sense: time.sleep_ms(1)

      main.py:12: blocking: time.sleep_ms is part of a hold-up with no known end
          main.py:12, in dose: time.sleep_ms(1)

      main.py:13: blocking: time.sleep is part of a hold-up with no known end
          main.py:13, in dose: time.sleep(litres * 30)

      main.py:16: blocking: time.sleep is part of a hold-up of 1001 ms
          main.py:16, in flush: time.sleep(1)  # stallcheck: 1 ms

      main.py:17: never awaited: this wait does nothing without `await`
          main.py:17, in flush: asyncio.sleep(1)  # stallcheck: 1 ms

      main.py:18: blocking: time.sleep_ms is part of a hold-up of 1001 ms
          main.py:18, in flush: time.sleep_ms(1)

      Longest hold-up: no known end.
      8 problems in 1 file.

      """
  })
}

test "an unseen * import hides a dose, and a server's wait needs an await" with scenarios {
  with_tool(() => {
    write_file(
      "main.py",
      """
        import asyncio, time

        DOSE = 0.005
        from settings import *

        async def page(reader, writer):
            time.sleep(DOSE)
            await asyncio.sleep(1)

        async def main():
            server = await asyncio.start_server(page, None, 80)
            await asyncio.sleep(1)
            server.serve_forever()

        asyncio.run(main())
        """,
    )

    write_file(
      "settings.py",
      """
        DOSE = 2
        """,
    )

    result = run_command("--limit 50 main.py")
    expect result.exit_code == 1
    expect result.stdout == """
      main.py:6   page  blocks everything: time.sleep at main.py:7
      main.py:10  main  always pauses

      main.py:7: blocking: time.sleep is part of a hold-up with no known end
          main.py:7, in page: time.sleep(DOSE)

      main.py:13: never awaited: this wait does nothing without `await`
          main.py:13, in main: server.serve_forever()

      Imported, but not checked: settings.
      Longest hold-up: no known end.
      2 problems in 1 file.

      """
  })
}

test "promises make notes of calls and loops" with scenarios {
  with_tool(() => {
    write_file(
      "main.py",
      """
        import asyncio, dht, time

        air = dht.DHT22(4)
        thirsty = asyncio.Event()

        async def display(rows):
            air.measure()  # stallcheck: 25.5 ms
            while rows > 0:  # stallcheck: 4 laps
                time.sleep_ms(2)
                rows -= 1
            await asyncio.sleep(1)

        async def pump():
            while True:  # stallcheck: 2 laps
                await thirsty.wait()
                thirsty.clear()
        """,
    )

    result = run_command("--limit 50 main.py")
    expect result.exit_code == 0
    expect result.stdout == """
      main.py:6   display  always pauses
      main.py:13  pump     always pauses

      main.py:7: note: dht.DHT22().measure is part of a hold-up of 33.5 ms
          main.py:7, in display: air.measure()  # stallcheck: 25.5 ms

      main.py:8: note: display can go around this loop without pausing, for at most 4 laps
           8 | while rows > 0:  # stallcheck: 4 laps  <- true
           9 |     time.sleep_ms(2)  <- time.sleep_ms blocks, and gives nobody a turn
          10 |     rows -= 1
           8 | while rows > 0:  # stallcheck: 4 laps  <- and around again

      main.py:9: note: time.sleep_ms is part of a hold-up of 33.5 ms
          main.py:9, in display: time.sleep_ms(2)

      main.py:14: note: pump can go around this loop without pausing, for at most 2 laps
          14 | while True:  # stallcheck: 2 laps
          15 |     await thirsty.wait()  <- it doesn't pause if the event is already set
          16 |     thirsty.clear()
          14 | while True:  # stallcheck: 2 laps  <- and around again

      Longest hold-up: 33.5 ms.
      No problems in 1 file.

      """
  })
}

test "without a limit, comments change nothing" with scenarios {
  with_tool(() => {
    write_file(
      "main.py",
      """
        import asyncio, dht, time

        air = dht.DHT22(4)
        thirsty = asyncio.Event()

        async def display(rows):
            air.measure()  # stallcheck: 25.5 ms
            while rows > 0:  # stallcheck: 4 laps
                time.sleep_ms(2)
                rows -= 1
            await asyncio.sleep(1)

        async def pump():
            while True:  # stallcheck: 2 laps
                await thirsty.wait()
                thirsty.clear()

        # stallcheck: soon
        """,
    )

    result = run_command("main.py")
    expect result.exit_code == 1
    expect result.stdout == """
      main.py:6   display  blocks everything: dht.DHT22().measure at main.py:7
      main.py:13  pump     blocks everything: the loop at main.py:14

      main.py:7: blocking: dht.DHT22().measure holds up every task until it returns
          main.py:7, in display: air.measure()  # stallcheck: 25.5 ms

      main.py:8: loop: display can go around this loop without pausing
           8 | while rows > 0:  # stallcheck: 4 laps  <- true
           9 |     time.sleep_ms(2)  <- time.sleep_ms blocks, and gives nobody a turn
          10 |     rows -= 1
           8 | while rows > 0:  # stallcheck: 4 laps  <- and around again

      main.py:9: blocking: time.sleep_ms holds up every task until it returns
          main.py:9, in display: time.sleep_ms(2)

      main.py:14: loop: pump can go around this loop without pausing
          14 | while True:  # stallcheck: 2 laps
          15 |     await thirsty.wait()  <- it doesn't pause if the event is already set
          16 |     thirsty.clear()
          14 | while True:  # stallcheck: 2 laps  <- and around again

      4 problems in 1 file.

      """
  })
}

test "a comment that's no proper promise is named, and there's no report" with scenarios {
  with_tool(() => {
    write_file(
      "main.py",
      """
        import asyncio, ntptime

        HINT = "# stallcheck: this is only text"

        async def clock():
            ntptime.settime()  # stallcheck: quick
            await asyncio.sleep(3600)
        """,
    )

    result = run_command("--limit 50 main.py")
    expect result.exit_code == 2
    expect result.stdout == "" and result.stderr.contains("main.py:6")
  })
}

test "setattr makes an object's numbers unknown, but no global ones" with scenarios {
  with_tool(() => {
    write_file(
      "main.py",
      """
        import asyncio, time

        class Pump:
            def __init__(self):
                self.ms = 5

        SETTLE = 10
        pump = Pump()
        setattr(pump, "ms", 2000)

        async def main():
            time.sleep_ms(SETTLE)
            await asyncio.sleep(0)
            time.sleep_ms(pump.ms)

        asyncio.run(main())
        """,
    )

    result = run_command("--limit 50 main.py")
    expect result.exit_code == 1
    expect result.stdout == """
      main.py:4   Pump.__init__  never pauses
      main.py:11  main           blocks everything: time.sleep_ms at main.py:14

      main.py:12: note: time.sleep_ms is part of a hold-up of 10 ms
          main.py:12, in main: time.sleep_ms(SETTLE)

      main.py:14: blocking: time.sleep_ms is part of a hold-up with no known end
          main.py:14, in main: time.sleep_ms(pump.ms)

      Longest hold-up: no known end.
      1 problem in 1 file.

      """
  })
}
