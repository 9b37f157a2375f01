// Which files an import leads to, and what main.py gets from boot.py.
import server/scenarios { run_command, write_file }
import /src/main { check, with_tool }

test "an import that wasn't given is named" with scenarios {
  with_tool(() => {
    expect check("import utime, ssd1306\nfrom .pump import Pump").stdout
      == "Imported, but not checked: .pump, ssd1306.\nNo problems in 1 file.\n"
  })
}

test "her own copy of dht.py is read, and its dht_readinto blocks" with scenarios {
  with_tool(() => {
    write_file(
      "app/main.py",
      """
        import asyncio, dht

        sensor = dht.DHT22(4)

        async def sense():
            while True:
                sensor.measure()
                await asyncio.sleep(60)

        asyncio.run(sense())
        """,
    )

    write_file(
      "app/lib/dht.py",
      """
        from machine import dht_readinto

        class DHT22:
            def __init__(self, pin):
                self.pin = pin
                self.buf = bytearray(5)

            def measure(self):
                dht_readinto(self.pin, self.buf)
        """,
    )

    result = run_command("app")
    expect result.exit_code == 1
    expect result.stdout == """
      app/lib/dht.py:4  DHT22.__init__  never pauses
      app/lib/dht.py:8  DHT22.measure   blocks everything: machine.dht_readinto at app/lib/dht.py:9
      app/main.py:5     sense           blocks everything: machine.dht_readinto at app/lib/dht.py:9

      app/lib/dht.py:9: blocking: machine.dht_readinto holds up every task until it returns
          app/main.py:7, in sense: sensor.measure()
          app/lib/dht.py:9, in DHT22.measure: dht_readinto(self.pin, self.buf)

      1 problem in 2 files.

      """
  })
}

test "a folder with no __init__.py doesn't hide a module of the same name" with scenarios {
  with_tool(() => {
    write_file(
      "app/main.py",
      """
        import asyncio, pump

        async def main():
            pump.pulse()
            await asyncio.sleep(60)

        asyncio.run(main())
        """,
    )

    write_file(
      "app/lib/pump.py",
      """
        import time

        def pulse():
            time.sleep(5)
        """,
    )

    write_file(
      "app/pump/calibration.py",
      """
        LITRES_PER_MINUTE = 2
        """,
    )

    result = run_command("app")
    expect result.exit_code == 1
    expect result.stdout == """
      app/lib/pump.py:3  pulse  blocks everything: time.sleep at app/lib/pump.py:4
      app/main.py:3      main   blocks everything: time.sleep at app/lib/pump.py:4

      app/lib/pump.py:4: blocking: time.sleep holds up every task until it returns
          app/main.py:4, in main: pump.pulse()
          app/lib/pump.py:4, in pulse: time.sleep(5)

      1 problem in 3 files.

      """
  })
}

test "an old copy doesn't hide the file that an import really finds" with scenarios {
  with_tool(() => {
    write_file(
      "main.py",
      """
        import asyncio, sys
        sys.path.append("drivers")
        import pump

        async def main():
            pump.pulse()

        asyncio.run(main())
        """,
    )

    write_file(
      "drivers/pump.py",
      """
        import time

        def pulse():
            time.sleep(2)
        """,
    )

    write_file(
      "backup/pump.py",
      """
        def pulse():
            pass
        """,
    )

    result = run_command("main.py backup drivers")
    expect result.exit_code == 1
    expect result.stdout == """
      main.py:5          main   blocks everything: time.sleep at drivers/pump.py:4
      backup/pump.py:1   pulse  never pauses
      drivers/pump.py:3  pulse  blocks everything: time.sleep at drivers/pump.py:4

      drivers/pump.py:4: blocking: time.sleep holds up every task until it returns
          main.py:6, in main: pump.pulse()
          drivers/pump.py:4, in pulse: time.sleep(2)

      1 problem in 3 files.

      """
  })
}

test "a package's file is found, though it was first given by another path" with scenarios {
  with_tool(() => {
    write_file("main.py", "from garden import pump\nasync def main(): pump.pulse()")
    write_file("garden/__init__.py", "")
    write_file("garden/pump.py", "def pulse(): input()")
    result = run_command(each(". garden/../garden/pump.py", "garden/../garden/pump.py ."))
    expect result.exit_code == 1 and result.stdout.contains("garden/pump.py:1: blocking: input")
  })
}

test "main.py starts with the names of boot.py" with scenarios {
  with_tool(() => {
    write_file(
      "boot.py",
      """
        import time
        from time import sleep

        def connect():
            time.sleep(3)

        connect()
        """,
    )

    write_file(
      "main.py",
      """
        import asyncio
        from asyncio import sleep

        async def water():
            while True:
                connect()
                time.sleep(5)
                await sleep(1)

        asyncio.run(water())
        """,
    )

    result = run_command("boot.py main.py")
    expect result.exit_code == 1
    expect result.stdout == """
      boot.py:4  connect  blocks everything: time.sleep at boot.py:5
      main.py:4  water    blocks everything: time.sleep at main.py:7

      boot.py:5: blocking: time.sleep holds up every task until it returns
          main.py:6, in water: connect()
          boot.py:5, in connect: time.sleep(3)

      main.py:7: blocking: time.sleep holds up every task until it returns
          main.py:7, in water: time.sleep(5)

      2 problems in 2 files.

      """
  })
}

test "boot.py's functions see main.py's names, and main.py's own hide boot.py's" with scenarios {
  with_tool(() => {
    write_file(
      "boot.py",
      """
        import time

        def connect():
            time.sleep(5)

        def report():
            beep()
        """,
    )

    write_file(
      "main.py",
      """
        import asyncio

        def connect():
            print("connected")

        def beep():
            time.sleep(1)

        async def main():
            connect()
            report()
            await asyncio.sleep(1)

        asyncio.run(main())
        """,
    )

    result = run_command("boot.py main.py")
    expect result.exit_code == 1
    expect result.stdout == """
      boot.py:3  connect  blocks everything: time.sleep at boot.py:4
      boot.py:6  report   blocks everything: time.sleep at main.py:7
      main.py:3  connect  never pauses
      main.py:6  beep     blocks everything: time.sleep at main.py:7
      main.py:9  main     blocks everything: time.sleep at main.py:7

      main.py:7: blocking: time.sleep holds up every task until it returns
          main.py:11, in main: report()
          boot.py:7, in report: beep()
          main.py:7, in beep: time.sleep(1)

      1 problem in 2 files.

      """
  })
}
