// --drivers, alone and with --limit.
import server/scenarios { CommandResult, run_command, write_file }
import /src/main { with_tool }

const display_source = """
  import asyncio
  from oled import Oled

  screen = Oled()

  async def display():
      while True:
          screen.text("basil")
          await asyncio.sleep(1)

  asyncio.run(display())
  """

const oled_source = """
  import asyncio, time

  class Oled:
      def __init__(self):
          time.sleep_ms(100)
          self.rows = []

      def text(self, words):
          self.rows.append(words)

  async def scrolling_demo():
      while True:
          time.sleep_ms(200)
  """

const led_source = """
  import asyncio

  async def blink():
      asyncio.sleep(1)

  async def demo():
      blink()
      for _ in range(3):
          print("on")
  """

test "the drivers' folder has to be one, and to hold a checked file" with scenarios {
  with_tool(() => {
    write_file("main.py", display_source)
    write_file("lib/oled.py", oled_source)
    write_file("vendor/led.py", led_source)
    (folder, reason) = each(
      ("vendor", "none of the checked files are here"),
      ("lbi", "no such file or folder"),
      ("main.py", "it isn't a folder"),
    )

    expect run_command("{each("", "--drivers lib ")}--drivers {folder} main.py lib")
      == CommandResult { exit_code: 2, stderr: "stallcheck: --drivers {folder}: {reason}\n" }
  })
}

test "a driver's helpers have no rows, however its folder is spelled" with scenarios {
  with_tool(() => {
    write_file("main.py", "def f(): pass")
    write_file("lib/lights/led.py", "def a_long_name(): pass")
    folder = each("lib", "lib/", "./lib", "lib/lights/..", "lib --drivers lib/lights")
    paths = each("lib", "./lib/", ".", "lib/lights", "lib//lights/./led.py")
    expect run_command("--drivers {folder} main.py {paths}")
      == CommandResult { stdout: "main.py:1  f  never pauses\n\nNo problems in 2 files.\n" }
  })
}

test "a path that goes into the drivers' folder and out again is hers" with scenarios {
  with_tool(() => {
    write_file("main.py", "def f(): pass")
    write_file("lib/led.py", "def g(): pass")
    expect run_command("--drivers lib {each("lib/..", "lib/../main.py lib")}").stdout
      == "lib/../main.py:1  f  never pauses\n\nNo problems in 2 files.\n"
  })
}

test "lib covers neither lib2 nor library.py" with scenarios {
  with_tool(() => {
    write_file(
      "library.py",
      """
        import asyncio

        async def herbs():
            asyncio.sleep(1)
        """,
    )

    write_file("lib/led.py", led_source)
    write_file(
      "lib2/pump.py",
      """
        import asyncio

        async def pulse():
            asyncio.sleep(1)
        """,
    )

    result = run_command("--drivers lib ./library.py ./lib ./lib2")
    expect result.exit_code == 1
    expect result.stdout == """
      ./library.py:3    herbs  never pauses
      ./lib2/pump.py:3  pulse  never pauses

      ./library.py:4: never awaited: this wait does nothing without `await`
          ./library.py:4, in herbs: asyncio.sleep(1)

      ./lib2/pump.py:4: never awaited: this wait does nothing without `await`
          ./lib2/pump.py:4, in pulse: asyncio.sleep(1)

      2 problems in 3 files.

      """
  })
}

test "there may be several folders of drivers, whose unseen imports are still named"
    with scenarios {
  with_tool(() => {
    write_file("main.py", display_source)
    write_file("lib/oled.py", oled_source)
    write_file("vendor/lights/led.py", "import ledstrip\n{led_source}")
    result = run_command("--drivers lib --drivers vendor/ .")
    expect result.exit_code == 0
    expect result.stdout == """
      ./main.py:6  display  always pauses

      Imported, but not checked: ledstrip.
      No problems in 3 files.

      """
  })
}

test "a driver that can't be parsed still fails the check" with scenarios {
  with_tool(() => {
    write_file("main.py", "")
    write_file("lib/bad.py", "while True\n")
    expect run_command("--drivers lib main.py lib")
      == CommandResult { exit_code: 2, stderr: "stallcheck: lib/bad.py:1: expected ':'\n" }
  })
}

test "without --drivers, lib is reported like the rest" with scenarios {
  with_tool(() => {
    write_file(
      "main.py",
      """
        import asyncio

        async def main():
            await asyncio.sleep(1)

        asyncio.run(main())
        """,
    )

    write_file(
      "lib/led.py",
      """
        import asyncio

        async def blink():
            asyncio.sleep(1)
        """,
    )

    result = run_command("main.py lib")
    expect result.exit_code == 1
    expect result.stdout == """
      main.py:3     main   always pauses
      lib/led.py:3  blink  never pauses

      lib/led.py:4: never awaited: this wait does nothing without `await`
          lib/led.py:4, in blink: asyncio.sleep(1)

      1 problem in 2 files.

      """
  })
}

test "a driver's sloppy demo doesn't fail the check" with scenarios {
  with_tool(() => {
    write_file("main.py", display_source)
    write_file("lib/oled.py", oled_source)
    result = run_command("--drivers lib main.py lib")
    expect result.exit_code == 0
    expect result.stdout == """
      main.py:6  display  always pauses

      No problems in 2 files.

      """
  })
}

test "her loop around a driver that never pauses is still reported" with scenarios {
  with_tool(() => {
    write_file(
      "main.py",
      """
        import asyncio
        import soil

        async def sense():
            while True:
                await soil.read()

        asyncio.run(sense())
        """,
    )

    write_file(
      "lib/soil.py",
      """
        async def read():
            return 41000
        """,
    )

    write_file("lib/led.py", led_source)
    result = run_command("--drivers ./lib/ main.py lib")
    expect result.exit_code == 1
    expect result.stdout == """
      main.py:4  sense  blocks everything: the loop at main.py:5

      main.py:5: loop: sense can go around this loop without pausing
           5 | while True:
           6 |     await soil.read()  <- read never pauses
           5 | while True:  <- and around again

      1 problem in 3 files.

      """
  })
}

test "a driver's __await__ and its dropped wait are shown if she uses them" with scenarios {
  with_tool(() => {
    write_file(
      "main.py",
      """
        import asyncio
        import valve

        async def main():
            await valve.Valve()
            await valve.pulse()
            await asyncio.sleep(1)

        asyncio.run(main())
        """,
    )

    write_file(
      "lib/valve.py",
      """
        import asyncio, time

        class Valve:
            async def settle(self):
                time.sleep(1)

            def __await__(self):
                return self.settle().__await__()

        async def pulse():
            asyncio.sleep(5)

        async def demo():
            asyncio.sleep(1)
            time.sleep(9)
        """,
    )

    result = run_command("--drivers lib main.py lib")
    expect result.exit_code == 1
    expect result.stdout == """
      main.py:4  main  always pauses

      lib/valve.py:5: blocking: time.sleep holds up every task until it returns
          lib/valve.py:5, in Valve.settle: time.sleep(1)

      lib/valve.py:11: never awaited: this wait does nothing without `await`
          lib/valve.py:11, in pulse: asyncio.sleep(5)

      2 problems in 2 files.

      """
  })
}

test "a driver's demo doesn't hide that she never runs the event loop" with scenarios {
  with_tool(() => {
    write_file(
      "main.py",
      """
        import asyncio
        import led

        async def water():
            await asyncio.sleep(1)

        asyncio.create_task(water())
        """,
    )

    write_file(
      "lib/led.py",
      """
        import asyncio

        async def demo():
            await asyncio.sleep(1)

        if __name__ == "__main__":
            asyncio.run(demo())
        """,
    )

    result = run_command("--drivers lib main.py lib")
    expect result.exit_code == 1
    expect result.stdout == """
      main.py:4  water  always pauses

      main.py:7: never started: this task is created, but nothing runs the event loop
          main.py:7, in the top level: asyncio.create_task(water())

      1 problem in 2 files.

      """
  })
}

test "a driver's demo isn't the longest hold-up" with scenarios {
  with_tool(() => {
    write_file(
      "main.py",
      """
        import asyncio, time

        async def sense():
            while True:
                time.sleep_ms(20)
                await asyncio.sleep(60)

        asyncio.run(sense())
        """,
    )

    write_file("lib/oled.py", oled_source)
    result = run_command("--limit 50 --drivers lib main.py lib")
    expect result.exit_code == 0
    expect result.stdout == """
      main.py:3  sense  always pauses

      main.py:5: note: time.sleep_ms is part of a hold-up of 20 ms
          main.py:5, in sense: time.sleep_ms(20)

      Longest hold-up: 20 ms.
      No problems in 2 files.

      """
  })
}

test "a driver's call is timed by her tasks alone, but her helpers' verdicts stay" with scenarios {
  with_tool(() => {
    write_file(
      "main.py",
      """
        import oled
        async def greet(): oled.show()
        async def display(): oled.show(); oled.show()
        """,
    )

    write_file(
      "lib/oled.py",
      """
        import machine, time
        def show(): time.sleep_ms(20)
        async def demo():
            machine.Pin(1).irq(input)
            while True: show()
        """,
    )

    (most, word, exit_code, count) =
      each((40, "note", u8(0), "No problems"), (39, "blocking", u8(1), "1 problem"))
    expect run_command("--limit {most} --drivers lib main.py lib") == CommandResult {
      exit_code,
      stdout: """
        main.py:2  greet    blocks everything: time.sleep_ms at lib/oled.py:2
        main.py:3  display  blocks everything: time.sleep_ms at lib/oled.py:2

        lib/oled.py:2: {word}: time.sleep_ms is part of a hold-up of 40 ms
            main.py:3, in display: async def display(): oled.show(); oled.show()
            lib/oled.py:2, in show: def show(): time.sleep_ms(20)

        Longest hold-up: 40 ms.
        {count} in 2 files.

        """,
    }
  })
}

test "the longest hold-up is never shorter than one that's shown on her own line" with scenarios {
  with_tool(() => {
    write_file("main.py", "import time\ndef log(): time.sleep_ms(5)")
    write_file("lib/oled.py", "import main, time\nasync def demo(): time.sleep_ms(20); main.log()")
    output = run_command("--limit 50 --drivers lib main.py lib").stdout
    expect output.contains("main.py:2: note: time.sleep_ms is part of a hold-up of 25 ms")
    expect output.ends_with("Longest hold-up: 25 ms.\nNo problems in 2 files.\n")
  })
}

test "a driver's task that her main cuts off is shown with the calls from there" with scenarios {
  with_tool(() => {
    write_file(
      "main.py",
      """
        import asyncio, led

        async def main():
            led.start()

        asyncio.run(main())
        """,
    )

    write_file(
      "lib/led.py",
      """
        import asyncio

        async def blink():
            await asyncio.sleep(1)

        def start():
            asyncio.create_task(blink())

        async def demo():
            start()

        if __name__ == "__main__":
            asyncio.run(demo())
        """,
    )

    result = run_command("--drivers lib main.py lib")
    expect result.exit_code == 1
    expect result.stdout == """
      main.py:3  main  never pauses

      lib/led.py:7: never started: main doesn't pause after creating this task, and the event loop ends with main
          main.py:4, in main: led.start()
          lib/led.py:7, in start: asyncio.create_task(blink())

      1 problem in 2 files.

      """
  })
}
