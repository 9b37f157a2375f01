// The tasks, coroutines and waits that nothing starts or awaits.
import server/scenarios { run_command, write_file }
import /src/main { check, with_tool }

test "a task that a constructor makes as main ends is never started" with scenarios {
  with_tool(() => {
    result = check("""
      import asyncio

      class Pump:
          def __init__(self):
              self.task = asyncio.create_task(self.run())

          async def run(self):
              while True:
                  await asyncio.sleep(1)

      async def main():
          Pump()

      asyncio.run(main())
      """)

    expect result.exit_code == 1
    expect result.stdout == """
      main.py:4   Pump.__init__  never pauses
      main.py:7   Pump.run       always pauses
      main.py:11  main           never pauses

      main.py:5: never started: main doesn't pause after creating this task, and the event loop ends with main
          main.py:12, in main: Pump()
          main.py:5, in Pump.__init__: self.task = asyncio.create_task(self.run())

      1 problem in 1 file.

      """
  })
}

test "a helper's task is fine if a wait can follow" with scenarios {
  with_tool(() => {
    result = check("""
      import asyncio

      async def job():
          await asyncio.sleep(1)

      def start_early():
          asyncio.create_task(job())

      async def start_late():
          asyncio.create_task(job())

      async def main():
          start_early()
          await asyncio.sleep(60)
          await start_late()

      asyncio.run(main())
      """)

    expect result.exit_code == 1
    expect result.stdout == """
      main.py:3   job          always pauses
      main.py:6   start_early  never pauses
      main.py:9   start_late   never pauses
      main.py:12  main         always pauses

      main.py:10: never started: main doesn't pause after creating this task, and the event loop ends with main
          main.py:15, in main: await start_late()
          main.py:10, in start_late: asyncio.create_task(job())

      1 problem in 1 file.

      """
  })
}

test "a task that's created too late is shown, unless another file may run it" with scenarios {
  with_tool(() => {
    late = """
      import asyncio; loop = asyncio.get_event_loop()
      async def water(): pass
      loop.run_until_complete(water())
      loop.create_task(water())
      """

    expect check(late).stdout.ends_with("""
      main.py:4: never started: this task is created after the event loop's last run
          main.py:4, in the top level: loop.create_task(water())

      1 problem in 1 file.

      """)

    (earlier, import_line) = each(("setup.py", "import setup"), ("boot.py", ""))
    write_file(earlier, late)
    write_file("main.py", "{import_line}\nimport asyncio; asyncio.get_event_loop().run_forever()")
    expect run_command("main.py {earlier}").exit_code == 0

    write_file("app.py", "import asyncio; asyncio.get_event_loop().run_forever()")
    write_file("main.py", late + "\nimport app")
    expect run_command("main.py app.py").exit_code == 0
  })
}

test "a driver's own demo doesn't hide a task that main cuts off" with scenarios {
  with_tool(() => {
    write_file(
      "soil.py",
      """
        import asyncio
        async def demo(): await asyncio.sleep(1)
        if __name__ == "__main__": asyncio.run(demo())
        """,
    )

    write_file(
      "main.py",
      """
        import asyncio, soil
        async def main(): asyncio.create_task(soil.demo())
        asyncio.run(main())
        """,
    )

    expect run_command("main.py soil.py").stdout.contains("main.py:2: never started: main doesn't")
  })
}

test "her script's run counts for a file that it imports by a library's name" with scenarios {
  with_tool(() => {
    write_file(
      "main.py",
      "import asyncio, wifi\nif __name__ == '__main__': asyncio.run(wifi.poll())",
    )
    write_file("net/wifi.py", "import asyncio\nasync def poll(): pass\nasyncio.create_task(poll())")
    expect run_command(".").exit_code == 0
  })
}

test "a coroutine is followed through an inherited field and out of a partial" with scenarios {
  with_tool(() => {
    result = check("""
      import asyncio
      from dataclasses import dataclass
      from functools import partial

      @dataclass
      class Named:
          name: str

      @dataclass
      class Job(Named):
          work: object

      async def water(seconds):
          await asyncio.sleep(seconds)

      async def mist(seconds):
          await asyncio.sleep(seconds)

      async def main():
          job = Job("basil", water(30))
          await job.work
          quick_mist = partial(mist, 5)
          quick_mist()
          await asyncio.sleep(60)

      asyncio.run(main())
      """)

    expect result.exit_code == 1
    expect result.stdout == """
      main.py:13  water  always pauses
      main.py:16  mist   always pauses
      main.py:19  main   always pauses

      main.py:23: never started: mist is called, but isn't awaited or made a task
          main.py:23, in main: quick_mist()

      1 problem in 1 file.

      """
  })
}

test "a coroutine that any only tests is never started" with scenarios {
  with_tool(() => {
    write_file(
      "main.py",
      """
        import asyncio

        async def is_dry(zone):
            await asyncio.sleep(0)
            return False

        async def main():
            if any(is_dry(z) for z in (1, 2)):
                print("water")
            if any([await is_dry(z) for z in (1, 2)]):
                print("water")
            if all(await asyncio.gather(*map(is_dry, (1, 2)))):
                print("water")
            await asyncio.sleep(1)

        asyncio.run(main())
        """,
    )

    result = run_command("main.py")
    expect result.exit_code == 1
    expect result.stdout == """
      main.py:3  is_dry  always pauses
      main.py:7  main    always pauses

      main.py:8: never started: is_dry is called, but isn't awaited or made a task
          main.py:8, in main: if any(is_dry(z) for z in (1, 2)):

      1 problem in 1 file.

      """
  })
}

test "the waits of a stream that she was handed have to be awaited" with scenarios {
  with_tool(() => {
    result = check("""
      import asyncio

      async def serve(reader, writer):
          await reader.readline()
          writer.write(b"ok")
          writer.drain()

      async def main():
          await asyncio.start_server(serve, "0.0.0.0", 80)
          incoming, outgoing = await asyncio.open_connection("hub", 80)
          incoming.readline()
          outgoing.wait_closed()
          await asyncio.sleep(3600)

      asyncio.run(main())
      """)

    expect result.exit_code == 1
    expect result.stdout == """
      main.py:3  serve  sometimes pauses
      main.py:8  main   always pauses

      main.py:6: never awaited: this wait does nothing without `await`
          main.py:6, in serve: writer.drain()

      main.py:11: never awaited: this wait does nothing without `await`
          main.py:11, in main: incoming.readline()

      main.py:12: never awaited: this wait does nothing without `await`
          main.py:12, in main: outgoing.wait_closed()

      3 problems in 1 file.

      """
  })
}

test "a task needs a coroutine, and a run of the event loop after it" with scenarios {
  with_tool(() => {
    result = check("""
      import asyncio

      async def water():
          await asyncio.sleep(1)

      def show():
          print("on")

      async def main():
          asyncio.create_task(water)
          asyncio.create_task(show())
          await asyncio.sleep(1)

      loop = asyncio.get_event_loop()
      loop.run_until_complete(main())
      loop.create_task(water())
      """)

    expect result.exit_code == 1
    expect result.stdout == """
      main.py:3  water  always pauses
      main.py:6  show   never pauses
      main.py:9  main   always pauses

      main.py:10: never started: water is named here, but isn't called
          main.py:10, in main: asyncio.create_task(water)

      main.py:11: never started: a plain function is called here, so there's no coroutine to start
          main.py:11, in main: asyncio.create_task(show())

      main.py:16: never started: this task is created after the event loop's last run
          main.py:16, in the top level: loop.create_task(water())

      3 problems in 1 file.

      """
  })
}

test "the coroutines that map makes can be gathered, but filter drops its own" with scenarios {
  with_tool(() => {
    result = check("""
      import asyncio

      async def is_dry(zone):
          await asyncio.sleep(1)
          return True

      async def main():
          await asyncio.gather(*map(is_dry, [1, 2]))
          print(list(filter(is_dry, [1, 2])))

      asyncio.run(main())
      """)

    expect result.exit_code == 1
    expect result.stdout == """
      main.py:3  is_dry  always pauses
      main.py:7  main    sometimes pauses

      main.py:9: never started: is_dry is called, but isn't awaited or made a task
          main.py:9, in main: print(list(filter(is_dry, [1, 2])))

      1 problem in 1 file.

      """
  })
}
