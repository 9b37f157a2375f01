// How the report shows the verdicts and each kind of finding.
import server/scenarios { CommandResult, run_command, write_file }
import /src/main { check, with_tool }

test "the report begins with a verdict on each helper" with scenarios {
  with_tool(() => {
    expect check("""
      import asyncio, time
      async def rest(): await asyncio.sleep(1)
      async def maybe(x): x and await rest()
      async def log(): pass
      def connect(): time.sleep(1)
      """)
      == CommandResult {
        stdout: """
          main.py:2  rest     always pauses
          main.py:3  maybe    sometimes pauses
          main.py:4  log      never pauses
          main.py:5  connect  blocks everything: time.sleep at main.py:5

          No problems in 1 file.

          """,
      }
  })
}

test "a loop is shown with its whole circuit, and the way through each helper" with scenarios {
  with_tool(() => {
    result = check("""
      import uasyncio as asyncio
      async def log(message):
          print(message)
      async def water_if(is_dry):
          if is_dry:
              await asyncio.sleep(5)
      async def watch():
          while True:
              await log("checking")
              await water_if(soil.read() < 30)
      async def main():
          await watch()
      """)

    expect result.exit_code == 1
    expect result.stdout.ends_with("""
      main.py:8: loop: watch can go around this loop without pausing
           8 | while True:
           9 |     await log("checking")  <- log never pauses
          10 |     await water_if(soil.read() < 30)  <- water_if can return without pausing
           8 | while True:  <- and around again
        How water_if can return without pausing, in main.py:
           4 | async def water_if(is_dry):
           5 |     if is_dry:  <- false
        A task gets there by:
          main.py:12, in main: await watch()

      1 problem in 1 file.

      """)
  })
}

test "a circuit through a handler is shown with the line that raises" with scenarios {
  with_tool(() => {
    result = check("""
      import asyncio
      async def watch():
          while True:
              try:
                  sensor.read()
                  await asyncio.sleep(60)
              except OSError:
                  print("\x1b[2J")
      """)

    expect result.stdout.contains("""
      main.py:3: loop: watch can go around this loop without pausing
           3 | while True:
           4 |     try:
           5 |         sensor.read()  <- raises an exception
           7 |     except OSError:  <- catches it
           8 |         print("\u{fffd}[2J")
           3 | while True:  <- and around again
      """)
  })
}

test "a circuit says why it misses each await" with scenarios {
  with_tool(() => {
    result = check("""
      import asyncio
      async def watch(event):
          while True:
              await event.wait()
              is_dry() and await asyncio.sleep(1)
              for pump in pumps():
                  await asyncio.sleep(1)
              asyncio.sleep(1)
              await mqtt.publish()
      asyncio.run(watch(asyncio.Event()))
      """)

    expect result.stdout.contains("""
      main.py:3: loop: watch can go around this loop without pausing
           3 | while True:
           4 |     await event.wait()  <- it doesn't pause if the event is already set
           5 |     is_dry() and await asyncio.sleep(1)  <- skips the await
           6 |     for pump in pumps():  <- has no more items
           8 |     asyncio.sleep(1)  <- it isn't awaited
           9 |     await mqtt.publish()  <- the check can't see into this wait, so it may not pause
           3 | while True:  <- and around again
      """)
  })
}

test "a note alone doesn't fail the check" with scenarios {
  with_tool(() => {
    result = check("async def stop():\n\tfor pin in pins: pin.off()")
    expect result.exit_code == 0 and result.stdout.contains("main.py:2: note: stop can go around")
    expect check("") == CommandResult { stdout: "No problems in 1 file.\n" }
  })
}

test "a blocking call is shown with the calls that lead to it" with scenarios {
  with_tool(() => {
    write_file("lib/pump.py", "import utime\ndef pulse():\n  utime.sleep_ms(500)\n")
    write_file(
      "main.py",
      "import pump\nasync def dose(): pump.pulse()\nasync def water(): await dose()",
    )
    result = run_command("main.py lib")
    expect result.exit_code == 1
    expect result.stdout.contains("""
      lib/pump.py:3: blocking: time.sleep_ms holds up every task until it returns
          main.py:3, in water: async def water(): await dose()
          main.py:2, in dose: async def dose(): pump.pulse()
          lib/pump.py:3, in pulse: utime.sleep_ms(500)
      """)
  })
}

test "what's never started or awaited is shown with its line" with scenarios {
  with_tool(() => {
    result = check("import asyncio\nasync def main():\n  asyncio.sleep(1)\nmain()")
    expect result.exit_code == 1
    expect result.stdout.ends_with("""
      main.py:3: never awaited: this wait does nothing without `await`
          main.py:3, in main: asyncio.sleep(1)

      main.py:4: never started: main is called, but isn't awaited or made a task
          main.py:4, in the top level: main()

      2 problems in 1 file.

      """)
  })
}

test "each way of not starting a coroutine has its own words, and only a note passes"
    with scenarios {
  with_tool(() => {
    (line, exit_code, words) = each(
      ("asyncio.create_task(water)", 1, "never started: water is named here, but isn't called"),
      ("asyncio.create_task(stop())", 1, "never started: a plain function is called here"),
      ("loop.call_later(5, water)", 1, "never started: water is async, and the event loop doesn't"),
      ("await asyncio.to_thread(water)", 1, "never started: water is async, and a thread doesn't"),
      ("screen.show(water())", 0, "note: this isn't awaited here"),
    )

    result = check("""
      import asyncio; loop = asyncio.get_event_loop()
      async def water(): pass
      def stop(): pass
      async def task(): {line}
      """)

    expect Int(result.exit_code) == exit_code and result.stdout.contains("main.py:4: {words}")
  })
}
