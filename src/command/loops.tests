// Which loops can go around without a pause.
import server/scenarios { run_command, write_file }
import /src/main { check, with_tool }

test "a forgotten global skips the pause" with scenarios {
  with_tool(() => {
    result = check("""
      import asyncio

      cycles = 0

      async def water():
          while True:
              try:
                  cycles += 1
                  await asyncio.sleep(60)
              except Exception as error:
                  print(error)

      asyncio.run(water())
      """)

    expect result.exit_code == 1
    expect result.stdout == """
      main.py:5  water  blocks everything: the loop at main.py:6

      main.py:6: loop: water can go around this loop without pausing
           6 | while True:
           7 |     try:
           8 |         cycles += 1  <- raises an exception
          10 |     except Exception as error:  <- catches it
          11 |         print(error)
           6 | while True:  <- and around again

      1 problem in 1 file.

      """
  })
}

test "formatting a reading that's still None skips the pause" with scenarios {
  with_tool(() => {
    result = check("""
      import asyncio

      level = None

      async def display():
          while True:
              try:
                  print(f"\{level:.1f}")
                  await asyncio.sleep(1)
              except Exception:
                  pass

      asyncio.run(display())
      """)

    expect result.exit_code == 1
    expect result.stdout == """
      main.py:5  display  blocks everything: the loop at main.py:6

      main.py:6: loop: display can go around this loop without pausing
           6 | while True:
           7 |     try:
           8 |         print(f"\{level:.1f}")  <- raises an exception
          10 |     except Exception:  <- catches it
          11 |         pass
           6 | while True:  <- and around again

      1 problem in 1 file.

      """
  })
}

test "a misspelt name, a missing argument or a sleep for None skips the pause" with scenarios {
  with_tool(() => {
    result = check("""
      import asyncio

      period = None

      async def pulse(seconds):
          await asyncio.sleep(1)

      async def sense():
          while True:
              try:
                  print(levle)
                  await asyncio.sleep(1)
              except Exception:
                  pass

      async def water():
          while True:
              try:
                  await pulse()
              except Exception:
                  pass

      async def blink():
          while True:
              try:
                  await asyncio.sleep(period)
              except Exception:
                  pass
      """)

    expect result.exit_code == 1
    expect result.stdout == """
      main.py:5   pulse  always pauses
      main.py:8   sense  blocks everything: the loop at main.py:9
      main.py:16  water  blocks everything: the loop at main.py:17
      main.py:23  blink  blocks everything: the loop at main.py:24

      main.py:9: loop: sense can go around this loop without pausing
           9 | while True:
          10 |     try:
          11 |         print(levle)  <- raises an exception
          13 |     except Exception:  <- catches it
          14 |         pass
           9 | while True:  <- and around again

      main.py:17: loop: water can go around this loop without pausing
          17 | while True:
          18 |     try:
          19 |         await pulse()  <- raises an exception
          20 |     except Exception:  <- catches it
          21 |         pass
          17 | while True:  <- and around again

      main.py:24: loop: blink can go around this loop without pausing
          24 | while True:
          25 |     try:
          26 |         await asyncio.sleep(period)  <- raises an exception
          27 |     except Exception:  <- catches it
          28 |         pass
          24 | while True:  <- and around again

      3 problems in 1 file.

      """
  })
}

test "lines that plainly can't raise don't skip the pause" with scenarios {
  with_tool(() => {
    result = check("""
      import asyncio

      def log(message):
          print(message)

      async def water():
          cycles = 0
          while True:
              try:
                  cycles += 1
                  log("watering")
                  print(cycles)
                  await asyncio.sleep(60)
              except Exception:
                  pass

      asyncio.run(water())
      """)

    expect result.exit_code == 0
    expect result.stdout == """
      main.py:3  log    never pauses
      main.py:6  water  always pauses

      No problems in 1 file.

      """
  })
}

test "her own TimeoutError reaches a handler for asyncio's" with scenarios {
  with_tool(() => {
    write_file(
      "main.py",
      """
        import asyncio

        def read():
            raise TimeoutError("no sensor")

        async def sense():
            while True:
                try:
                    read()
                    await asyncio.sleep(1)
                except asyncio.TimeoutError:
                    print("again")

        asyncio.run(sense())
        """,
    )

    result = run_command("main.py")
    expect result.exit_code == 1
    expect result.stdout == """
      main.py:3  read   never pauses
      main.py:6  sense  blocks everything: the loop at main.py:7

      main.py:7: loop: sense can go around this loop without pausing
           7 | while True:
           8 |     try:
           9 |         read()  <- read can raise an exception
          11 |     except asyncio.TimeoutError:  <- catches it
          12 |         print("again")
           7 | while True:  <- and around again
        How read can raise an exception, in main.py:
           3 | def read():
           4 |     raise TimeoutError("no sensor")  <- raises an exception

      1 problem in 1 file.

      """
  })
}

test "a sleep that was made before the loop can't pause twice" with scenarios {
  with_tool(() => {
    result = check("""
      import asyncio

      async def blink():
          tick = asyncio.sleep(1)
          while True:
              await tick

      async def sense():
          while True:
              nap = asyncio.sleep(1)
              await nap
      """)

    expect result.exit_code == 1
    expect result.stdout == """
      main.py:3  blink  blocks everything: the loop at main.py:5
      main.py:8  sense  always pauses

      main.py:5: loop: blink can go around this loop without pausing
           5 | while True:
           6 |     await tick  <- it doesn't pause if it was awaited before
           5 | while True:  <- and around again

      1 problem in 1 file.

      """
  })
}

test "wait_for's keywords may come in any order, and ensure_future pauses" with scenarios {
  with_tool(() => {
    result = check("""
      import asyncio

      async def job():
          await asyncio.sleep(1)

      async def sense():
          while True:
              await asyncio.wait_for(timeout=5, fut=job())

      async def blink():
          while True:
              await asyncio.ensure_future(asyncio.sleep(1))
      """)

    expect result.exit_code == 0
    expect result.stdout == """
      main.py:3   job    always pauses
      main.py:6   sense  always pauses
      main.py:10  blink  always pauses

      No problems in 1 file.

      """
  })
}

test "enumerate's index may be 0, so a range of it may be empty" with scenarios {
  with_tool(() => {
    write_file(
      "main.py",
      """
        import asyncio

        async def blink(times):
            while True:
                for _ in range(times):
                    await asyncio.sleep(0.1)

        async def main():
            for i, pin in enumerate((14, 15)):
                asyncio.create_task(blink(i))
                await asyncio.sleep(1)
            await asyncio.sleep(60)

        asyncio.run(main())
        """,
    )

    result = run_command("main.py")
    expect result.exit_code == 1
    expect result.stdout == """
      main.py:3  blink  blocks everything: the loop at main.py:4
      main.py:8  main   always pauses

      main.py:4: loop: blink can go around this loop without pausing
           4 | while True:
           5 |     for _ in range(times):  <- has no more items
           4 | while True:  <- and around again

      1 problem in 1 file.

      """
  })
}

test "an exit gets past a helper's handler for any Exception, and skips its pause" with scenarios {
  with_tool(() => {
    result = check("""
      import asyncio, sys

      async def step(dry):
          try:
              if dry:
                  sys.exit()
          except Exception:
              pass
          await asyncio.sleep(1)

      async def main():
          while True:
              try:
                  await step(True)
              except SystemExit:
                  pass

      asyncio.run(main())
      """)

    expect result.exit_code == 1
    expect result.stdout == """
      main.py:3   step  always pauses
      main.py:11  main  blocks everything: the loop at main.py:12

      main.py:12: loop: main can go around this loop without pausing
          12 | while True:
          13 |     try:
          14 |         await step(True)  <- step can raise an exception before it pauses
          15 |     except SystemExit:  <- catches it
          16 |         pass
          12 | while True:  <- and around again
        How step can raise an exception before it pauses, in main.py:
           3 | async def step(dry):
           4 |     try:
           5 |         if dry:  <- true
           6 |             sys.exit()  <- raises an exception

      1 problem in 1 file.

      """
  })
}
