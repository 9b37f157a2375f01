// These tests run the real main on a simulated machine.
import server/scenarios { CommandResult, run_command, write_file }

fn with_tool(scene: fn()) { scenarios.run(main, autostart: false, scene) }

test "a folder is searched for Python files, and each is read once" with scenarios {
  with_tool(() => {
    write_file("balcony/main.py", "")
    write_file("balcony/lib/pump.py", "")
    write_file("balcony/._main.py", "(")
    write_file("balcony/.venv/tool.py", "(")
    write_file("balcony/notes.txt", "(")
    expect run_command("balcony/ balcony/main.py").stdout.contains("2 files")
  })
}

test "each file that can't be read is named, and nothing passes" with scenarios {
  with_tool(() => {
    write_file("good.py", "")
    write_file("bad.py", "x = 1\nwhile True\n")
    write_file("photos/basil.png", "")
    expect run_command("good.py bad.py gone.py photos") == CommandResult {
      exit_code: 2,
      stderr: """
        stallcheck: bad.py:2: expected ':'
        stallcheck: gone.py: no such file or folder
        stallcheck: photos: there are no .py files here

        """,
    }
  })
}

test "a path is required" with scenarios {
  with_tool(() => { expect run_command("").exit_code == 2 })
}

fn check(source: Str) -> CommandResult {
  write_file("main.py", source)
  run_command("main.py")
}

test "a loop is shown with its whole circuit, and the way through each helper" with scenarios {
  with_tool(() => {
    result = check("""
      import uasyncio as asyncio
      async def log(message):
          print(message)
      async def water_if(is_dry):
          if is_dry:
              await asyncio.sleep(5)
      async def watch():
          while True:
              await log("checking")
              await water_if(soil.read() < 30)
      async def main():
          await watch()
      """)

    expect result.exit_code == 1
    expect result.stdout.ends_with("""
      main.py:8: loop: watch can go around this loop without pausing
           8 | while True:
           9 |     await log("checking")  <- log never pauses
          10 |     await water_if(soil.read() < 30)  <- water_if can return without pausing
           8 | while True:  <- and around again
        How water_if can return without pausing, in main.py:
           4 | async def water_if(is_dry):
           5 |     if is_dry:  <- false
        A task gets there by:
          main.py:12, in main: await watch()

      1 problem in 1 file.

      """)
  })
}

test "a circuit through a handler is shown with the line that raises" with scenarios {
  with_tool(() => {
    result = check("""
      import asyncio
      async def watch():
          while True:
              try:
                  sensor.read()
                  await asyncio.sleep(60)
              except OSError:
                  print("\x1b[2J")
      """)

    expect result.stdout.contains("""
      main.py:3: loop: watch can go around this loop without pausing
           3 | while True:
           4 |     try:
           5 |         sensor.read()  <- raises an exception
           7 |     except OSError:  <- catches it
           8 |         print("\u{fffd}[2J")
           3 | while True:  <- and around again
      """)
  })
}

test "a note alone doesn't fail the check" with scenarios {
  with_tool(() => {
    result = check("async def stop():\n\tfor pin in pins: pin.off()")
    expect result.exit_code == 0 and result.stdout.contains("main.py:2: note: stop can go around")
    expect check("") == CommandResult { stdout: "No problems in 1 file.\n" }
  })
}
