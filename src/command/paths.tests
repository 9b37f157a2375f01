// Which files are read, and what happens when one can't be.
import server/scenarios { CommandResult, run_command, write_file }
import /src/main { with_tool }

test "a path is required" with scenarios {
  with_tool(() => { expect run_command("").exit_code == 2 })
}

test "a folder is searched for Python files, and each is read once" with scenarios {
  with_tool(() => {
    write_file("balcony/main.py", "")
    write_file("balcony/lib/pump.py", "")
    write_file("balcony/._main.py", "(")
    write_file("balcony/.venv/tool.py", "(")
    write_file("balcony/notes.txt", "(")
    expect run_command("balcony/ balcony/main.py").stdout.contains("2 files")
  })
}

test "each file that can't be read is named, and nothing passes" with scenarios {
  with_tool(() => {
    write_file("good.py", "")
    write_file("bad.py", "x = 1\nwhile True\n")
    write_file("photos/basil.png", "")
    expect run_command("good.py bad.py gone.py photos") == CommandResult {
      exit_code: 2,
      stderr: """
        stallcheck: bad.py:2: expected ':'
        stallcheck: gone.py: no such file or folder
        stallcheck: photos: there are no .py files here

        """,
    }
  })
}

test "one file in a folder that can't be parsed means no report" with scenarios {
  with_tool(() => {
    write_file(
      "main.py",
      """
        import asyncio

        async def main():
            await asyncio.sleep(1)

        asyncio.run(main())
        """,
    )

    write_file(
      "pump.py",
      """
        def pulse(:
            pass
        """,
    )

    result = run_command(".")
    expect result.exit_code == 2
    expect result.stdout == "" and result.stderr.contains("pump.py:1")
  })
}
