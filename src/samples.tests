// Builds programs for the tests.
import ./program { Program }

// The usual imports go at the end, so that the source keeps its line numbers.
pub fn program_of(source: Str) -> Program {
  var program = Program.new()
  program.add_file("main.py", "{source}\nimport asyncio, contextlib, itertools, time\n")
  program
}
