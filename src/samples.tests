// Builds programs for the tests.
import ./analysis { Analysis }
import ./findings
import ./program { Program }
import ./report

// The usual imports go at the end, so that the source keeps its line numbers.
pub fn program_of(source: Str) -> Program {
  var program = Program.new()
  program.add_file("main.py", "{source}\nimport asyncio, contextlib, itertools, time\n")
  program
}

// Returns the report without the lines that quote the source, and with single spaces in its table.
// `|` ends a line of the source.
pub fn headlines(source: Str) -> Text {
  analysis = Analysis.of(program_of(source.replace("|", "\n")))
  report.show(analysis, findings.find_all(analysis))
    .lines()
    .filter(line => line.starts_with("main.py:"))
    .map(line => line.words().list().join(" "))
    .join("\n")
}

// Returns her main.py and some drivers, each with its name. `|` ends a line.
pub fn with_drivers(source: Str, drivers: [(Str, Str)]) -> Analysis {
  var program = program_of(source.replace("|", "\n"))
  for (name, driver) in drivers {
    program.add_file(name, "{driver.replace("|", "\n")}\nimport asyncio, machine, time\n")
  }

  Analysis.of(program)
}

// `|` ends a line.
pub fn program_with(files: [(Str, Str)]) -> Program {
  var program = Program.new()
  for (name, source) in files { program.add_file(name, source.replace("|", "\n")) }
  program
}
