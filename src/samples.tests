// Builds the programs that the tests check. In any source that's given here, `|` ends a line.
import ./analysis { Analysis }
import ./findings
import ./program { Program }
import ./report

// Returns a program of just these files, each with its name and its source.
pub fn program_with(files: [(Str, Str)]) -> Program {
  var program = Program.new()
  for (name, source) in files { program.add_file(name, source.replace("|", "\n")) }
  program
}

// Returns her main.py and any drivers, with their usual imports. Those go at the end, so that a
// source keeps its line numbers.
pub fn program_of(source: Str, drivers: [(Str, Str)] = []) -> Program {
  main = "{source}|import asyncio, contextlib, itertools, time|"
  others = drivers.map(((name, driver)) => (name, "{driver}|import asyncio, machine, time|"))
  program_with([("main.py", main[..])] + others.map(other => (other.0, other.1[..])))
}

pub fn analysis_of(source: Str, drivers: [(Str, Str)] = []) -> Analysis {
  Analysis.of(program_of(source, drivers))
}

// Puts two spaces in front of each line.
pub fn indented(body: Str) -> Text { "  {body.replace("|", "|  ")}" }

// Returns the report without the lines that quote the source, and with single spaces in its table.
pub fn headlines(source: Str) -> Text {
  analysis = analysis_of(source)
  report.show(analysis, findings.find_all(analysis))
    .lines()
    .filter(line => line.starts_with("main.py:"))
    .map(line => line.words().list().join(" "))
    .join("\n")
}
