// stallcheck PATH...
//
// Finds the ways in which one of a Python program's cooperative tasks can freeze the others.
import cli
import io
import ./analysis { Analysis }
import ./findings
import ./report
import ./sources

// Finds the ways in which one asyncio task can freeze the others. Each PATH is a Python file or a
// folder of them. Exits with 1 if there are problems, and with 2 if the check couldn't be done.
data Options { paths: Paths }
type Paths = List<cli.File> where it.size > 0

Options is cli.Cli { paths as "PATH" }

fn main() -> u8 {
  options = cli.read<Options>("stallcheck") catch e { return cli.report(e) }
  loaded = sources.load(options.paths)

  // A missing file could hide a stall in any of the others, so there's no partial report.
  for failure in loaded.failures { io.print_error("stallcheck: {failure}") }
  if not loaded.failures.is_empty() { return 2 }

  checked = Analysis.of(take loaded.program)
  found = findings.find_all(checked)
  io.write_stdout(report.show(checked, found)) catch e {
    return io.report(2, "stallcheck: the report is incomplete: {e}")
  }

  if found.any(finding => finding.is_problem()) { 1 } else { 0 }
}
