// stallcheck PATH...
//
// Finds the ways in which one of a Python program's cooperative tasks can freeze the others.
import cli
import io
import ./sources

// Finds the ways in which one asyncio task can freeze the others. Each PATH is a Python file or a
// folder of them.
data Options { paths: Paths }
type Paths = List<cli.File> where it.size > 0

Options is cli.Cli { paths as "PATH" }

fn main() -> u8 {
  options = cli.read<Options>("stallcheck") catch e { return cli.report(e) }
  loaded = sources.load(options.paths)

  // A missing file could hide a stall in any of the others, so there's no partial report.
  for failure in loaded.failures { io.print_error("stallcheck: {failure}") }
  if not loaded.failures.is_empty() { return 2 }

  Console.print("Read {loaded.program.files.size.with_noun("file", "files")}.")
  0
}
