// stallcheck [--limit MS] [--drivers FOLDER]... PATH...
//
// Finds the ways in which one of a Python program's cooperative tasks can freeze the others.
import cli
import io
import ./analysis { Analysis }
import ./drivers { Drivers, sift }
import ./findings { Finding }
import ./hold_ups { Timing }
import ./limits { Limit, Limits, Milliseconds }
import ./promises { Promises }
import ./report
import ./sources

// Finds the ways in which one asyncio task can freeze the others. Each PATH is a Python file or a
// folder of them. Exits with 1 if there are problems, and with 2 if the check couldn't be done.
data Options {
  // let blocking calls hold up the tasks for this many milliseconds at a time
  limit: Milliseconds?,
  // leave out the helpers and the own findings of the files in this folder
  drivers: List<cli.File>,
  paths: Paths,
}

type Paths = List<cli.File> where it.size > 0

Options is cli.Cli {
  limit as "--limit MS", drivers as "--drivers FOLDER", paths as "PATH"
}

fn main() -> u8 {
  // Nothing is checked unless every file was read.
  claim before Analysis.of(program) {
    last sources.load returned loaded
      and loaded.failures.is_empty()
      and identical(program, loaded.program)
  }

  // What's printed is the report of all the findings but the drivers' own, and the exit code agrees
  // with them.
  claim before findings.find_all(analysis) {
    last Analysis.of returned checked and identical(analysis, checked)
  }

  claim before measure(analysis, all, _, _, given) {
    (last findings.find_all(checked) returned found
        and identical(analysis, checked)
        and identical(all, found))
      and last Drivers.of returned drivers
      and identical(given, drivers)
  }

  claim before Drivers.of(analysis, modules) {
    (last Analysis.of returned checked and identical(analysis, checked))
      and last sources.load returned loaded
      and identical(modules, loaded.drivers)
  }

  claim before sift(analysis, all, given) {
    (last measure(checked, found, _, _, _) returned _
        and identical(analysis, checked)
        and identical(all, found))
      and last Drivers.of returned drivers
      and identical(given, drivers)
  }

  claim measure.calls.size <= 1 and sift.calls.size <= 1
  claim not sources.load called or result == 2 or any sift(checked, _, _) returned shown {
    any measure returned measured {
      result == (if has_problems(checked, shown, measured) { 1 } else { 0 })
    }
  }

  claim not sources.load called or result == 2 or any sift(checked, _, drivers) returned shown {
    any measure returned measured {
      io.printed() == report.show(checked, shown, measured, drivers).bytes
    }
  }

  options = cli.read<Options>("stallcheck") catch e { return cli.report(e) }
  loaded = sources.load(options.paths, options.drivers)

  // A missing file could hide a stall in any of the others, so there's no partial report.
  for failure in loaded.failures { io.print_error("stallcheck: {failure}") }
  if not loaded.failures.is_empty() { return 2 }

  promises = if options.limit is none { Promises.new() } else { Promises.of(loaded.program) }
  for failure in promises.failures { io.print_error("stallcheck: {failure}") }
  if not promises.failures.is_empty() { return 2 }

  checked = Analysis.of(take loaded.program)
  drivers = Drivers.of(checked, loaded.drivers)
  found = findings.find_all(checked)
  measured = measure(checked, found, promises, options.limit, drivers)
  shown = sift(checked, found, drivers)
  io.write_stdout(report.show(checked, shown, measured, drivers)) catch e {
    return io.report(2, "stallcheck: the report is incomplete: {e}")
  }

  if has_problems(checked, shown, measured) { 1 } else { 0 }
}

fn measure(
  checked: Analysis,
  found: [Finding],
  promises: Promises,
  most: Milliseconds?,
  drivers: Drivers?,
) -> Limits? {
  claim result?.for_findings.most == most and result?.for_helpers.most == most

  allowed = try most
  Timing { whole, shown } = Timing.of(checked, found, promises, drivers)
  Limits {
    for_findings: Limit { most: allowed, hold_ups: shown },
    for_helpers: Limit { most: allowed, hold_ups: whole },
  }
}

fn has_problems(checked: Analysis, found: [Finding], measured: Limits?) -> Bool {
  claim result == any finding in found {
    finding.is_problem()
      and not limits.is_excused(finding, checked.flow.labels, measured?.for_findings)
  }

  limit = measured?.for_findings
  found.any(finding => limits.is_problem(finding, checked.flow.labels, limit))
}
