// Her `# stallcheck:` comments, which give the times and the laps that the code doesn't.
import ./lengths { Length }
import ./program { Program }
import ./syntax { Node, NodeId, Parser, ScopeId }

// The count is kept as its digits, since it may not fit in an Int.
pub data Laps { digits: Text }

// So many laps come to over a day, unless they take no time at all.
pub fn Laps.count(self) -> Int { @digits.parse_digits(10) else Int.max_value() }

pub fn Laps.text(self) -> Text {
  if @digits == "1" { "1 lap" } else { "{@digits} laps" }
}

type Promise = time(Length) | laps(Laps)

// `failures` has a message for each comment that's meant as a promise, and isn't one.
pub type Promises {
  by_line: Map<(ScopeId, Size), Promise> = Map(),
  statement_lines: Set<(ScopeId, Size)> = Set(),  // those that begin a `while` or a `for` statement
  pub readonly failures: List<Text> = [],
}

const forms = "expected a promise such as `# stallcheck: 25 ms` or `# stallcheck: 4 laps`"

pub fn Promises.new() -> Promises { Promises {} }

pub fn Promises.of(program: Program) -> Promises {
  var promises = Promises {}
  for file in program.files {
    if not file.lines.any(line => line.contains("stallcheck:")) { continue }
    comments = Parser.comments(file.lines) catch e {
      promises.failures.push("{file.name}: {e.message}")
      continue
    }

    for comment in comments {
      words = comment.text.trim_prefix("#").trim().strip_prefix("stallcheck:") else continue
      if parse(words) is some(promise) {
        promises.by_line[(file.module, comment.line)] = promise
      } else {
        promises.failures.push("{file.name}:{comment.line}: {forms}")
      }
    }
  }

  for id, node in program.nodes {
    if is_loop_statement(node) { _ = promises.statement_lines.add(line_of(program, id)) }
  }

  promises
}

fn is_loop_statement(node: Node) -> Bool {
  node.shape is :while_loop(_, _, _)
    or (node.shape is :for_loop(header) and header.form is :statement)
}

fn line_of(program: Program, node: NodeId) -> (ScopeId, Size) {
  (program.file_of(program.nodes[node].scope).module, program.nodes[node].line)
}

pub fn Promises.time_at(self, program: Program, node: NodeId) -> Length? {
  if @by_line.get(line_of(program, node)) is some(:time(length)) { length } else { none }
}

// A promise about a statement says nothing of a comprehension on the same line.
pub fn Promises.laps_at(self, program: Program, node: NodeId) -> Laps? {
  line = line_of(program, node)
  if @statement_lines.has(line) and not is_loop_statement(program.nodes[node]) { return none }
  if @by_line.get(line) is some(:laps(laps)) { laps } else { none }
}

fn parse(words: Str) -> Promise? {
  [number, unit] = words.words().list() else return none
  if unit == "ms" { return Promise.time(try parse_milliseconds(number)) }

  digits = number[number.skip(0, "0")..]
  is_count = is_whole(digits) and (unit == "laps" or (unit == "lap" and digits == "1"))
  if is_count { Promise.laps(Laps { digits }) } else { none }
}

fn parse_milliseconds(number: Str) -> Length? {
  (whole, after_point) = number.cut('.')
  decimals = after_point else "0"
  if not is_whole(whole) or not is_whole(decimals) or decimals.size > 3 { return none }

  micros = "{whole}{decimals.pad_end(3, '0')}".parse_digits(10) else return Length.endless
  lengths.of(micros, 1)
}

fn is_whole(number: Str) -> Bool {
  not number.is_empty() and number.bytes.all(byte => byte.is_digit())
}
