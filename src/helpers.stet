// Says of each function whether it gives the other tasks a turn.
import ./analysis { Analysis }
import ./facts { Ending }
import ./findings { Finding }
import ./syntax { ScopeId }

// A function that can block is said to block, whether or not it also pauses.
pub type Verdict = always_pauses | sometimes_pauses | never_pauses | blocks(cause: Finding)

pub data Helper { function: ScopeId, verdict: Verdict }

pub fn classify(analysis: Analysis) -> List<Helper> {
  var causes = Map<ScopeId, Finding>()
  for stall in findings.stalls(analysis) {
    if stall.is_problem() {
      _ = causes.get_or_insert(analysis.flow.labels[stall.step].routine, stall)
    }
  }

  blocking = analysis.calls.above(causes.keys())
  var nearest = Map<ScopeId, ScopeId>()
  for routine in blocking.in_order() {
    nearest[routine] = if blocking.previous(routine) is some(callee) {
      nearest[callee]
    } else {
      routine
    }
  }

  var helpers = List<Helper>()
  for function, scope in analysis.program.scopes {
    if scope.kind is :module | :class_body | :comprehension or scope.name == "lambda" { continue }
    verdict = if nearest.get(function) is some(culprit) {
      Verdict.blocks(causes[culprit])
    } else {
      how_it_pauses(analysis, function)
    }

    helpers.push(Helper { function, verdict })
  }

  helpers
}

fn how_it_pauses(analysis: Analysis, function: ScopeId) -> Verdict {
  proved require function < analysis.program.scopes.size

  if not (analysis.program.scopes[function].is_async and analysis.may_pause.has(function)) {
    return :never_pauses
  }

  is_generator = analysis.program.scopes[function].is_generator
  ending = if is_generator { Ending.yielded } else { :returned }
  if analysis.can_skip_pause(function, ending) { :sometimes_pauses } else { :always_pauses }
}
