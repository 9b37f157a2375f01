// Says of each function whether it gives the other tasks a turn.
part proofs/helpers

import ./analysis { Analysis, leads_to_wait }
import ./call_graph
import ./facts { Ending }
import ./findings { Finding }
import ./limits { Limit }
import ./syntax { Scope, ScopeId }

// A function that can block is said to block, whether or not it also pauses.
pub type Verdict = always_pauses | sometimes_pauses | never_pauses | blocks(cause: Finding)

pub data Helper { function: ScopeId, verdict: Verdict }

pub fn classify(analysis: Analysis, limit: Limit? = none) -> List<Helper> {
  claim every helper in result { is_right(helper.verdict, helper.function, analysis, limit) }
  claim every function, scope in analysis.program.scopes {
    if is_named_function(scope) {
      any helper in result { helper.function == function }
    }
  }

  causes = own_stalls(analysis, limit)
  nearest = nearest_culprits(analysis, causes.keys())
  var helpers = List<Helper>()
  for function, scope in analysis.program.scopes {
    if scope.kind is :module | :class_body | :comprehension or scope.name == "lambda" { continue }
    helpers.push(Helper { function, verdict: judge(analysis, function, causes, nearest, limit) })
  }

  helpers
}

fn judge(
  analysis: Analysis,
  function: ScopeId,
  causes: Map<ScopeId, Finding>,
  nearest: Map<ScopeId, ScopeId>,
  limit: Limit?,
) -> Verdict {
  proved require function < analysis.program.scopes.size
  proved require are_causes(causes, analysis, limit)
    and are_culprits(nearest, causes.keys(), analysis)
  claim is_right(result, function, analysis, limit)

  if nearest.get(function) is some(culprit) { return :blocks(causes[culprit]) }
  scope = analysis.program.scopes[function]
  if not (scope.is_async and analysis.may_pause.has(function)) { return :never_pauses }

  ending = if scope.is_generator { Ending.yielded } else { :returned }
  if analysis.can_skip_pause(function, ending) { :sometimes_pauses } else { :always_pauses }
}

// Returns the first problem of each routine that has a blocking call or a spinning loop itself.
fn own_stalls(analysis: Analysis, limit: Limit?) -> Map<ScopeId, Finding> {
  claim are_causes(result, analysis, limit)

  stalls = findings.stalls(analysis)
  var causes = Map<ScopeId, Finding>()
  for at, stall in stalls {
    invariant every done in stalls[..at] {
      if done.is_problem() and not limits.is_excused(done, analysis.flow.labels, limit) {
        causes.has(analysis.flow.labels[done.step].routine)
      }
    }

    if limits.is_problem(stall, analysis.flow.labels, limit) {
      _ = causes.get_or_insert(analysis.flow.labels[stall.step].routine, stall)
    }
  }

  causes
}

// Returns the nearest of the culprits for each routine that leads to one.
fn nearest_culprits(analysis: Analysis, culprits: [ScopeId]) -> Map<ScopeId, ScopeId> {
  claim are_culprits(result, culprits, analysis)

  blocking = analysis.calls.above(culprits)
  proof call_graph.above_is_exact(analysis.calls, analysis.flow.labels, culprits, blocking)
  order = blocking.in_order()
  var nearest = Map<ScopeId, ScopeId>()
  for at, routine in order {
    invariant every from, culprit in nearest {
      culprits.has(culprit) and call_graph.leads_to(analysis.flow.labels, from, culprit)
    }

    invariant every done in order[..at] { nearest.has(done) }

    proof call_graph.above_by_call(
      analysis.calls, analysis.flow.labels, culprits, blocking, routine,
    )
    if blocking.previous(routine) is some(callee) {
      culprit = nearest[callee]
      proof call_graph.leads_through_callee(analysis.flow.labels, routine, callee, culprit)
      nearest[routine] = culprit
    } else {
      proof call_graph.leads_to_itself(analysis.flow.labels, routine)
      nearest[routine] = routine
    }
  }

  nearest
}
