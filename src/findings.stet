// Decides what to tell the user.
import ./analysis { Analysis }
import ./circuits
import ./facts { Abandoned }
import ./flow { Label }
import ./library
import ./search { StepId }
import ./syntax { NodeId, ScopeId }
import ./unstarted

pub type Kind =
  | blocking_call(library.Name)
  | spinning_loop(circuit: List<StepId>)
  | finite_loop(circuit: List<StepId>)
  | abandoned(Abandoned)
  | no_event_loop
  | cut_off_by_main(calls: List<StepId>)

// `step` is where the trouble is.
pub data Finding { step: StepId, kind: Kind }

// The rest are notes.
pub fn Finding.is_problem(self) -> Bool { @kind is not :finite_loop(_) | :abandoned(:passed_out) }

// One call can be wrong in several ways, if a name stands for several functions.
type Topic = blocking | spinning | finite | abandoned(Abandoned) | no_event_loop | cut_off

fn Finding.subject(self, labels: [Label]) -> (NodeId, Topic) {
  topic = match @kind {
    :blocking_call(_) => Topic.blocking
    :spinning_loop(_) => :spinning
    :finite_loop(_) => :finite
    :abandoned(what) => :abandoned(what)
    :no_event_loop => :no_event_loop
    :cut_off_by_main(_) => :cut_off
  }

  (labels[@step].node, topic)
}

// Returns the findings in the order of the files and their lines.
pub fn find_all(analysis: Analysis) -> List<Finding> {
  labels = analysis.flow.labels
  var findings = stalls(analysis)
  findings.retain(finding => analysis.in_tasks.has(labels[finding.step].routine))
  findings.append(never_started(analysis))

  findings = without_copies(findings, labels)
  findings.sort_by(finding => {
    label = labels[finding.step]
    (analysis.program.file_of(label.routine).module, label.line)
  })

  findings
}

// A `finally` has several copies of its steps.
fn without_copies(findings: [Finding], labels: [Label]) -> List<Finding> {
  var kept = List<Finding>(), seen = Set<(NodeId, Topic)>()
  for finding in findings {
    if seen.add(finding.subject(labels)) { kept.push(finding) }
  }

  kept
}

// Returns the blocking calls and the loops, whether or not a task runs them.
pub fn stalls(analysis: Analysis) -> List<Finding> {
  blocking_calls(analysis) + unpaused_loops(analysis)
}

fn blocking_calls(analysis: Analysis) -> List<Finding> {
  var findings = List<Finding>()
  for step, label in analysis.flow.labels {
    if label.event is :does(:blocks(name)) {
      findings.push(Finding { step, kind: :blocking_call(name) })
    }
  }

  findings
}

fn unpaused_loops(analysis: Analysis) -> List<Finding> {
  // A generator is taken to end unless it has a loop that might not.
  open_ended = analysis.flow.loops.filter(each => may_not_end(analysis, each.node, _ => true))
  endless_generators = Set.of(open_ended.map(each => each.routine))

  var findings = List<Finding>()
  for each in analysis.flow.loops {
    circuit = circuits.find(analysis.flow.steps, analysis.unpaused, each.span) else continue
    form = if analysis.program.nodes[each.node].shape is :for_loop(header) {
      header.form
    } else {
      :statement
    }

    can_spin = may_not_end(analysis, each.node, generator => endless_generators.has(generator))
    kind = match (form, can_spin) {
      (:statement | :comprehension, true) => Kind.spinning_loop(circuit)
      (:statement, false) => :finite_loop(circuit)
      (:comprehension, false) | (:generator_expression, _) => continue
    }

    findings.push(Finding { step: each.span.top, kind })
  }

  findings
}

fn may_not_end(analysis: Analysis, node: NodeId, is_endless: fn(ScopeId) -> Bool) -> Bool {
  :for_loop(header) = analysis.program.nodes[node].shape else return true
  analysis.program.nodes[header.source].shape is :iterator(_, true)
    or analysis.facts.values(header.source).any(value => {
      value is :endless | :instance(_) or (value is :generator(generator) and is_endless(generator))
    })
}

fn never_started(analysis: Analysis) -> List<Finding> {
  var findings = List<Finding>()
  for step, label in analysis.flow.labels {
    if label.event is :abandons(what) { findings.push(Finding { step, kind: :abandoned(what) }) }
  }

  findings
    + unstarted.without_event_loop(analysis).map(step => Finding { step, kind: :no_event_loop })
    + unstarted.cut_off_by_main(analysis)
      .map(task => Finding { step: task.creation, kind: :cut_off_by_main(task.calls) })
}
