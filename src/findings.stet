// Decides what to tell the user.
part proofs/findings

import ./analysis { Analysis }
import ./cells { Value }
import ./circuits
import ./event_loop
import ./facts { Abandoned }
import ./flow { Label, Loop }
import ./library
import ./search { StepId }
import ./sequels
import ./syntax { NodeId, ScopeId }
import ./unstarted

pub type Kind =
  | blocking_call(library.Name)
  | blocking_callback(library.Name)
  | spinning_loop(circuit: List<StepId>)
  | finite_loop(circuit: List<StepId>)
  | abandoned(Abandoned)
  | no_event_loop
  | cut_off_by_main(calls: List<StepId>)

// `step` is where the trouble is.
pub data Finding { step: StepId, kind: Kind }

// The rest are notes.
pub fn Finding.is_problem(self) -> Bool {
  claim result == match @kind {
    :blocking_call(_) | :blocking_callback(_) | :spinning_loop(_) => true
    :no_event_loop | :cut_off_by_main(_) => true
    :abandoned(what) => what is not :passed_out
    :finite_loop(_) => false
  }

  @kind is not :finite_loop(_) | :abandoned(:passed_out)
}

// One call can be wrong in several ways, if a name stands for several functions.
type Topic = blocking | spinning | finite | abandoned(Abandoned) | no_event_loop | cut_off

fn Kind.topic(self) -> Topic {
  match self {
    :blocking_call(_) | :blocking_callback(_) => :blocking
    :spinning_loop(_) => :spinning
    :finite_loop(_) => :finite
    :abandoned(what) => :abandoned(what)
    :no_event_loop => :no_event_loop
    :cut_off_by_main(_) => :cut_off
  }
}

// Returns the findings in the order of the files and their lines.
pub fn find_all(analysis: Analysis) -> List<Finding> {
  claim every finding in result { is_founded(finding, analysis) }
  claim every finding in result {
    if finding.is_stall() {
      analysis.in_tasks.includes(analysis.flow.labels[finding.step].routine)
    }
  }

  claim tells_of_stalls(result, analysis)
  claim every label in analysis.flow.labels {
    if label.event is :does(:blocks_later(_)) {
      tells(result, analysis.flow.labels, label.node, :blocking)
    }
  }

  claim every label in analysis.flow.labels {
    if label.event is :abandons(what) {
      tells(result, analysis.flow.labels, label.node, :abandoned(what))
    }
  }

  claim tells_of_idle_tasks(result, analysis)

  labels = analysis.flow.labels
  found =
    task_stalls(analysis) + blocking_callbacks(analysis) + abandoned(analysis) + never_run(analysis)
  findings = in_order(without_copies(found, labels), analysis)
  proof keeps_telling(findings, task_stalls(analysis), labels)
  proof keeps_telling(findings, blocking_callbacks(analysis), labels)
  proof keeps_telling(findings, abandoned(analysis), labels)
  proof keeps_telling(findings, never_run(analysis), labels)
  findings
}

fn task_stalls(analysis: Analysis) -> List<Finding> {
  claim every finding in result {
    is_founded(finding, analysis)
      and analysis.in_tasks.includes(analysis.flow.labels[finding.step].routine)
  }

  claim tells_of_stalls(result, analysis)

  stalls(analysis)
    .filter(finding => analysis.in_tasks.has(analysis.flow.labels[finding.step].routine))
}

// A `finally` has several copies of its steps.
fn without_copies(findings: [Finding], labels: [Label]) -> List<Finding> {
  claim tells_the_same(result, findings, labels)

  var kept = List<Finding>(), seen = Set<(NodeId, Topic)>()
  for finding in findings {
    invariant every subject in seen { tells(kept, labels, subject.0, subject.1) }

    if seen.add((labels[finding.step].node, finding.kind.topic())) { kept.push(finding) }
  }

  kept
}

fn in_order(findings: [Finding], analysis: Analysis) -> List<Finding> {
  claim every finding in result { findings.has(finding) }
  claim every finding in findings { result.has(finding) }

  findings.sorted_by(finding => {
    label = analysis.flow.labels[finding.step]
    (analysis.program.file_of(label.routine).module, label.line)
  })
}

// Returns the blocking calls and the loops, whether or not a task runs them.
pub fn stalls(analysis: Analysis) -> List<Finding> {
  claim every finding in result { finding.is_stall() and is_founded(finding, analysis) }
  claim has_blocking_calls(result, analysis.flow.labels)
  claim every each in analysis.flow.loops { has_loop(result, each, analysis) }

  blocking_calls(analysis) + unpaused_loops(analysis)
}

fn blocking_calls(analysis: Analysis) -> List<Finding> {
  claim every finding in result { finding.is_stall() and is_founded(finding, analysis) }
  claim has_blocking_calls(result, analysis.flow.labels)

  var findings = List<Finding>()
  for step, label in analysis.flow.labels {
    if label.event is :does(:blocks(name)) {
      findings.push(Finding { step, kind: :blocking_call(name) })
    }
  }

  findings
}

fn unpaused_loops(analysis: Analysis) -> List<Finding> {
  claim every finding in result { finding.is_stall() and is_founded(finding, analysis) }
  claim every each in analysis.flow.loops { has_loop(result, each, analysis) }

  // A generator is taken to end unless it has a loop that might not.
  open_ended = analysis.flow.loops.filter(each => may_not_end(analysis, each.node, _ => true))
  endless_generators = Set.of(open_ended.map(each => each.routine))

  var findings = List<Finding>()
  for each in analysis.flow.loops {
    kind = judge_loop(analysis, each, endless_generators) else continue
    findings.push(Finding { step: each.span.top, kind })
  }

  findings
}

fn judge_loop(analysis: Analysis, each: Loop, endless_generators: Set<ScopeId>) -> Kind? {
  claim if result is some(kind) {
    kind is :spinning_loop(circuit) | :finite_loop(circuit)
      and circuits.is_circuit(circuit, analysis.flow.steps, analysis.unpaused, each.span)
  }

  claim if has_circuit(each, analysis) and must_be_problem(each.node, analysis) {
    result is some(:spinning_loop(_))
  }

  claim if has_circuit(each, analysis) and is_statement(each.node, analysis) { result is not none }

  circuit = try circuits.find(analysis.flow.steps, analysis.unpaused, each.span)
  form = if analysis.program.nodes[each.node].shape is :for_loop(header) {
    header.form
  } else {
    :statement
  }

  can_spin = may_not_end(analysis, each.node, generator => endless_generators.has(generator))
  match (form, can_spin) {
    (:statement | :comprehension, true) => Kind.spinning_loop(circuit)
    (:statement, false) => Kind.finite_loop(circuit)
    (:comprehension, false) | (:generator_expression, _) => none
  }
}

fn may_not_end(analysis: Analysis, node: NodeId, is_endless: fn(ScopeId) -> Bool) -> Bool {
  :for_loop(header) = analysis.program.nodes[node].shape else return true
  analysis.program.nodes[header.source].shape is :iterator(_, true)
    or analysis.facts.values(header.source).any(value => {
      if value is :collection(site) {
        analysis.facts.held_in(:feeds(site)).any(feed => may_go_on(feed, is_endless))
      } else {
        may_go_on(value, is_endless)
      }
    })
}

fn may_go_on(iterator: Value, is_endless: fn(ScopeId) -> Bool) -> Bool {
  iterator is :endless | :instance(_)
    or (iterator is :generator(generator) and is_endless(generator))
}

// A callback runs among the tasks, whoever hands it over.
fn blocking_callbacks(analysis: Analysis) -> List<Finding> {
  claim every finding in result { not finding.is_stall() and is_founded(finding, analysis) }
  claim every step, label in analysis.flow.labels {
    if label.event is :does(:blocks_later(name)) {
      result.has(Finding { step, kind: :blocking_callback(name) })
    }
  }

  var findings = List<Finding>()
  for step, label in analysis.flow.labels {
    if label.event is :does(:blocks_later(name)) {
      findings.push(Finding { step, kind: :blocking_callback(name) })
    }
  }

  findings
}

fn abandoned(analysis: Analysis) -> List<Finding> {
  claim every finding in result { not finding.is_stall() and is_founded(finding, analysis) }
  claim every step, label in analysis.flow.labels {
    if label.event is :abandons(what) { result.has(Finding { step, kind: :abandoned(what) }) }
  }

  var findings = List<Finding>()
  for step, label in analysis.flow.labels {
    if label.event is :abandons(what) { findings.push(Finding { step, kind: :abandoned(what) }) }
  }

  findings
}

fn never_run(analysis: Analysis) -> List<Finding> {
  claim every finding in result { not finding.is_stall() and is_founded(finding, analysis) }
  claim tells_of_idle_tasks(result, analysis)

  after = sequels.find_all(analysis)
  in_vain = unstarted.created_by(event_loop.files_without_run(analysis), analysis)
  cut_off = unstarted.cut_off_by(event_loop.find_mains(analysis, after), analysis, after)
  in_vain.map(step => Finding { step, kind: :no_event_loop })
    + cut_off.map(task => Finding { step: task.creation, kind: :cut_off_by_main(task.calls) })
}
