// What the claims about findings say.
part of findings

// Whether it holds up the routine that it's in.
pub spec fn Finding.is_stall(self) -> Bool {
  @kind is :blocking_call(_) | :spinning_loop(_) | :finite_loop(_)
}

// Nothing is made up: the graph has what the finding says, and a loop's circuit is a real one.
pub spec fn is_founded(finding: Finding, analysis: Analysis) -> Bool {
  analysis.flow.labels.get(finding.step) is some(label) and match finding.kind {
    :blocking_call(name) => label.event == :does(:blocks(name))
    :blocking_callback(name) => label.event == :does(:blocks_later(name))
    :spinning_loop(circuit) | :finite_loop(circuit) => any each in analysis.flow.loops {
      each.span.top == finding.step
        and circuits.is_circuit(circuit, analysis.flow.steps, analysis.unpaused, each.span)
    }
    :abandoned(what) => label.event == :abandons(what)
    :no_event_loop => unstarted.is_created_in_vain(finding.step, analysis)
    :cut_off_by_main(calls) => unstarted.is_cut_off(finding.step, calls, analysis)
  }
}

// Whether one of the findings says this about the node.
spec fn tells(findings: [Finding], labels: [Label], node: NodeId, topic: Topic) -> Bool {
  any finding in findings {
    finding.step < labels.size
      and labels[finding.step].node == node
      and finding.kind.topic() == topic
  }
}

spec fn tells_the_same(kept: [Finding], findings: [Finding], labels: [Label]) -> Bool {
  (every finding in kept { findings.has(finding) }) and every finding in findings {
    finding.step < labels.size
      and tells(kept, labels, labels[finding.step].node, finding.kind.topic())
  }
}

// Whether the findings have every blocking call of a task, and every loop of one that has a
// circuit.
spec fn tells_of_stalls(findings: [Finding], analysis: Analysis) -> Bool {
  labels = analysis.flow.labels
  (every label in labels {
    if label.event is :does(:blocks(_)) and analysis.in_tasks.includes(label.routine) {
      tells(findings, labels, label.node, :blocking)
    }
  })
    and every each in analysis.flow.loops {
      if analysis.in_tasks.includes(each.routine) and has_circuit(each, analysis) {
        if must_be_problem(each.node, analysis) {
          tells(findings, labels, each.node, :spinning)
        } else {
          not is_statement(each.node, analysis)
            or tells(findings, labels, each.node, :spinning)
            or tells(findings, labels, each.node, :finite)
        }
      }
    }
}

// Whether the findings have every task that the event loop never gets to run.
spec fn tells_of_idle_tasks(findings: [Finding], analysis: Analysis) -> Bool {
  (every step: StepId {
    if unstarted.is_created_in_vain(step, analysis) {
      tells(findings, analysis.flow.labels, analysis.flow.labels[step].node, :no_event_loop)
    }
  })
    and every step: StepId, calls: List<StepId> {
      if unstarted.is_cut_off(step, calls, analysis) {
        tells(findings, analysis.flow.labels, analysis.flow.labels[step].node, :cut_off)
      }
    }
}

proof fn keeps_telling(kept: [Finding], findings: [Finding], labels: [Label]) {
  require every finding in findings {
    finding.step < labels.size
      and tells(kept, labels, labels[finding.step].node, finding.kind.topic())
  }

  claim every node: NodeId, topic: Topic {
    if tells(findings, labels, node, topic) { tells(kept, labels, node, topic) }
  }
}

pub spec fn has_blocking_calls(findings: [Finding], labels: [Label]) -> Bool {
  every step, label in labels {
    if label.event is :does(:blocks(name)) {
      findings.has(Finding { step, kind: :blocking_call(name) })
    }
  }
}

pub spec fn has_circuit(each: Loop, analysis: Analysis) -> Bool {
  opaque
  any route: List<StepId> {
    circuits.is_circuit(route, analysis.flow.steps, analysis.unpaused, each.span)
  }
}

// A `while`, or a `for` that's async or may be over an endless iterator.
pub spec fn must_be_problem(node: NodeId, analysis: Analysis) -> Bool {
  opaque
  some(:for_loop(header)) = analysis.program.nodes.get(node)?.shape else return true
  header.form is not :generator_expression
    and (analysis.program.nodes.get(header.source)?.shape is some(:iterator(_, true))
      or analysis.facts.listed_values(header.source).has(:endless))
}

pub spec fn is_statement(node: NodeId, analysis: Analysis) -> Bool {
  analysis.program.nodes.get(node)?.shape is some(:for_loop(header)) and header.form is :statement
}

pub spec fn has_loop(findings: [Finding], each: Loop, analysis: Analysis) -> Bool {
  if has_circuit(each, analysis)
      and (must_be_problem(each.node, analysis) or is_statement(each.node, analysis)) {
    any finding in findings {
      finding.step == each.span.top
        and (finding.kind is :spinning_loop(_)
          or (finding.kind is :finite_loop(_) and not must_be_problem(each.node, analysis)))
    }
  }
}
