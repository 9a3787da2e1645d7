// Finds the variables whose value can survive one pass of a loop, and says what each one is.
import ./carry { Carried, Tracer }
import ./evidence { examine, is_known_total }
import ./flow { Flow, Spelling }
import ./intent { Intent }
import ./marks { Marks, covers_part }
import ./pass { Pass }
import ./places
import ./repeats { without_repeats }
import ./rules
import ./story { Story }
import ./syntax { Script, Span }
import ./verdict { Kind }

pub data Finding {
  variable: Text,
  spelling: Spelling?,  // for a part
  kind: Kind,
  loop_line: Int,
  nest: List<Int>,   // the lines of that loop, and of its inner ones that hold the assignment
  assignment: Span,  // For a leak, it's the one that the branch skips.
  read: Span,
  story: Story?,

  // A leak is doubtful if its branch tests nothing that this loop assigns.
  is_doubtful: Bool,
}

pub fn Finding.is_leak(self) -> Bool { @kind is :likely_leak | :accepted }

// A part's holders, by the names that they go by and as they're written.
pub fn holders_of(variable: Str, spelling: Spelling?) -> List<Text> {
  written = spelling else return []
  places.holders(variable) + places.holders(written.place)
}

// It has too many holders if the limit on shared holders may hide a leak.
pub data Outcome { findings: List<Finding>, has_too_many_holders: Bool }

pub fn find(script: Script) -> Outcome {
  claim result.has_too_many_holders
    == (any scope in script.scopes { Flow.of(scope, script).has_too_many_holders })
  claim every finding in result.findings {
    any scope in script.scopes {
      any around in Flow.of(scope, script).loops {
        finding.loop_line == around.line
          and rules.are_kept(
            Pass.of(Flow.of(scope, script), around).steps,
            script.marked_lines,
            finding,
          )
      }
    }
  }

  shared_names = Set.of(script.shared_names)
  flows = script.scopes.map(scope => Flow.of(scope, script))
  found = flows.flat_map(flow => find_in_scope(flow, shared_names, script.marked_lines))
  Outcome {
    findings: without_repeats(found.sorted_by(each => (each.is_doubtful, each.nest.size)))
      .sorted_by(each => (each.loop_line, each.assignment.start)),
    has_too_many_holders: flows.any(flow => flow.has_too_many_holders),
  }
}

fn find_in_scope(flow: Flow, shared_names: Set<Text>, marked_lines: [Size]) -> List<Finding> {
  claim every finding in result {
    any around in flow.loops {
      finding.loop_line == around.line
        and rules.are_kept(Pass.of(flow, around).steps, marked_lines, finding)
    }
  }

  flow.loops.flat_map(
    around => find_in_loop(Pass.of(flow, around), around.line, shared_names, marked_lines)
  )
}

fn find_in_loop(
  take pass: Pass,
  loop_line: Int,
  shared_names: Set<Text>,
  marked_lines: [Size],
) -> List<Finding> {
  claim every finding in result {
    finding.loop_line == loop_line and rules.are_kept((old pass).steps, marked_lines, finding)
  }

  tracer = Tracer.of(pass, shared_names)
  carried =
    tracer.pass().assignments().filter_map((variable, steps) => tracer.carried(variable, steps))
  if carried.is_empty() { return [] }

  intent = Intent.of(tracer.search, carried)
  marks = Marks.of(marked_lines, tracer, intent, carried)
  without_parts_of_leaks(
    carried.filter_map(each => classify(tracer, intent, each, loop_line, marks))
  )
}

fn without_parts_of_leaks(take found: List<Finding>) -> List<Finding> {
  claim every finding in result { (old found).has(finding) }

  kinds = Map.of(found, each => (each.variable, each.kind))
  found.retain(each => not holders_of(each.variable, each.spelling).any(name => {
    kinds.get(name) is some(holder) and (holder is :likely_leak or covers_part(holder, each))
  }))

  found
}

fn classify(
  tracer: Tracer,
  intent: Intent,
  carried: Carried,
  loop_line: Int,
  marks: Marks,
) -> Finding? {
  claim if is_known_total(intent, carried) and result is some(finding) {
    finding.kind is :running_total
  }

  claim if result is some(finding) {
    finding.variable == carried.variable
      and finding.loop_line == loop_line
      and rules.is_explained(tracer.pass().steps, finding)
      and rules.heeds_marks(marks.lines, finding)
  }

  // A leftover 50 makes a clearer example than a leftover 0.
  assignments = carried.assignments.sorted_by(at => tracer.pass().assigns_empty(at))
  evidence = assignments.filter_map(at => {
    examine(tracer, intent, carried, at, marks.excused_skips(tracer.pass(), carried.variable, at))
  })

  lasting = try verdict.kind_of(evidence.map(each => each.role))
  shown = evidence.first_where(each => marks.is_unmarked_leak(tracer.pass(), each))
    else evidence.first_where(each => verdict.kind_of([each.role]) == lasting)
    else panic("a verdict comes from one of its roles")

  steps = tracer.pass().steps
  assignment = shown.leak?.skipped else shown.carry.assignment
  kind: Kind = if lasting is :likely_leak {
    marks.kind_of_leak(tracer.pass(), assignment)
  } else if intent.accumulates(carried.variable) {
    // An addition counts even if another assignment, such as `total = max(total, 0)`, always
    // follows.
    :running_total
  } else {
    lasting
  }

  Finding {
    variable: carried.variable,
    spelling: steps[assignment].spelling,
    kind,
    loop_line,
    nest: tracer.pass().loops_around(assignment).map(around => around.line),
    assignment: steps[assignment].span,
    read: steps[shown.carry.read()].span,
    story: shown.leak.map(found => Story.of(tracer.pass(), carried.variable, found)),
    is_doubtful: shown.leak is some(found) and intent.is_steady_test(found.branch),
  }
}
