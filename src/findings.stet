// Finds the variables whose value can survive one pass of a loop, and says what each one is.
import ./carry { Carried, Tracer }
import ./flow { Flow, Spelling }
import ./intent { Intent }
import ./leak { Leak }
import ./pass { Pass }
import ./places
import ./repeats { without_repeats }
import ./rules
import ./story { Story }
import ./syntax { Script, Span }
import ./verdict { Kind, Role }
import ./witness { Carry }

pub data Finding {
  variable: Text,
  spelling: Spelling?,  // for a part
  kind: Kind,
  loop_line: Int,
  nest: List<Int>,   // the lines of that loop, and of its inner ones that hold the assignment
  assignment: Span,  // For a leak, it's the one that the branch skips.
  read: Span,
  story: Story?,

  // A leak is doubtful if its branch tests nothing that this loop assigns.
  is_doubtful: Bool,
}

pub fn Finding.is_leak(self) -> Bool { @kind is :likely_leak | :accepted }

// A part's holders, by the names that they go by and as they're written.
fn holders_of(variable: Str, spelling: Spelling?) -> List<Text> {
  written = spelling else return []
  places.holders(variable) + places.holders(written.place)
}

// It has too many holders if the limit on shared holders may hide a leak.
pub data Outcome { findings: List<Finding>, has_too_many_holders: Bool }

pub fn find(script: Script) -> Outcome {
  claim result.has_too_many_holders
    == (any scope in script.scopes { Flow.of(scope, script).has_too_many_holders })
  claim every finding in result.findings {
    any scope in script.scopes {
      any around in Flow.of(scope, script).loops {
        finding.loop_line == around.line
          and rules.are_kept(
            Pass.of(Flow.of(scope, script), around).steps,
            script.marked_lines,
            finding,
          )
      }
    }
  }

  shared_names = Set.of(script.shared_names)
  flows = script.scopes.map(scope => Flow.of(scope, script))
  found = flows.flat_map(flow => find_in_scope(flow, shared_names, script.marked_lines))
  Outcome {
    findings: without_repeats(found.sorted_by(each => (each.is_doubtful, each.nest.size)))
      .sorted_by(each => (each.loop_line, each.assignment.start)),
    has_too_many_holders: flows.any(flow => flow.has_too_many_holders),
  }
}

fn find_in_scope(flow: Flow, shared_names: Set<Text>, marked_lines: [Size]) -> List<Finding> {
  claim every finding in result {
    any around in flow.loops {
      finding.loop_line == around.line
        and rules.are_kept(Pass.of(flow, around).steps, marked_lines, finding)
    }
  }

  flow.loops.flat_map(
    around => find_in_loop(Pass.of(flow, around), around.line, shared_names, marked_lines)
  )
}

fn find_in_loop(
  take pass: Pass,
  loop_line: Int,
  shared_names: Set<Text>,
  marked_lines: [Size],
) -> List<Finding> {
  claim every finding in result {
    finding.loop_line == loop_line and rules.are_kept((old pass).steps, marked_lines, finding)
  }

  tracer = Tracer.of(pass, shared_names)
  carried =
    tracer.pass().assignments().filter_map((variable, steps) => tracer.carried(variable, steps))
  if carried.is_empty() { return [] }

  intent = Intent.of(tracer.search, carried)
  marked = MarkedLeaks.of(tracer, intent, carried, marked_lines)
  without_parts_of_leaks(
    carried.filter_map(each => classify(tracer, intent, each, loop_line, marked_lines, marked))
  )
}

fn without_parts_of_leaks(take found: List<Finding>) -> List<Finding> {
  claim every finding in result { (old found).has(finding) }

  // A part of an accepted holder has only been called a leak if some other branch skips it.
  kinds = Map.of(found, each => (each.variable, each.kind))
  found.retain(each => not holders_of(each.variable, each.spelling).any(name => {
    kinds.get(name) == :likely_leak or (kinds.get(name) == :accepted and not each.is_leak())
  }))

  found
}

// For each variable, the leaks whose assignments have marks.
data MarkedLeaks { by_variable: Map<Text, List<Leak>> }

fn MarkedLeaks.of(
  tracer: Tracer,
  intent: Intent,
  carried: [Carried],
  marked_lines: [Size],
) -> MarkedLeaks {
  by_variable = Map.of(carried, each => {
    marked = each.assignments.filter(at => is_marked(tracer.pass(), at, marked_lines))
    (each.variable, marked.filter_map(at => examine(tracer, intent, each, at, [])?.leak))
  })

  MarkedLeaks { by_variable }
}

// A part that's assigned in its holder's marked branch is meant to be skipped whenever that is.
fn MarkedLeaks.excused_skips(self, pass: Pass, variable: Str, assignment: Int) -> List<Int> {
  holders_of(variable, pass.steps[assignment].spelling)
    .flat_map(holder => @by_variable.get(holder) else [])
    .filter(found => pass.skips(assignment).has(found.branch))
    .flat_map(found => pass.skips(found.skipped))
}

fn is_marked(pass: Pass, assignment: Int, marked_lines: [Size]) -> Bool {
  marked_lines.has(pass.steps[assignment].span.line)
}

spec fn is_known_total(intent: Intent, carried: Carried) -> Bool {
  rules.is_plain_total(intent.pass.steps, carried.variable)
    and intent.has_builders(carried.variable)
    and (every at in carried.assignments {
      intent.pass.steps.get(at) is some(step) and rules.assigns(step, carried.variable)
    })
}

// What one assignment does, and the passes that show it.
data Evidence { role: Role, carry: Carry, leak: Leak? = none }

fn examine(
  tracer: Tracer,
  intent: Intent,
  carried: Carried,
  assignment: Int,
  excused: [Int],
) -> Evidence? {
  claim if is_known_total(intent, carried) and carried.assignments.has(assignment) {
    result?.role != :gets_skipped
  }

  claim if result is some(found) { (found.role is :gets_skipped) == (found.leak is not none) }
  claim if result?.leak is some(found) {
    rules.is_leak(tracer.pass().steps, found, carried.variable)
  }

  role = intent.role(carried.variable, assignment)
  if role is none and Leak.find(tracer, intent, carried, assignment, excused) is some(found) {
    return Evidence { role: :gets_skipped, carry: found.carry, leak: found }
  }

  Evidence {
    role: role else if intent.is_reset(assignment) { :resets } else { :remembers },
    carry: try carried.carry_from(assignment),
  }
}

fn classify(
  tracer: Tracer,
  intent: Intent,
  carried: Carried,
  loop_line: Int,
  marked_lines: [Size],
  marked: MarkedLeaks,
) -> Finding? {
  claim if is_known_total(intent, carried) and result is some(finding) {
    finding.kind is :running_total
  }

  claim if result is some(finding) {
    finding.variable == carried.variable
      and finding.loop_line == loop_line
      and rules.is_explained(tracer.pass().steps, finding)
      and rules.heeds_marks(marked_lines, finding)
  }

  // A leftover 50 makes a clearer example than a leftover 0.
  assignments = carried.assignments.sorted_by(at => tracer.pass().assigns_empty(at))
  evidence = assignments.filter_map(at => {
    examine(tracer, intent, carried, at, marked.excused_skips(tracer.pass(), carried.variable, at))
  })

  lasting = try verdict.kind_of(evidence.map(each => each.role))

  // A leak with a mark is only shown if there's none without.
  shown = evidence.first_where(
    each => each.leak is some(found) and not is_marked(tracer.pass(), found.skipped, marked_lines)
  )
    else evidence.first_where(each => verdict.kind_of([each.role]) == lasting)
    else panic("a verdict comes from one of its roles")

  // An addition counts even if another assignment, such as `total = max(total, 0)`, always follows.
  is_total = lasting is not :likely_leak and intent.accumulates(carried.variable)
  steps = tracer.pass().steps
  assignment = shown.leak?.skipped else shown.carry.assignment
  is_accepted = lasting is :likely_leak and is_marked(tracer.pass(), assignment, marked_lines)
  Finding {
    variable: carried.variable,
    spelling: steps[assignment].spelling,
    kind: if is_total { :running_total } else if is_accepted { :accepted } else { lasting },
    loop_line,
    nest: tracer.pass().loops_around(assignment).map(around => around.line),
    assignment: steps[assignment].span,
    read: steps[shown.carry.read()].span,
    story: shown.leak.map(found => Story.of(tracer.pass(), carried.variable, found)),
    is_doubtful: shown.leak is some(found) and intent.is_steady_test(found.branch),
  }
}
