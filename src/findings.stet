// Finds the variables whose value can survive one pass of a loop, and says what each one is.
import ./carry { Carried, Tracer }
import ./flow { Flow, Loop }
import ./intent { Intent }
import ./pass { Pass }
import ./syntax { Script }
import ./verdict { Kind }

pub data Finding { variable: Text, kind: Kind, loop_line: Int }

pub fn find(script: Script) -> List<Finding> {
  var found = List<Finding>()
  for scope in script.scopes {
    flow = Flow.of(scope)
    for around in flow.loops { found += find_in_loop(flow, around) }
  }

  found.sorted_by(finding => finding.loop_line)
}

fn find_in_loop(flow: Flow, around: Loop) -> List<Finding> {
  tracer = Tracer.of(Pass.of(flow, around))
  carried =
    tracer.pass().assignments().filter_map((variable, steps) => tracer.carried(variable, steps))
  if carried.is_empty() { return [] }

  intent = Intent.of(tracer.pass(), carried)
  carried.filter_map(each => Finding {
    variable: each.variable,
    kind: try classify(intent, each),
    loop_line: around.line,
  })
}

fn classify(intent: Intent, carried: Carried) -> Kind? {
  verdict.kind_of(carried.surviving.map(at => intent.role(carried.variable, at) else :remembers))
}
