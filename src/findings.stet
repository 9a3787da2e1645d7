// Finds the variables whose value can survive one pass of a loop, and says what each one is.
import ./carry { Carried, Tracer }
import ./flow { Flow, Loop }
import ./intent { Intent }
import ./leak
import ./pass { Pass }
import ./syntax { Script }
import ./verdict { Kind, Role }

pub data Finding { variable: Text, kind: Kind, loop_line: Int }

pub fn find(script: Script) -> List<Finding> {
  var found = List<Finding>()
  for scope in script.scopes {
    flow = Flow.of(scope)
    for around in flow.loops { found += find_in_loop(flow, around) }
  }

  found.sorted_by(finding => finding.loop_line)
}

fn find_in_loop(flow: Flow, around: Loop) -> List<Finding> {
  tracer = Tracer.of(Pass.of(flow, around))
  carried =
    tracer.pass().assignments().filter_map((variable, steps) => tracer.carried(variable, steps))
  if carried.is_empty() { return [] }

  intent = Intent.of(tracer.pass(), carried)
  carried.filter_map(each => Finding {
    variable: each.variable,
    kind: try classify(tracer, intent, each),
    loop_line: around.line,
  })
}

fn classify(tracer: Tracer, intent: Intent, carried: Carried) -> Kind? {
  var roles = List<Role>()
  for at in carried.assignments {
    role = intent.role(carried.variable, at)
    if role is none and leak.find(tracer, intent, carried, at) is not none {
      roles.push(:gets_skipped)
      break
    }

    if carried.surviving.has(at) {
      roles.push(role else if intent.is_reset(at) { :resets } else { :remembers })
    }
  }

  verdict.kind_of(roles)
}
