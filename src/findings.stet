// Finds the variables whose value can survive one pass of a loop, and be read in the next.
import ./carry { Tracer }
import ./flow { Flow }
import ./pass { Pass }
import ./syntax { Script }

pub data Finding { variable: Text, loop_line: Int }

pub fn find(script: Script) -> List<Finding> {
  var found = List<Finding>()
  for scope in script.scopes {
    flow = Flow.of(scope)
    for around in flow.loops {
      tracer = Tracer.of(Pass.of(flow, around))
      for variable, assignments in tracer.pass().assignments() {
        if tracer.carried(variable, assignments) is not none {
          found.push(Finding { variable, loop_line: around.line })
        }
      }
    }
  }

  found.sorted_by(finding => finding.loop_line)
}
