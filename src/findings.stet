// Finds the variables whose value can survive one pass of a loop, and be read in the next.
import ./flow { Flow }
import ./pass { Pass }
import ./syntax { Script }

pub data Finding { variable: Text, loop_line: Int }

pub fn find(script: Script) -> List<Finding> {
  var found = List<Finding>()
  for scope in script.scopes {
    flow = Flow.of(scope)
    for around in flow.loops {
      pass = Pass.of(flow, around)
      for variable, assignments in pass.assignments() {
        if is_carried(pass, variable, assignments) {
          found.push(Finding { variable, loop_line: around.line })
        }
      }
    }
  }

  found.sorted_by(finding => finding.loop_line)
}

fn is_carried(pass: Pass, variable: Str, assignments: [Int]) -> Bool {
  is_unassigned = pass.following(0, at => pass.overwrites(at, variable))
  is_final = pass.leading_to(pass.end(), at => pass.overwrites(at, variable))
  for at in 0..pass.steps.size {
    if is_unassigned[at] and pass.reads(at, variable) {
      return assignments.any(each => pass.steps[each].next.any(next => is_final[next]))
    }
  }

  false
}
