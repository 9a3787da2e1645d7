// Works out what one of a carried variable's assignments does.
import ./carry { Carried, Tracer }
import ./intent { Intent }
import ./leak { Leak }
import ./rules
import ./verdict { Role }
import ./witness { Carry }

pub spec fn is_known_total(intent: Intent, carried: Carried) -> Bool {
  rules.is_plain_total(intent.pass.steps, carried.variable)
    and intent.has_builders(carried.variable)
    and (every at in carried.assignments {
      intent.pass.steps.get(at) is some(step) and rules.assigns(step, carried.variable)
    })
}

// What one assignment does, and the passes that show it.
pub data Evidence { role: Role, carry: Carry, leak: Leak? = none }

// The branches in `excused` may skip the assignment without making it a leak.
pub fn examine(
  tracer: Tracer,
  intent: Intent,
  carried: Carried,
  assignment: Int,
  excused: [Int],
) -> Evidence? {
  claim if is_known_total(intent, carried) and carried.assignments.has(assignment) {
    result?.role != :gets_skipped
  }

  claim if result is some(found) { (found.role is :gets_skipped) == (found.leak is not none) }
  claim if result?.leak is some(found) {
    rules.is_leak(tracer.pass().steps, found, carried.variable)
  }

  role = intent.role(carried.variable, assignment)
  if role is none and Leak.find(tracer, intent, carried, assignment, excused) is some(found) {
    return Evidence { role: :gets_skipped, carry: found.carry, leak: found }
  }

  Evidence {
    role: role else if intent.is_reset(assignment) { :resets } else { :remembers },
    carry: try carried.carry_from(assignment),
  }
}
