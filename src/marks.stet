// All that a mark does, once marks.py has found it. It accepts the leak at its own line, lets an
// unmarked leak be shown in that one's place, and covers some of the parts of an accepted holder.
import ./carry { Carried, Tracer }
import ./evidence { Evidence, examine }
import ./findings { Finding, holders_of }
import ./intent { Intent }
import ./leak { Leak }
import ./pass { Pass }
import ./verdict { Kind }

// A script's marks, as they bear on one loop.
pub type Marks {
  pub readonly lines: [Size],
  leaks: Map<Text, List<Leak>>,  // for each variable, the leaks whose assignments have marks
}

pub fn Marks.of(lines: [Size], tracer: Tracer, intent: Intent, carried: [Carried]) -> Marks {
  claim result.lines == lines

  leaks = Map.of(carried, each => {
    marked = each.assignments.filter(at => is_marked(lines, tracer.pass(), at))
    (each.variable, marked.filter_map(at => examine(tracer, intent, each, at, [])?.leak))
  })

  Marks { lines, leaks }
}

fn is_marked(lines: [Size], pass: Pass, assignment: Int) -> Bool {
  lines.has(pass.steps[assignment].span.line)
}

// What a leak is called, given the assignment that it names.
pub fn Marks.kind_of_leak(self, pass: Pass, assignment: Int) -> Kind {
  claim result is :accepted | :likely_leak
  claim (result is :accepted) == @lines.has(pass.steps[assignment].span.line)

  if is_marked(@lines, pass, assignment) { :accepted } else { :likely_leak }
}

// A variable is reported once, so a leak with a mark is only shown if there's none without.
pub fn Marks.is_unmarked_leak(self, pass: Pass, shown: Evidence) -> Bool {
  claim if result { shown.leak is not none }

  shown.leak is some(found) and not is_marked(@lines, pass, found.skipped)
}

// A part that's assigned in its holder's marked branch is meant to be skipped whenever that is.
// These are the branches that may skip its assignment without making it a leak.
pub fn Marks.excused_skips(self, pass: Pass, variable: Str, assignment: Int) -> List<Int> {
  holders_of(variable, pass.steps[assignment].spelling)
    .flat_map(holder => @leaks.get(holder) else [])
    .filter(found => pass.skips(assignment).has(found.branch))
    .flat_map(found => pass.skips(found.skipped))
}

// An accepted holder stands for its parts, apart from one that's still a leak. Some branch that
// isn't excused skips that one.
pub fn covers_part(holder: Kind, part: Finding) -> Bool {
  holder is :accepted and not part.is_leak()
}
