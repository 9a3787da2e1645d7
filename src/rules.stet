// The spec's rules, in terms of the graph of one pass. Only claims use these, so that a slip in the
// code can't change what they mean.
import ./findings { Finding }
import ./flow { Step }
import ./leak { Leak }
import ./witness { Carry }

pub spec fn are_kept(steps: [Step], marked_lines: [Size], finding: Finding) -> Bool {
  opaque
  not is_always_assigned_first(steps, finding.variable)
    and is_explained(steps, finding)
    and heeds_marks(marked_lines, finding)
    and (if is_plain_total(steps, finding.variable) { finding.kind is :running_total })
}

pub spec fn assigns(step: Step, variable: Str) -> Bool {
  step.action is :assigns(name, _) and name == variable
}

spec fn reads(step: Step, variable: Str) -> Bool {
  (step.action is :reads(name) and name == variable)
    or (step.action is :uses(prefix) and variable.starts_with(prefix))
}

// Whether a step assigns or deletes a variable, or makes its holder new or empty.
spec fn ends_value(step: Step, variable: Str) -> Bool {
  (step.action is :assigns(name, _) | :deletes(name) and name == variable)
    or (step.action is :ends(prefix) and variable.starts_with(prefix))
}

pub spec fn begins_a_pass(steps: [Step], path: [Int]) -> Bool {
  path.size > 0
    and path[0] == 0
    and (every at in path { 0 <= at < steps.size })
    and (every i in 1..path.size { steps[path[i - 1]].next.has(path[i]) })
}

// Whether a pass can go this way, and then read a variable whose old value it hasn't ended.
spec fn reads_unassigned(steps: [Step], path: [Int], variable: Str) -> Bool {
  begins_a_pass(steps, path)
    and reads(steps[path[path.size - 1]], variable)
    and (every at in path { not ends_value(steps[at], variable) })
}

pub spec fn is_always_assigned_first(steps: [Step], variable: Str) -> Bool {
  every path: List<Int> { not reads_unassigned(steps, path, variable) }
}

pub spec fn is_carry(steps: [Step], carry: Carry, variable: Str) -> Bool {
  begins_a_pass(steps, carry.first)
    and carry.first.last() == steps.size - 1
    and carry.first.has(carry.assignment)
    and assigns(steps[carry.assignment], variable)
    and reads_unassigned(steps, carry.second, variable)
}

// The second pass takes the branch, and gets to the read without making the skipped assignment.
pub spec fn is_leak(steps: [Step], found: Leak, variable: Str) -> Bool {
  is_carry(steps, found.carry, variable)
    and 0 <= found.skipped < steps.size
    and assigns(steps[found.skipped], variable)
    and found.carry.second.has(found.branch)
    and steps[found.branch].action is :decides(_, _)
    and skips(steps, found.branch, found.skipped)
}

// Whether a path goes on from a step, without an inner loop taking it back above that step.
spec fn goes_on_from(steps: [Step], path: [Int], from: Int) -> Bool {
  path.first() == from
    and (every at in path { 0 <= from <= at < steps.size })
    and (every i in 1..path.size { steps[path[i - 1]].next.has(path[i]) })
}

pub spec fn skips(steps: [Step], branch: Int, assignment: Int) -> Bool {
  branch < assignment and every path: List<Int> {
    if goes_on_from(steps, path, branch) { path.last() != assignment }
  }
}

pub spec fn tells_of(steps: [Step], finding: Finding, found: Leak) -> Bool {
  is_leak(steps, found, finding.variable)
    and finding.story is some(story)
    and finding.assignment == steps[found.skipped].span
    and story.branch.span == steps[found.branch].span
    and story.source == steps[found.carry.assignment].span
    and finding.read == steps[found.carry.second[found.carry.second.size - 1]].span
}

// A leak's assignment, branch and read all belong to the same two passes. Nothing else has a story.
pub spec fn is_explained(steps: [Step], finding: Finding) -> Bool {
  if finding.kind is :likely_leak | :accepted {
    any found: Leak { tells_of(steps, finding, found) }
  } else {
    finding.story is none
  }
}

// A leak is accepted if the line that it names as its assignment has a mark, and only then.
pub spec fn heeds_marks(marked_lines: [Size], finding: Finding) -> Bool {
  match finding.kind {
    :accepted => marked_lines.has(finding.assignment.line)
    :likely_leak => not marked_lines.has(finding.assignment.line)
    else => true
  }
}

// Whether a step is arithmetic on a variable's own value, such as `total += rent`.
pub spec fn adds_to(step: Step, variable: Str) -> Bool {
  step.action is :assigns(name, value)
    and name == variable
    and value.form is :operation(_, operands)
    and (any operand in operands { operand.form is :variable(own) and own == variable })
}

// Whether a step ends a variable's value in some other way than adding to it.
pub spec fn replaces(step: Step, variable: Str) -> Bool {
  ends_value(step, variable) and not adds_to(step, variable)
}

pub spec fn is_only_added_to_or_zeroed(steps: [Step], variable: Str) -> Bool {
  every step in steps {
    if replaces(step, variable) {
      step.action is :assigns(_, value) and value.form is :constant(_, false)
    }
  }
}

// Whether a whole pass can go this way, and keep what the variable held before it.
pub spec fn keeps_value(steps: [Step], path: [Int], variable: Str) -> Bool {
  begins_a_pass(steps, path)
    and path.last() == steps.size - 1
    and (every at in path { not replaces(steps[at], variable) })
}

pub spec fn builds_up(steps: [Step], at: Int, variable: Str) -> Bool {
  0 <= at < steps.size
    and adds_to(steps[at], variable)
    and (any path: List<Int> { keeps_value(steps, path, variable) and path.has(at) })
}

pub spec fn is_plain_total(steps: [Step], variable: Str) -> Bool {
  is_only_added_to_or_zeroed(steps, variable)
    and (any at in 0..steps.size { builds_up(steps, at, variable) })
}

// Whether the flags spread along every edge, until the variable is replaced.
pub spec fn spreads(steps: [Step], variable: Str, holding: [Bool]) -> Bool {
  holding.size == steps.size and every at, step in steps {
    every to in step.next {
      if holding[at] and 0 <= to < steps.size { holding[to] or replaces(steps[to], variable) }
    }
  }
}

pub proof fn holds_along_paths(steps: [Step], variable: Str, holding: [Bool]) {
  require spreads(steps, variable, holding)
  claim every path: List<Int> {
    every i in 0..path.size {
      every j in i..path.size {
        if keeps_value(steps, path, variable) and holding[path[i]] { holding[path[j]] }
      }
    }
  } by {
    holds_along(holding, path, i, j)
  }
}

proof fn holds_along(holding: [Bool], path: [Int], i: Int, j: Int) {
  require every at in path { 0 <= at < holding.size }
  require every k in 1..path.size { holding[path[k]] or not holding[path[k - 1]] }
  require 0 <= i <= j < path.size, holding[path[i]]
  claim holding[path[j]]

  if j > i { holds_along(holding, path, i, j - 1) }
}
