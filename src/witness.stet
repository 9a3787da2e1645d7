// Two passes that show a value being carried. The search that proposes them isn't proved, so
// they're checked here, one step at a time.
import ./flow { Step }
import ./rules

// The first pass makes the assignment, and the second ends at a read.
pub data Carry { assignment: Int, first: List<Int>, second: List<Int> }

pub fn Carry.read(self) -> Int { @second[@second.size - 1] }

// Whether a pass can begin with these steps.
pub fn is_path(steps: [Step], path: [Int]) -> Bool {
  claim result == rules.begins_a_pass(steps, path)

  path.size > 0
    and path[0] == 0
    and (path.all(at => 0 <= at < steps.size))
    and (every i in 1..path.size { steps[path[i - 1]].next.has(path[i]) })
}

pub fn Carry.is_valid(self, steps: [Step], variable: Str) -> Bool {
  claim result == rules.is_carry(steps, self, variable)

  // Nothing can be shown of a variable that's assigned on every path before it's read.
  claim if result { not rules.is_always_assigned_first(steps, variable) }

  is_path(steps, @first)
    and @first.last() == steps.size - 1
    and @first.has(@assignment)
    and assigns(steps[@assignment], variable)
    and is_path(steps, @second)
    and steps[@read()].reads(variable)
    and (@second.all(at => not steps[at].overwrites(variable)))
}

pub fn assigns(step: Step, variable: Str) -> Bool {
  step.action is :assigns(name, _) and name == variable
}

// Splits a path where it runs on into the second pass.
pub fn Carry.checked(steps: [Step], variable: Str, assignment: Int, path: [Int]) -> Carry {
  claim rules.is_carry(steps, result, variable)

  split = path.find_last_where(step => step == 0) else panic("a path begins at step 0")
  carry = Carry { assignment, first: path[..split], second: path[split..] }
  if not carry.is_valid(steps, variable) { panic("the search found two passes that carry nothing") }
  carry
}
