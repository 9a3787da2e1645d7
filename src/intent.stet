// Recognizes the ways in which people carry a value on purpose.
import ./carry { Carried }
import ./expressions
import ./inputs { Inputs }
import ./pass { Pass }
import ./updates
import ./verdict { Role }

pub type Intent {
  pass: read Pass,
  inputs: Inputs,
  // for each step, the loop's own variables that its expression is made from
  behind: List<Set<Text>>,
  carried: Map<Text, List<Int>>,  // the assignments of each carried variable
}

pub fn Intent.of(pass: Pass, carried: [Carried]) -> Intent {
  inputs = Inputs.of(pass)
  assigned = pass.assignments()
  Intent {
    pass,
    behind: List.filled_by(
      pass.steps.size,
      at => inputs.behind(at).filter(name => assigned.has(name)),
    ),
    inputs,
    carried: Map.of(carried, each => (each.variable, each.assignments)),
  }
}

// Whether an assignment's value is made from the variable's old one.
pub fn Intent.is_update(self, variable: Str, assignment: Int) -> Bool {
  @behind[assignment].has(variable)
}

fn Intent.varies(self, at: Int) -> Bool { not @behind[at].is_empty() }

// What an assignment is for, if its value or the conditions around it show that it's meant to last.
pub fn Intent.role(self, variable: Str, assignment: Int) -> Role? {
  if @is_update(variable, assignment) { return @update_role(variable, assignment) }

  // A constant, such as `is_record = True`, says something about this pass, whatever it's under.
  if not @varies(assignment) { return none }

  skips = @pass.skips(assignment)
  if skips.any(skip => @is_no_better(skip)) { return :keeps_best }
  if skips.any(skip => @is_same_group(skip)) { :remembers } else { none }
}

fn Intent.update_role(self, variable: Str, assignment: Int) -> Role {
  updates.role(@inputs.resolve(@pass, assignment), variable)
}

// A comparison between a carried variable and something from this pass, and how it came out.
data Comparison { operator: Text, answer: Bool, carried: List<Text> }

fn Intent.comparison(self, at: Int) -> Comparison? {
  :decides(:is_true(_), answer) = @pass.steps[at].action else return none
  :comparison(operator, _) = @inputs.resolve(@pass, at).form else return none
  if @behind[at].size < 2 { return none }
  Comparison { operator, answer, carried: @behind[at].keys().filter(name => @carried.has(name)) }
}

// Whether a branch is the one where a record fails to beat the best so far.
fn Intent.is_no_better(self, skip: Int) -> Bool {
  comparison = @comparison(skip) else return false
  expressions.is_ordering(comparison.operator) and comparison.carried.any(best => {
    @carried[best].any(assignment => if @is_update(best, assignment) {
      @update_role(best, assignment) == :keeps_best
    } else {
      @varies(assignment) and @pass.skips(assignment).has(skip)
    })
  })
}

// Whether a branch is the one where a record has the same key as the one before it.
fn Intent.is_same_group(self, skip: Int) -> Bool {
  comparison = @comparison(skip) else return false
  is_equal =
    (comparison.operator[..], comparison.answer) is ("Eq" | "Is", true) | ("NotEq" | "IsNot", false)
  is_equal and comparison.carried.any(key => {
    @carried[key].any(assignment => @varies(assignment) and not @is_update(key, assignment))
  })
}
