// Follows a value back through the temporary variables of its own pass, so that
// `new = total + rent; total = new` is seen to be made from the old total.
import graph
import ./expressions
import ./flow { Step }
import ./pass { Pass }
import ./syntax { Expr }

// Both lists have an item for each step, which is empty unless it assigns or tests something.
pub type Inputs {
  names: List<Set<Text>>,    // the names in its expression
  feeders: List<List<Int>>,  // the assignments that may have given them their values
}

fn expression_of(step: Step) -> read Expr? {
  if step.action is :assigns(_, expr) | :decides(:is_true(expr), _) { expr } else { none }
}

pub fn Inputs.of(pass: Pass) -> Inputs {
  names = pass.steps.map(
    step => expression_of(step).map(expr => expressions.dotted_names(expr)) else Set<Text>()
  )
  var feeders = List.filled(pass.steps.size, List<Int>())
  for assignment, step in pass.steps {
    :assigns(variable, _) = step.action else continue
    for at, holds_value in pass.following(assignment, at => pass.overwrites(at, variable)) {
      if not holds_value { continue }
      for user in pass.steps[at].next {
        if names[user].has(variable) { feeders[user].push_unique(assignment) }
      }
    }
  }

  Inputs { names, feeders }
}

// Every name that a step's expression is made from.
pub fn Inputs.behind(self, at: Int) -> Set<Text> {
  var found = Set<Text>()
  for step in graph.reachable([at], step => @feeders[step]) { found.add_all(@names[step]) }
  found
}

// A step's expression, or if that only names a temporary variable, the temporary's value.
pub fn Inputs.resolve(self, pass: Pass, at: Int) -> read Expr {
  expr = expression_of(pass.steps[at]) else panic("only an assignment or a test is resolved")
  if expr.form is :variable(_) and @feeders[at] is [only] and only < at {
    @resolve(pass, only)
  } else {
    expr
  }
}
