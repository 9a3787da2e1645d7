// Follows a value back through the temporary variables of its own pass, so that
// `new = total + rent; total = new` is seen to be made from the old total.
import graph
import ./expressions
import ./flow { Step }
import ./pass { Pass }
import ./places
import ./rules
import ./syntax { Expr }

// Both lists have an item for each step, which is empty unless it assigns or tests something.
pub type Inputs {
  names: List<Set<Text>>,    // the names in its expression
  feeders: List<List<Int>>,  // the assignments that may have given them their values

  // For each carried variable, the reads that can see an earlier pass's value.
  old_reads: Map<Text, List<Int>>,
}

fn expression_of(step: Step) -> read Expr? {
  if step.action is :assigns(_, expr) | :decides(:is_true(expr), _) { expr } else { none }
}

// A part that's written as a variable still comes out of its holders.
fn names_in(expr: Expr) -> Set<Text> {
  claim every name in expressions.dotted_names(expr) { result.has(name) }

  var names = expressions.dotted_names(expr)
  names.extend(names.keys().flat_map(name => places.holders(name)))
  names
}

pub spec fn Inputs.mentions(self, at: Int, name: Str) -> Bool {
  @names.get(at) is some(names) and names.has(name)
}

pub fn Inputs.of(pass: Pass, carried: [Text]) -> Inputs {
  claim every at, step in pass.steps {
    if step.action is :assigns(name, _) and rules.adds_to(step, name) { result.mentions(at, name) }
  }

  names = pass.steps.map(step => expression_of(step).map(expr => names_in(expr)) else Set<Text>())
  var feeders = List.filled(pass.steps.size, List<Int>())
  for assignment, step in pass.steps {
    :assigns(variable, _) = step.action else continue
    for at, holds_value in pass.following(assignment, at => pass.overwrites(at, variable)) {
      if not holds_value { continue }
      for user in pass.steps[at].next {
        if names[user].has(variable) { feeders[user].push_unique(assignment) }
      }
    }
  }

  Inputs { names, feeders, old_reads: Map.of(carried, name => (name, pass.unassigned_reads(name))) }
}

// Every name that a step's expression is made from.
pub fn Inputs.behind(self, at: Int) -> Set<Text> {
  claim every name: Text {
    if @mentions(at, name) { result.has(name) }
  }

  var found = Set<Text>()
  for step in @sources(at) { found.add_all(@names[step]) }
  found
}

// A step, and the assignments that its expression is made from.
fn Inputs.sources(self, at: Int) -> Set<Int> { graph.reachable([at], step => @feeders[step]) }

// Whether a step's expression is worked out from what an earlier pass left in a variable, as
// `t.value - last` is. A plain copy, such as `second = top`, isn't.
pub fn Inputs.is_measured_from(self, pass: Pass, at: Int, variable: Str) -> Bool {
  not expressions.only_copies(@resolve(pass, at)) and @sources(at).any(source => {
    not pass.overwrites(source, variable) and @first_old_read(pass, source, variable) is not none
  })
}

// The first read of what an earlier pass left in a variable that goes into a step's expression.
pub fn Inputs.old_read_behind(self, pass: Pass, at: Int, variable: Str) -> Int? {
  @sources(at).filter_map(source => @first_old_read(pass, source, variable)).min()
}

// Spans are compared, since `last, used = new, new - last` reads `last` before it assigns that.
fn Inputs.first_old_read(self, pass: Pass, source: Int, variable: Str) -> Int? {
  expr = expression_of(pass.steps[source]) else panic("a source is an assignment or a test")
  @old_reads[variable].first_where(read => expr.span.holds(pass.steps[read].span))
}

// A step's expression, or if that only names a temporary variable, the temporary's value.
pub fn Inputs.resolve(self, pass: Pass, at: Int) -> read Expr {
  claim if pass.steps[at].action is :assigns(_, value) and value.form is not :variable(_) {
    result == value
  }

  expression_of(pass.steps[@origin(pass, at)])
    else panic("only an assignment or a test is resolved")
}

// The step that has that expression.
pub fn Inputs.origin(self, pass: Pass, at: Int) -> Int {
  claim if pass.steps[at].action is :assigns(_, value) and value.form is not :variable(_) {
    result == at
  }

  some(:variable(name)) = expression_of(pass.steps[at])?.form else return at
  sources = @feeders[at].filter(feeder => pass.overwrites(feeder, name))
  if sources is [only] and only < at { @origin(pass, only) } else { at }
}

// A branch, or if it tests a saved `and` or `or`, the branches in that which give it its answer.
pub fn Inputs.deciders(self, pass: Pass, branch: Int) -> List<Int> {
  :decides(:is_true(_), answer) = pass.steps[branch].action else return [branch]
  saved = @resolve(pass, branch)
  if expressions.without_negation(saved).form is not :all_of(_) | :any_of(_) { return [branch] }

  found = expressions.last_tests(saved, answer).filter_map(((span, side)) => {
    pass.steps[..branch].find_last_where(
      step => step.span == span and step.action is :decides(:is_true(_), taken) and taken == side
    )
  })

  if found.is_empty() { [branch] } else { found.flat_map(at => @deciders(pass, at)) }
}
