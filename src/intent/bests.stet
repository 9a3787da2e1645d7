// A best-so-far is replaced when a record beats it.
part of intent

// Given a branch on which a record fails to beat the best so far, returns the assignments that keep
// that best. For any other branch, there are none.
fn Intent.keepers_of_best(self, skip: Int) -> List<Int> {
  if @pass.steps[skip].action is not :decides(:is_true(_), _) { return [] }
  match expressions.without_negation(@inputs.resolve(@pass, skip)).form {
    :comparison(operator, _) if expressions.is_ordering(operator) => @weighed_by(skip)
      .flat_map(best => {
        @assigned[best].filter(at => if @is_update(best, at) {
          @update_role(best, at) == :keeps_best
        } else {
          @is_chosen_at(skip, at)
        })
      })
    :call(_, arguments, ..) => @weighed_by(skip)
      .flat_map(best => @assigned[best].filter(at => @stores_rival(arguments, at)))
      .filter(at => @is_chosen_at(skip, at))
    else => []
  }
}

fn Intent.is_chosen_at(self, skip: Int, assignment: Int) -> Bool {
  @varies(assignment) and @deciding_skips(assignment).has(skip)
}

// The branches that would skip an assignment if each saved condition were written in its `if`.
fn Intent.deciding_skips(self, assignment: Int) -> List<Int> {
  @pass.skips(assignment).flat_map(skip => @inputs.deciders(@pass, skip))
}

// Whether a call such as `better(t, best)` is given both an assignment's variable and its value.
fn Intent.stores_rival(self, arguments: [Expr], assignment: Int) -> Bool {
  :assigns(best, value) = @pass.steps[assignment].action else return false
  key = expressions.stable_key(value) else return false
  given =
    arguments.first_where(each => each.form is :variable(name) and name == best) else return false
  if @is_update(best, assignment)
      or not arguments.any(each => expressions.stable_key(each) == key) {
    return false
  }

  called =
    @pass.steps[..assignment].find_last_where(step => step.span == given.span) else return false
  names = expressions.dotted_names(value)
  not @pass.steps[called..assignment].any(step => match step.action {
    :assigns(name, _) => names.has(name)
    :changes(name, _) => names.has(name) and value.form is not :variable(_)
    else => false
  })
}
