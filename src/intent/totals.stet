// Totals, and the ways in which a total or a best-so-far is started again.
part of intent

// Whether something that's added to the variable can last to the end of the pass.
pub fn Intent.accumulates(self, variable: Str) -> Bool {
  claim if rules.is_plain_total(@pass.steps, variable) { result }

  @assigned[variable].any(
    at => @role(variable, at) == :adds and @holding_value(variable, at)[@pass.end()]
  )
}

// Whether an assignment gives a total or a best-so-far its starting value.
fn Intent.is_restart(self, variable: Str, assignment: Int) -> Bool {
  builders = @builders.get(variable) else return false
  value = @inputs.resolve(@pass, assignment)
  if expressions.is_zero(value) or @is_reset(assignment) { return true }

  @is_fresh_start(variable, assignment, builders) or @is_first_term(variable, assignment, builders)
}

// Whether an assignment is made for the first record or a new group, or because of the total
// itself.
fn Intent.is_fresh_start(self, variable: Str, assignment: Int, builders: [Int]) -> Bool {
  skips = @pass.skips(assignment)
  keepers = @keepers_of_keys(skips)
  reasons = skips.filter(
    skip => keepers.any(at => @tests_kept(skip, at))
      or @behind[skip].has(variable)
      or @is_past_first_pass(skip)
  )
  if reasons.is_empty() { return false }

  possible = @search.from([Walk {}], _ => false)
  if reasons.all(skip => not possible.has(skip) or @pass.reads_after(skip, variable).is_empty()) {
    return false
  }

  // Any other condition has to leave the record out of the total too.
  builders.all(at => {
    is_ahead = @pass.approaching(at)
    skips.all(skip => reasons.has(skip) or not is_ahead[skip])
  })
}

// Whether an assignment is made in place of adding, as with `if late: run += 1` and
// `else: run = 1`.
fn Intent.is_first_term(self, variable: Str, assignment: Int, builders: [Int]) -> Bool {
  is_later = @pass.following(assignment, _ => false)
  if builders.any(at => is_later[at]) { return false }
  if @inputs.resolve(@pass, assignment).form is :constant("1", _) { return true }
  if not @varies(assignment) { return false }

  // A pass that neither adds nor starts over would use another record's amount just as it was left.
  untouched = @search.from([Walk {}], at => @pass.overwrites(at, variable) or builders.has(at))
  has_its_value = @holding_value(variable, assignment)
  not @pass.unassigned_reads(variable).any(at => has_its_value[at] and untouched.has(at))
}

// Whether an assignment puts a holder back as the loop found it, and nothing that's added to that
// can last to the end of a pass.
fn Intent.always_puts_back(self, variable: Str, assignment: Int) -> Bool {
  is_as_above = @is_reset(assignment)
    or (expressions.is_zero(@inputs.resolve(@pass, assignment))
      and @pass.begins_with(variable, expressions.is_zero))
  is_as_above
    and not (any at, step in @pass.steps {
      step.action is :changes(name, true)
        and name == variable
        and @holding_value(variable, at)[@pass.end()]
    })
}
