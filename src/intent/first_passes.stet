// What's set up once, and the flags and counters that mark a loop's first pass.
part of intent

// Whether a branch skips an assignment only because that's meant to run once.
fn Intent.is_already_set_up(self, variable: Str, assignment: Int, skip: Int) -> Bool {
  is_for_first_record = @varies(assignment) and @is_past_first_pass(skip)

  // `if db is None: db = connect()` is set up once, but `if rate is None: rate = t.rate` on its own
  // gives everyone the first tenant's rate.
  tests_only_itself = @count_behind(skip) == 1 and @behind[skip].has(variable)
  span = @pass.steps[assignment].span
  has_another_source = @assigned[variable].any(at => @pass.steps[at].span != span)
  is_lazy = tests_only_itself and (not @varies(assignment) or has_another_source)
  (is_for_first_record or is_lazy) and not @is_also_up_to_record(variable, assignment, skip)
}

// Whether a record can cause an assignment by itself, as in `if t.space or first`.
fn Intent.is_also_up_to_record(self, variable: Str, assignment: Int, skip: Int) -> Bool {
  // A while loop's own counter can be behind any test, as it is behind `rows[i].space`.
  if @loop_past_first(skip) is not none and @behind[skip].any(name => @carried.has(name)) {
    return @pass.following(0, at => @is_due(variable, at, @behind[skip]))[assignment]
  }

  @pass.following(0, at => {
    @pass.steps[at].action is :decides(_, _)
      and @behind[at].any(name => @carried.has(name) or @behind[skip].has(name))
  })[assignment]
}

// Whether a branch is the side that's taken on the first pass, for a new key or for no value yet.
fn Intent.is_due(self, variable: Str, branch: Int, counters: Set<Text>) -> Bool {
  other = @pass.other_side(branch) else return false
  @is_past_first_pass(other)
    or @unchanged_keys(other).any(key => not counters.has(key))
    or @pass.finds_empty(branch, variable)
}

// The steps that a pass can't take after a branch, as long as it skips an assignment that's under
// an inner loop's `if i == 0`. Unless the branch is in that loop, the loop begins with its first
// pass.
pub fn Intent.ruled_out_by(self, branch: Int, assignment: Int) -> List<Int> {
  @pass.skips(assignment).filter(skip => {
    @inner_loop_past_first(skip) is some(inner)
      and not @pass.following(branch, at => at <= inner.start)[inner.end]
  })
}

// Whether a branch is the side of `if first` or `if index == 0` that every later pass takes.
fn Intent.is_past_first_pass(self, skip: Int) -> Bool {
  :decides(:is_true(condition), answer) = @pass.steps[skip].action else return false
  if condition.form is :variable(flag) {
    return @carried.has(flag) and @is_flipped_for_good(flag, answer, skip)
  }

  @loop_past_first(skip)?.start == 0
}

// Whether a flag is only given the answer that takes a branch, and is given it elsewhere than
// there.
fn Intent.is_flipped_for_good(self, flag: Str, answer: Bool, branch: Int) -> Bool {
  assignments = @assigned[flag]
  if assignments.any(at => expressions.fixed_truth(@inputs.resolve(@pass, at)) != answer) {
    return false
  }

  is_elsewhere = @pass.following(0, at => at == branch)
  assignments.any(at => is_elsewhere[at])
}

fn Intent.inner_loop_past_first(self, skip: Int) -> Loop? {
  counted = try @loop_past_first(skip)
  if counted.start > 0 { counted } else { none }
}

// Given the side of `if index == 0` that later passes take, returns the loop whose passes those
// are.
fn Intent.loop_past_first(self, skip: Int) -> Loop? {
  :decides(:is_true(condition), answer) = @pass.steps[skip].action else return none
  :comparison(operator, [left, right]) = condition.form else return none
  (:variable(index), :constant("0" | "1", _)) = (left.form, right.form) else return none
  ("Eq", false) | ("NotEq" | "Gt", true) = (operator[..], answer) else return none

  assignments = try @assigned.get(index)
  counted = try @pass.loops_around(skip).first_where(each => assignments.any(at => each.has(at)))
  if not @counts_passes(counted, assignments.filter(at => counted.has(at))) { return none }

  // An inner loop's count that's never started again marks the first record of all.
  if assignments.all(at => @counts_up(at)) { @pass.loops_around(skip).last() } else { counted }
}

fn Intent.counts_passes(self, counted: Loop, assignments: [Int]) -> Bool {
  if assignments.all(at => @takes_index(at)) {
    return @pass.loops_around(assignments[0])[0] == counted
  }

  is_uncounted = @pass.following(counted.start, at => assignments.has(at) or not counted.has(at))
  assignments.all(at => @counts_up(at)) and not is_uncounted[counted.end]
}

fn Intent.counts_up(self, assignment: Int) -> Bool {
  @pass.steps[assignment].action is :assigns(counter, value) and updates.goes_up(value, counter)
}

// Whether an assignment is to `i`, and not to `t`, in `for i, t in enumerate(tenants)`.
fn Intent.takes_index(self, assignment: Int) -> Bool {
  fetch = @pass.steps[..assignment].find_last_where(step => step.action is :decides(:has_item, _))
    else return false
  @pass.steps[fetch..assignment].all(step => step.action is not :assigns(_, _))
    and expressions.dotted_names(@inputs.resolve(@pass, assignment))
      .any(name => name is "enumerate" | "range")
}
