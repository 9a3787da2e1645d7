// Recognizes the ways in which people carry a value on purpose.
import ./carry { Carried }
import ./expressions
import ./flow { Loop }
import ./inputs { Inputs }
import ./pass { Pass }
import ./places
import ./rules
import ./search { Search, Walk }
import ./syntax { Expr }
import ./updates
import ./verdict { Role }

pub type Intent {
  pub readonly pass: read Pass,
  search: read Search,
  inputs: Inputs,
  assigned: Map<Text, List<Int>>,
  carried: Set<Text>,

  // For each step, the loop's own variables that its expression is made from.
  behind: List<Set<Text>>,

  // The sums and copies of each balance that's kept under two names.
  balances: Set<Int> = Set(),

  // For each total and best-so-far, the steps that build it up.
  builders: Map<Text, List<Int>> = Map(),
}
  // No addition is overlooked.
  claim @behind.size == @pass.steps.size and every at, step in @pass.steps {
    if step.action is :assigns(name, _) and rules.adds_to(step, name) {
      @behind[at].has(name) and @assigned.has(name) and @assigned[name].has(at)
    }
  }

pub spec fn Intent.has_builders(self, variable: Str) -> Bool { @builders.has(variable) }

pub fn Intent.of(search: Search, carried: [Carried]) -> Intent {
  claim result.pass.steps == search.pass.steps
  claim every each in carried {
    if rules.is_plain_total(search.pass.steps, each.variable) { result.has_builders(each.variable) }
  }

  pass = search.pass
  variables = carried.map(each => each.variable)
  inputs = Inputs.of(pass, variables)
  assigned = pass.assignments()
  behind =
    List.filled_by(pass.steps.size, at => inputs.behind(at).filter(name => assigned.has(name)))
  var intent = Intent { pass, search, inputs, assigned, behind, carried: Set.of(variables) }
  intent.balances = Set.of(variables.flat_map(opening => intent.balance_handed_to(opening)))

  for each in carried {
    for at, holds_old_value in intent.holding_old_value(each.variable) {
      if intent.builds_on(each.variable, at, holds_old_value) {
        intent.builders.get_or_insert(each.variable, []).push(at)
      }
    }
  }

  intent
}

// Whether an assignment's value is made from the variable's old one.
pub fn Intent.is_update(self, variable: Str, assignment: Int) -> Bool {
  @behind[assignment].has(variable)
}

fn Intent.varies(self, at: Int) -> Bool { not @behind[at].is_empty() }

// How many of the loop's own variables are behind a step. A part and its holders count as one.
fn Intent.count_behind(self, at: Int) -> Int {
  holders = Set.of(@behind[at].keys().flat_map(name => places.holders(name)))
  @behind[at].count(name => not holders.has(name))
}

// Whether a branch tests nothing that the loop assigns.
pub fn Intent.is_steady_test(self, branch: Int) -> Bool {
  @pass.steps[branch].action is :decides(:is_true(_), _) and not @varies(branch)
}

// What an assignment is for, if its value or the conditions around it show that it's meant to last.
pub fn Intent.role(self, variable: Str, assignment: Int) -> Role? {
  claim result != :gets_skipped

  // `total += rent` adds, unless every pass that makes it also replaces the total.
  claim if rules.builds_up(@pass.steps, assignment, variable) { result == :adds }
  claim if @has_builders(variable)
      and rules.is_only_added_to_or_zeroed(@pass.steps, variable)
      and rules.assigns(@pass.steps[assignment], variable) {
    result is not none
  }

  if @building_role(variable, assignment) is some(role) { return role }
  if not @is_restart(variable, assignment) { return none }

  // A list that's filled in place is a total too, and has no other assignment to say so.
  is_filled = not @builders[variable].any(at => @pass.overwrites(at, variable))
  if is_filled and not @always_puts_back(variable, assignment) { return :adds }

  // Starting again from a record's amount carries that amount, even if nothing else does.
  if @varies(assignment) { :remembers } else { :restarts }
}

// Whether an assignment puts a holder back as the loop found it, and nothing that's added to that
// can last to the end of a pass.
fn Intent.always_puts_back(self, variable: Str, assignment: Int) -> Bool {
  is_as_above = @is_reset(assignment)
    or (expressions.is_zero(@inputs.resolve(@pass, assignment))
      and @pass.begins_with(variable, expressions.is_zero))
  is_as_above
    and not (any at, step in @pass.steps {
      step.action is :changes(name, true)
        and name == variable
        and @holding_value(variable, at)[@pass.end()]
    })
}

fn Intent.building_role(self, variable: Str, assignment: Int) -> Role? {
  claim result != :gets_skipped
  claim if rules.adds_to(@pass.steps[assignment], variable) { result is not none }
  claim if rules.builds_up(@pass.steps, assignment, variable) { result == :adds }

  if @pass.overwrites(assignment, variable) and @balances.has(assignment) { return :adds }
  if @is_update(variable, assignment) { return @update_role(variable, assignment) }

  // A constant, such as `is_record = True`, says something about this pass, whatever it's under.
  if not @varies(assignment) { return none }

  skips = @deciding_skips(assignment)
  for skip in reverse skips {
    if @keepers_of_best(skip).any(at => @moves_with(assignment, skips, at)) { return :keeps_best }
  }

  none
}

// The branches that would skip an assignment if each saved condition were written in its `if`.
fn Intent.deciding_skips(self, assignment: Int) -> List<Int> {
  @pass.skips(assignment).flat_map(skip => @inputs.deciders(@pass, skip))
}

// Flags the steps at which the variable may still include an earlier pass's value. After
// `fee = t.fee`, it doesn't, so `fee += tax` is no running total.
fn Intent.holding_old_value(self, variable: Str) -> List<Bool> { @holding_value(variable, 0) }

fn Intent.holding_value(self, variable: Str, from: Int) -> List<Bool> {
  claim result.size == @pass.steps.size
  claim every at, holds in result {
    if from == 0 and rules.builds_up(@pass.steps, at, variable) { holds }
  }

  claim if rules.builds_up(@pass.steps, from, variable) { result[@pass.end()] }

  holding =
    @pass.following(from, at => @pass.overwrites(at, variable) and not @is_update(variable, at))
  proof rules.holds_along_paths(@pass.steps, variable, holding)
  holding
}

fn Intent.update_role(self, variable: Str, assignment: Int) -> Role {
  if not @holding_old_value(variable)[assignment] { return :remembers }

  // `min(fee, cap)` builds nothing up, but `min(low, rent)` does if each pass has its own rent.
  value = @inputs.resolve(@pass, assignment)
  is_alone =
    expressions.dotted_names(value).all(name => name == variable or not @assigned.has(name))
  if is_alone and updates.only_tidies(value, variable) { return :remembers }
  updates.role(value, variable)
}

fn Intent.builds_on(self, variable: Str, at: Int, holds_old_value: Bool) -> Bool {
  match @pass.steps[at].action {
    :assigns(name, _) =>
      name == variable and @building_role(variable, at) is some(:adds | :keeps_best)
    :changes(name, is_addition) => name == variable and is_addition and holds_old_value
    else => false
  }
}

// If a variable carries a balance, returns steps such as `closing = opening + rent` and
// `opening = closing`.
fn Intent.balance_handed_to(self, opening: Str) -> List<Int> {
  [closing, ..] = @assigned[opening].filter_map(at => @copied_by(at)) else return []
  closings = @assigned.get(closing) else return []
  copies = @assigned[opening].filter(at => @copied_by(at) == closing)
  sums = closings.filter(sum => {
    @inputs.old_read_behind(@pass, sum, opening) is not none
      and copies.any(at => @holding_value(closing, sum)[at])
  })

  is_built_on = sums.any(at => updates.adds_onto(@inputs.resolve(@pass, at), opening))

  // A pass that skips the sum is only right if both names have the same amount as it begins.
  stay_in_step = is_built_on
    and sums.all(sum => not @pass.following(sum, at => copies.has(at))[@pass.end()])
    and @assigned[opening].all(
      at => copies.has(at)
        or closings.any(other => not sums.has(other) and @pass.skips(other) == @pass.skips(at))
    )
  if stay_in_step { sums + copies } else { [] }
}

fn Intent.copied_by(self, assignment: Int) -> Text? {
  :assigns(copy_name, value) = @pass.steps[assignment].action else return none
  if value.form is :variable(name) and name != copy_name { name } else { none }
}

// Whether something that's added to the variable can last to the end of the pass.
pub fn Intent.accumulates(self, variable: Str) -> Bool {
  claim if rules.is_plain_total(@pass.steps, variable) { result }

  @assigned[variable].any(
    at => @role(variable, at) == :adds and @holding_value(variable, at)[@pass.end()]
  )
}

// Whether an assignment puts back the value that the loop began with.
pub fn Intent.is_reset(self, assignment: Int) -> Bool {
  not @varies(assignment) and @pass.restores(assignment)
}

// Whether an assignment gives a total or a best-so-far its starting value.
fn Intent.is_restart(self, variable: Str, assignment: Int) -> Bool {
  builders = @builders.get(variable) else return false
  value = @inputs.resolve(@pass, assignment)
  if expressions.is_zero(value) or @is_reset(assignment) { return true }

  @is_fresh_start(variable, assignment, builders) or @is_first_term(variable, assignment, builders)
}

// Whether an assignment is made for the first record or a new group, or because of the total
// itself.
fn Intent.is_fresh_start(self, variable: Str, assignment: Int, builders: [Int]) -> Bool {
  skips = @pass.skips(assignment)
  keepers = @keepers_of_keys(skips)
  reasons = skips.filter(
    skip => keepers.any(at => @tests_kept(skip, at))
      or @behind[skip].has(variable)
      or @is_past_first_pass(skip)
  )
  if reasons.is_empty() { return false }

  possible = @search.from([Walk {}], _ => false)
  if reasons.all(skip => not possible.has(skip) or @pass.reads_after(skip, variable).is_empty()) {
    return false
  }

  // Any other condition has to leave the record out of the total too.
  builders.all(at => {
    is_ahead = @pass.approaching(at)
    skips.all(skip => reasons.has(skip) or not is_ahead[skip])
  })
}

// Whether an assignment is made in place of adding, as with `if late: run += 1` and
// `else: run = 1`.
fn Intent.is_first_term(self, variable: Str, assignment: Int, builders: [Int]) -> Bool {
  is_later = @pass.following(assignment, _ => false)
  if builders.any(at => is_later[at]) { return false }
  if @inputs.resolve(@pass, assignment).form is :constant("1", _) { return true }
  if not @varies(assignment) { return false }

  // A pass that neither adds nor starts over would use another record's amount just as it was left.
  untouched = @search.from([Walk {}], at => @pass.overwrites(at, variable) or builders.has(at))
  has_its_value = @holding_value(variable, assignment)
  not @pass.unassigned_reads(variable).any(at => has_its_value[at] and untouched.has(at))
}

// The branches that skip an assignment for no reason that would make the old value right. A record
// with the same key as the last can share what was looked up, but one whose key isn't tested can't.
pub fn Intent.unexplained_skips(self, variable: Str, assignment: Int) -> List<Int> {
  skips = @pass.skips(assignment)
  keepers =
    @keepers_of_keys(skips).filter(at => @varies(assignment) and @moves_with(assignment, skips, at))
  skips.filter(
    skip => not keepers.any(at => @tests_kept(skip, at))
      and @inner_loop_past_first(skip) is none
      and not @is_already_set_up(variable, assignment, skip)
  )
}

// The steps that a pass can't take after a branch, as long as it skips an assignment that's under
// an inner loop's `if i == 0`. Unless the branch is in that loop, the loop begins with its first
// pass.
pub fn Intent.ruled_out_by(self, branch: Int, assignment: Int) -> List<Int> {
  @pass.skips(assignment).filter(skip => {
    @inner_loop_past_first(skip) is some(inner)
      and not @pass.following(branch, at => at <= inner.start)[inner.end]
  })
}

// Whether a branch skips an assignment only because that's meant to run once.
fn Intent.is_already_set_up(self, variable: Str, assignment: Int, skip: Int) -> Bool {
  is_for_first_record = @varies(assignment) and @is_past_first_pass(skip)

  // `if db is None: db = connect()` is set up once, but `if rate is None: rate = t.rate` on its own
  // gives everyone the first tenant's rate.
  tests_only_itself = @count_behind(skip) == 1 and @behind[skip].has(variable)
  span = @pass.steps[assignment].span
  has_another_source = @assigned[variable].any(at => @pass.steps[at].span != span)
  is_lazy = tests_only_itself and (not @varies(assignment) or has_another_source)
  (is_for_first_record or is_lazy) and not @is_also_up_to_record(variable, assignment, skip)
}

// Whether a record can cause an assignment by itself, as in `if t.space or first`.
fn Intent.is_also_up_to_record(self, variable: Str, assignment: Int, skip: Int) -> Bool {
  // A while loop's own counter can be behind any test, as it is behind `rows[i].space`.
  if @loop_past_first(skip) is not none and @behind[skip].any(name => @carried.has(name)) {
    return @pass.following(0, at => @is_due(variable, at, @behind[skip]))[assignment]
  }

  @pass.following(0, at => {
    @pass.steps[at].action is :decides(_, _)
      and @behind[at].any(name => @carried.has(name) or @behind[skip].has(name))
  })[assignment]
}

// Whether a branch is the side that's taken on the first pass, for a new key or for no value yet.
fn Intent.is_due(self, variable: Str, branch: Int, counters: Set<Text>) -> Bool {
  other = @pass.other_side(branch) else return false
  @is_past_first_pass(other)
    or @unchanged_keys(other).any(key => not counters.has(key))
    or @pass.finds_empty(branch, variable)
}

// Whether a branch is the side of `if first` or `if index == 0` that every later pass takes.
fn Intent.is_past_first_pass(self, skip: Int) -> Bool {
  :decides(:is_true(condition), answer) = @pass.steps[skip].action else return false
  if condition.form is :variable(flag) {
    return @carried.has(flag) and @is_flipped_for_good(flag, answer, skip)
  }

  @loop_past_first(skip)?.start == 0
}

fn Intent.inner_loop_past_first(self, skip: Int) -> Loop? {
  counted = try @loop_past_first(skip)
  if counted.start > 0 { counted } else { none }
}

// Given the side of `if index == 0` that later passes take, returns the loop whose passes those
// are.
fn Intent.loop_past_first(self, skip: Int) -> Loop? {
  :decides(:is_true(condition), answer) = @pass.steps[skip].action else return none
  :comparison(operator, [left, right]) = condition.form else return none
  (:variable(index), :constant("0" | "1", _)) = (left.form, right.form) else return none
  ("Eq", false) | ("NotEq" | "Gt", true) = (operator[..], answer) else return none

  assignments = try @assigned.get(index)
  counted = try @pass.loops_around(skip).first_where(each => assignments.any(at => each.has(at)))
  if not @counts_passes(counted, assignments.filter(at => counted.has(at))) { return none }

  // An inner loop's count that's never started again marks the first record of all.
  if assignments.all(at => @counts_up(at)) { @pass.loops_around(skip).last() } else { counted }
}

fn Intent.counts_passes(self, counted: Loop, assignments: [Int]) -> Bool {
  if assignments.all(at => @takes_index(at)) {
    return @pass.loops_around(assignments[0])[0] == counted
  }

  is_uncounted = @pass.following(counted.start, at => assignments.has(at) or not counted.has(at))
  assignments.all(at => @counts_up(at)) and not is_uncounted[counted.end]
}

fn Intent.counts_up(self, assignment: Int) -> Bool {
  @pass.steps[assignment].action is :assigns(counter, value) and updates.goes_up(value, counter)
}

// Whether a flag is only given the answer that takes a branch, and is given it elsewhere than
// there.
fn Intent.is_flipped_for_good(self, flag: Str, answer: Bool, branch: Int) -> Bool {
  assignments = @assigned[flag]
  if assignments.any(at => expressions.fixed_truth(@inputs.resolve(@pass, at)) != answer) {
    return false
  }

  is_elsewhere = @pass.following(0, at => at == branch)
  assignments.any(at => is_elsewhere[at])
}

// Whether an assignment is to `i`, and not to `t`, in `for i, t in enumerate(tenants)`.
fn Intent.takes_index(self, assignment: Int) -> Bool {
  fetch = @pass.steps[..assignment].find_last_where(step => step.action is :decides(:has_item, _))
    else return false
  @pass.steps[fetch..assignment].all(step => step.action is not :assigns(_, _))
    and expressions.dotted_names(@inputs.resolve(@pass, assignment))
      .any(name => name is "enumerate" | "range")
}

// The variables whose value from an earlier pass a test weighs against something from this pass.
fn Intent.weighed_by(self, branch: Int) -> List<Text> {
  if @count_behind(@inputs.origin(@pass, branch)) < 2 { return [] }
  @behind[branch].keys()
    .filter(name => @carried.has(name) and @inputs.old_read_behind(@pass, branch, name) is not none)
}

// Given a branch on which a record fails to beat the best so far, returns the assignments that keep
// that best. For any other branch, there are none.
fn Intent.keepers_of_best(self, skip: Int) -> List<Int> {
  if @pass.steps[skip].action is not :decides(:is_true(_), _) { return [] }
  match expressions.without_negation(@inputs.resolve(@pass, skip)).form {
    :comparison(operator, _) if expressions.is_ordering(operator) => @weighed_by(skip)
      .flat_map(best => {
        @assigned[best].filter(at => if @is_update(best, at) {
          @update_role(best, at) == :keeps_best
        } else {
          @is_chosen_at(skip, at)
        })
      })
    :call(_, arguments, ..) => @weighed_by(skip)
      .flat_map(best => @assigned[best].filter(at => @stores_rival(arguments, at)))
      .filter(at => @is_chosen_at(skip, at))
    else => []
  }
}

fn Intent.is_chosen_at(self, skip: Int, assignment: Int) -> Bool {
  @varies(assignment) and @deciding_skips(assignment).has(skip)
}

// Whether a call such as `better(t, best)` is given both an assignment's variable and its value.
fn Intent.stores_rival(self, arguments: [Expr], assignment: Int) -> Bool {
  :assigns(best, value) = @pass.steps[assignment].action else return false
  key = expressions.stable_key(value) else return false
  given =
    arguments.first_where(each => each.form is :variable(name) and name == best) else return false
  if @is_update(best, assignment)
      or not arguments.any(each => expressions.stable_key(each) == key) {
    return false
  }

  called =
    @pass.steps[..assignment].find_last_where(step => step.span == given.span) else return false
  names = expressions.dotted_names(value)
  not @pass.steps[called..assignment].any(step => match step.action {
    :assigns(name, _) => names.has(name)
    :changes(name, _) => names.has(name) and value.form is not :variable(_)
    else => false
  })
}

// The same for the branches on which a record has the same key as the one before it.
fn Intent.keepers_of_keys(self, skips: [Int]) -> List<Int> {
  keys = Set.of(skips.flat_map(skip => @unchanged_keys(skip))).into_list()
  keys.flat_map(key => @assigned[key].filter(at => @varies(at) and not @is_update(key, at)))
}

fn Intent.unchanged_keys(self, skip: Int) -> List<Text> {
  :decides(:is_true(_), answer) = @pass.steps[skip].action else return []
  :comparison(operator, _) = @inputs.resolve(@pass, skip).form else return []
  ("Eq" | "Is", true) | ("NotEq" | "IsNot", false) = (operator[..], answer) else return []

  // A key is compared and then replaced. A rate that's looked up and then compared is no key.
  @weighed_by(skip).filter(key => {
    @inputs.old_read_behind(@pass, skip, key) is some(read) and @assigned[key].any(at => at > read)
  })
}

// Whether an assignment with these skips is made whenever the kept best or key changes. One with a
// further condition of its own can still leak, and so can `usage = t.value - last`, which is only
// true of this record.
fn Intent.moves_with(self, assignment: Int, skips: [Int], keeper: Int) -> Bool {
  shared = @pass.skips(keeper).flat_map(skip => [skip] + @inputs.deciders(@pass, skip))
  skips.all(skip => shared.has(skip) or @tests_kept(skip, keeper))
    and not @inputs.is_measured_from(@pass, assignment, @kept_by(keeper))
}

fn Intent.tests_kept(self, skip: Int, keeper: Int) -> Bool { @behind[skip].has(@kept_by(keeper)) }

fn Intent.kept_by(self, keeper: Int) -> Str {
  :assigns(kept, _) = @pass.steps[keeper].action else panic("a keeper is an assignment")
  kept
}
