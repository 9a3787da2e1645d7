// Recognizes the ways in which people carry a value on purpose. This file gives each assignment
// its role, and each of the ways has a part of its own.
part intent/totals, intent/balances, intent/first_passes, intent/bests, intent/keys, intent/keepers

import ./carry { Carried }
import ./expressions
import ./flow { Loop }
import ./inputs { Inputs }
import ./pass { Pass }
import ./places
import ./rules
import ./search { Search, Walk }
import ./syntax { Expr }
import ./updates
import ./verdict { Role }

pub type Intent {
  pub readonly pass: read Pass,
  search: read Search,
  inputs: Inputs,
  assigned: Map<Text, List<Int>>,
  carried: Set<Text>,

  // For each step, the loop's own variables that its expression is made from.
  behind: List<Set<Text>>,

  // The sums and copies of each balance that's kept under two names.
  balances: Set<Int> = Set(),

  // For each total and best-so-far, the steps that build it up.
  builders: Map<Text, List<Int>> = Map(),
}
  // No addition is overlooked.
  claim @behind.size == @pass.steps.size and every at, step in @pass.steps {
    if step.action is :assigns(name, _) and rules.adds_to(step, name) {
      @behind[at].has(name) and @assigned.has(name) and @assigned[name].has(at)
    }
  }

pub spec fn Intent.has_builders(self, variable: Str) -> Bool { @builders.has(variable) }

pub fn Intent.of(search: Search, carried: [Carried]) -> Intent {
  claim result.pass.steps == search.pass.steps
  claim every each in carried {
    if rules.is_plain_total(search.pass.steps, each.variable) { result.has_builders(each.variable) }
  }

  pass = search.pass
  variables = carried.map(each => each.variable)
  inputs = Inputs.of(pass, variables)
  assigned = pass.assignments()
  behind =
    List.filled_by(pass.steps.size, at => inputs.behind(at).filter(name => assigned.has(name)))
  var intent = Intent { pass, search, inputs, assigned, behind, carried: Set.of(variables) }
  intent.balances = Set.of(variables.flat_map(opening => intent.balance_handed_to(opening)))

  for each in carried {
    for at, holds_old_value in intent.holding_old_value(each.variable) {
      if intent.builds_on(each.variable, at, holds_old_value) {
        intent.builders.get_or_insert(each.variable, []).push(at)
      }
    }
  }

  intent
}

// What an assignment is for, if its value or the conditions around it show that it's meant to last.
pub fn Intent.role(self, variable: Str, assignment: Int) -> Role? {
  claim result != :gets_skipped

  // `total += rent` adds, unless every pass that makes it also replaces the total.
  claim if rules.builds_up(@pass.steps, assignment, variable) { result == :adds }
  claim if @has_builders(variable)
      and rules.is_only_added_to_or_zeroed(@pass.steps, variable)
      and rules.assigns(@pass.steps[assignment], variable) {
    result is not none
  }

  if @building_role(variable, assignment) is some(role) { return role }
  if not @is_restart(variable, assignment) { return none }

  // A list that's filled in place is a total too, and has no other assignment to say so.
  is_filled = not @builders[variable].any(at => @pass.overwrites(at, variable))
  if is_filled and not @always_puts_back(variable, assignment) { return :adds }

  // Starting again from a record's amount carries that amount, even if nothing else does.
  if @varies(assignment) { :remembers } else { :restarts }
}

fn Intent.building_role(self, variable: Str, assignment: Int) -> Role? {
  claim result != :gets_skipped
  claim if rules.adds_to(@pass.steps[assignment], variable) { result is not none }
  claim if rules.builds_up(@pass.steps, assignment, variable) { result == :adds }

  if @pass.overwrites(assignment, variable) and @balances.has(assignment) { return :adds }
  if @is_update(variable, assignment) { return @update_role(variable, assignment) }

  // A constant, such as `is_record = True`, says something about this pass, whatever it's under.
  if not @varies(assignment) { return none }

  skips = @deciding_skips(assignment)
  for skip in reverse skips {
    if @keepers_of_best(skip).any(at => @moves_with(assignment, skips, at)) { return :keeps_best }
  }

  none
}

fn Intent.update_role(self, variable: Str, assignment: Int) -> Role {
  if not @holding_old_value(variable)[assignment] { return :remembers }

  // `min(fee, cap)` builds nothing up, but `min(low, rent)` does if each pass has its own rent.
  value = @inputs.resolve(@pass, assignment)
  is_alone =
    expressions.dotted_names(value).all(name => name == variable or not @assigned.has(name))
  if is_alone and updates.only_tidies(value, variable) { return :remembers }
  updates.role(value, variable)
}

fn Intent.builds_on(self, variable: Str, at: Int, holds_old_value: Bool) -> Bool {
  match @pass.steps[at].action {
    :assigns(name, _) =>
      name == variable and @building_role(variable, at) is some(:adds | :keeps_best)
    :changes(name, is_addition) => name == variable and is_addition and holds_old_value
    else => false
  }
}

// The branches that skip an assignment for no reason that would make the old value right. A record
// with the same key as the last can share what was looked up, but one whose key isn't tested can't.
pub fn Intent.unexplained_skips(self, variable: Str, assignment: Int) -> List<Int> {
  skips = @pass.skips(assignment)
  keepers =
    @keepers_of_keys(skips).filter(at => @varies(assignment) and @moves_with(assignment, skips, at))
  skips.filter(
    skip => not keepers.any(at => @tests_kept(skip, at))
      and @inner_loop_past_first(skip) is none
      and not @is_already_set_up(variable, assignment, skip)
  )
}

// Whether an assignment's value is made from the variable's old one.
pub fn Intent.is_update(self, variable: Str, assignment: Int) -> Bool {
  @behind[assignment].has(variable)
}

// Whether an assignment puts back the value that the loop began with.
pub fn Intent.is_reset(self, assignment: Int) -> Bool {
  not @varies(assignment) and @pass.restores(assignment)
}

fn Intent.varies(self, at: Int) -> Bool { not @behind[at].is_empty() }

// How many of the loop's own variables are behind a step. A part and its holders count as one.
fn Intent.count_behind(self, at: Int) -> Int {
  holders = Set.of(@behind[at].keys().flat_map(name => places.holders(name)))
  @behind[at].count(name => not holders.has(name))
}

// Whether a branch tests nothing that the loop assigns.
pub fn Intent.is_steady_test(self, branch: Int) -> Bool {
  @pass.steps[branch].action is :decides(:is_true(_), _) and not @varies(branch)
}

// Flags the steps at which the variable may still include an earlier pass's value. After
// `fee = t.fee`, it doesn't, so `fee += tax` is no running total.
fn Intent.holding_old_value(self, variable: Str) -> List<Bool> { @holding_value(variable, 0) }

fn Intent.holding_value(self, variable: Str, from: Int) -> List<Bool> {
  claim result.size == @pass.steps.size
  claim every at, holds in result {
    if from == 0 and rules.builds_up(@pass.steps, at, variable) { holds }
  }

  claim if rules.builds_up(@pass.steps, from, variable) { result[@pass.end()] }

  holding =
    @pass.following(from, at => @pass.overwrites(at, variable) and not @is_update(variable, at))
  proof rules.holds_along_paths(@pass.steps, variable, holding)
  holding
}
