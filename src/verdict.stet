// Decides what a carried variable is, from what each of its assignments in the loop does.

pub type Role =
  | adds          // `total += rent`
  | keeps_best    // `if rent > highest: highest = rent`
  | remembers     // `previous = tenant`
  | restarts      // `if is_new_building: total = 0`
  | resets        // `fee = 0`, once the fee has been used
  | gets_skipped  // `if space: fee = 50`, where a pass that skips it reads an older value

pub table Kind  | label: Str {
  running_total | "running total"
  previous_item | "remembered previous item"
  best_so_far   | "best-so-far"
  likely_leak   | "likely leak"
  accepted      | "accepted"  // a leak whose assignment has a mark
}

// Returns none for a variable that's only ever put back as it was, since that carries no record's
// value.
pub fn kind_of(roles: [Role]) -> Kind? {
  // A plain running total is called one, and so never a leak.
  claim if roles.has(:adds) and roles.all(role => role is :adds | :restarts | :resets) {
    result == :running_total
  }

  // Nothing else that's done with a variable, such as adding tax to it, can hide a leak.
  claim (result == :likely_leak) == roles.has(:gets_skipped)
  claim result != :accepted

  if roles.has(:gets_skipped) { return :likely_leak }
  if roles.has(:adds) { return :running_total }
  if roles.has(:keeps_best) { return :best_so_far }
  if roles.has(:remembers) { :previous_item } else { none }
}
