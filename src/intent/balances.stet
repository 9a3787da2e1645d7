// A balance is a total that's kept under two names.
part of intent

// If a variable carries a balance, returns steps such as `closing = opening + rent` and
// `opening = closing`.
fn Intent.balance_handed_to(self, opening: Str) -> List<Int> {
  [closing, ..] = @assigned[opening].filter_map(at => @copied_by(at)) else return []
  closings = @assigned.get(closing) else return []
  copies = @assigned[opening].filter(at => @copied_by(at) == closing)
  sums = closings.filter(sum => {
    @inputs.old_read_behind(@pass, sum, opening) is not none
      and copies.any(at => @holding_value(closing, sum)[at])
  })

  is_built_on = sums.any(at => updates.adds_onto(@inputs.resolve(@pass, at), opening))

  // A pass that skips the sum is only right if both names have the same amount as it begins.
  stay_in_step = is_built_on
    and sums.all(sum => not @pass.following(sum, at => copies.has(at))[@pass.end()])
    and @assigned[opening].all(
      at => copies.has(at)
        or closings.any(other => not sums.has(other) and @pass.skips(other) == @pass.skips(at))
    )
  if stay_in_step { sums + copies } else { [] }
}

fn Intent.copied_by(self, assignment: Int) -> Text? {
  :assigns(copy_name, value) = @pass.steps[assignment].action else return none
  if value.form is :variable(name) and name != copy_name { name } else { none }
}
