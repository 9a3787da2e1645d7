// A key is kept so that the next record's can be compared with it, as in `if t.lot != lot`.
part of intent

// Of some branches, takes those on which a record has the same key as the one before it, and
// returns the assignments that keep those keys.
fn Intent.keepers_of_keys(self, skips: [Int]) -> List<Int> {
  keys = Set.of(skips.flat_map(skip => @unchanged_keys(skip))).into_list()
  keys.flat_map(key => @assigned[key].filter(at => @varies(at) and not @is_update(key, at)))
}

// The keys that a branch finds to be the same as they were for the record before.
fn Intent.unchanged_keys(self, skip: Int) -> List<Text> {
  :decides(:is_true(_), answer) = @pass.steps[skip].action else return []
  :comparison(operator, _) = @inputs.resolve(@pass, skip).form else return []
  ("Eq" | "Is", true) | ("NotEq" | "IsNot", false) = (operator[..], answer) else return []

  // A key is compared and then replaced. A rate that's looked up and then compared is no key.
  @weighed_by(skip).filter(key => {
    @inputs.old_read_behind(@pass, skip, key) is some(read) and @assigned[key].any(at => at > read)
  })
}
