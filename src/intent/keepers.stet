// What bests and keys have in common. A keeper is an assignment that keeps either of them.
part of intent

// The variables whose value from an earlier pass a test weighs against something from this pass.
fn Intent.weighed_by(self, branch: Int) -> List<Text> {
  if @count_behind(@inputs.origin(@pass, branch)) < 2 { return [] }
  @behind[branch].keys()
    .filter(name => @carried.has(name) and @inputs.old_read_behind(@pass, branch, name) is not none)
}

// Whether an assignment with these skips is made whenever the kept best or key changes. One with a
// further condition of its own can still leak, and so can `usage = t.value - last`, which is only
// true of this record.
fn Intent.moves_with(self, assignment: Int, skips: [Int], keeper: Int) -> Bool {
  shared = @pass.skips(keeper).flat_map(skip => [skip] + @inputs.deciders(@pass, skip))
  skips.all(skip => shared.has(skip) or @tests_kept(skip, keeper))
    and not @inputs.is_measured_from(@pass, assignment, @kept_by(keeper))
}

fn Intent.tests_kept(self, skip: Int, keeper: Int) -> Bool { @behind[skip].has(@kept_by(keeper)) }

fn Intent.kept_by(self, keeper: Int) -> Str {
  :assigns(kept, _) = @pass.steps[keeper].action else panic("a keeper is an assignment")
  kept
}
