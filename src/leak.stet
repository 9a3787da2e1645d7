// Looks for a pass that skips an assignment, and goes on to read an earlier pass's value instead.
import ./carry { Carried, Tracer }
import ./intent { Intent }
import ./pass { Pass }
import ./rules
import ./witness { Carry }

// In the carry's second pass, `branch` turns away from the assignment `skipped`. That's the carry's
// own assignment, unless the variable is used again for something else later in the pass.
pub data Leak { carry: Carry, skipped: Int, branch: Int }

// Whether the second pass takes the branch, where only the other side could have led to the
// assignment.
fn Leak.takes_skipping_branch(self, pass: Pass, variable: Str) -> Bool {
  claim if result { rules.skips(pass.steps, @branch, @skipped) }

  at = @carry.second.find(@branch) else return false
  if at == 0 or pass.steps[@branch].action is not :decides(_, _) { return false }

  is_ahead = pass.following(@branch, step => step < @branch)
  if @skipped <= @branch or is_ahead[@skipped] { return false }

  sides = pass.steps[@carry.second[at - 1]].next
  witness.assigns(pass.steps[@skipped], variable)
    and sides.any(side => side != @branch and pass.following(side, _ => false)[@skipped])
}

// The branches in `excused` may skip the assignment without making it a leak.
pub fn Leak.find(
  tracer: Tracer,
  intent: Intent,
  carried: Carried,
  skipped: Int,
  excused: [Int],
) -> Leak? {
  claim if result is some(leak) { rules.is_leak(tracer.pass().steps, leak, carried.variable) }

  if find_from(tracer, intent, carried, skipped, skipped, excused) is some(leak) { return leak }
  if carried.carry_from(skipped) is not none { return none }

  for source in carried.carries.map(each => each.assignment) {
    if intent.role(carried.variable, source) is not none { continue }
    if find_from(tracer, intent, carried, source, skipped, excused) is some(leak) { return leak }
  }

  none
}

fn find_from(
  tracer: Tracer,
  intent: Intent,
  carried: Carried,
  source: Int,
  skipped: Int,
  excused: [Int],
) -> Leak? {
  claim if result is some(leak) { rules.is_leak(tracer.pass().steps, leak, carried.variable) }

  pass = tracer.pass()
  variable = carried.variable

  // A value that its own pass never reads can only have been stored for a later one.
  if pass.reads_after(source, variable).is_empty() { return none }

  // A fee lives on through `fee += tax`. But what gets past `if found: break` is no record's value.
  is_empty = pass.assigns_empty(source)
  stale = tracer.next_pass(variable, source, at => if pass.overwrites(at, variable) {
    not intent.is_update(variable, at)
  } else {
    not is_empty and pass.finds_empty(at, variable)
  })

  reads = exposed_reads(pass, variable, source, skipped).filter(at => stale.has(at))
  if reads.is_empty() { return none }

  for branch in clearest_first(pass, intent.unexplained_skips(variable, skipped)) {
    if not stale.has(branch) or excused.has(branch) { continue }
    ruled_out = intent.ruled_out_by(branch, skipped)
    if not ruled_out.is_empty()
        and not pass.following(
          0,
          at => pass.overwrites(at, variable) or ruled_out.has(at),
        )[branch] {
      continue
    }

    onward = tracer.search.from(
      stale.walks_to(branch),
      at => pass.overwrites(at, variable) or ruled_out.has(at),
    )
    read = reads.first_where(at => onward.has(at)) else continue
    carry = Carry.checked(pass.steps, variable, source, onward.walks_to(read)[0].steps)
    leak = Leak { carry, skipped, branch }
    if not leak.takes_skipping_branch(pass, variable) { panic("a leak's branch skips nothing") }
    return leak
  }

  none
}

// The reads that go wrong if an assignment is skipped, beginning with those that it feeds. A read
// that comes before the assignment is left out, since it's meant to see the pass before.
fn exposed_reads(pass: Pass, variable: Str, source: Int, skipped: Int) -> List<Int> {
  var reads = pass.reads_after(skipped, variable)
  if source == skipped { reads += pass.unassigned_reads(variable) }

  // Reads are compared by their place in the script, since one in a `finally` has several steps.
  is_approaching = pass.approaching(skipped)
  earlier = Set.of(
    pass.unassigned_reads(variable).filter(at => is_approaching[at]).map(at => pass.steps[at].span)
  )
  reads.filter(at => not earlier.has(pass.steps[at].span))
}

// The nearest branch explains a leak best, and one that's written out does so better than an
// exception.
fn clearest_first(pass: Pass, branches: [Int]) -> List<Int> {
  branches.sorted_by(
    at => (pass.steps[at].action is :decides(:raises, true) | :decides(:is_caught(..), _), -at)
  )
}
