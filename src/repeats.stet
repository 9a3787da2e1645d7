// The same assignment can be found several times: by each loop around it, in each copy of a
// `finally`, and at each call of its helper. This keeps the first of those.
import ./findings { Finding }
import ./syntax { written_name }

pub fn without_repeats(take found: List<Finding>) -> List<Finding> {
  claim every finding in result { (old found).has(finding) }

  var told = Told {}
  found.retain(each => told.is_for_another_holder(each) or told.add(each))
  found
}

// An assignment in the script, as one loop sees it. A part is told by its start alone, since a
// helper has its own name for the holder.
data Sighting { variable: Text, start: Size, is_leak: Bool, loop_line: Int }

fn Sighting.of(finding: Finding) -> Sighting {
  Sighting {
    variable: if finding.spelling is none { written_name(finding.variable) } else { "" },
    start: finding.assignment.start,
    is_leak: finding.is_leak(),
    loop_line: finding.loop_line,
  }
}

type Told {
  kept: Set<Sighting> = Set(),
  covered: Set<Sighting> = Set(),  // those, and each kept leak as its inner loops would see it
  calls: Set<(Sighting, Size)> = Set(),  // the followed calls in which each has come up so far
}

// A helper that's given two holders assigns two parts with the one line. So once a part is kept,
// it's kept again the first time that it comes up in any other call.
fn Told.is_for_another_holder(edit self, finding: Finding) -> Bool {
  own = Sighting.of(finding)
  is_new_call = @calls.add((own, finding.assignment.call))
  finding.spelling is not none and is_new_call and @kept.has(own)
}

// Returns false for a repeat. A total is told for each loop that it spans. A leak is told for just
// one, even if another is in a helper, so it's a repeat if an outer or an inner loop has told it.
fn Told.add(edit self, finding: Finding) -> Bool {
  own = Sighting.of(finding)
  with_inner: List<Sighting> = if finding.is_leak() {
    finding.nest.map(loop_line => Sighting { ..own, loop_line })
  } else {
    [own]
  }

  if @covered.has(own) or with_inner.any(each => @kept.has(each)) { return false }
  @covered.extend(with_inner)
  @kept.add(own)
}
