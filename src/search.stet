// Searches a pass for paths that don't contradict themselves.
import ./facts { Fact, Tracker }
import ./pass { Pass }

// Each branch can double the sets of facts that reach a step. Past this many, only the facts that
// they share are kept. That may let an impossible path through, but never loses a possible one.
const max_visits_per_step = 16

// A path, which may run on from one pass into the next, and what's known at its end.
pub data Walk { steps: List<Int> = [0], facts: List<Fact> = [] }

pub type Search { pub readonly pass: Pass, tracker: Tracker }

pub fn Search.of(take pass: Pass, shared_names: Set<Text>) -> Search {
  Search { tracker: Tracker.of(pass, shared_names), pass }
}

pub fn Search.begin_next_pass(self, walk: Walk) -> Walk {
  Walk { steps: walk.steps + [0], facts: @tracker.lasting(walk.facts) }
}

// The places that some walks can go on to, and how they get there.
pub type Reach {
  starts: List<Walk>,
  visits: List<Visit> = [],
  current: List<List<Int>>,  // for each step, its visits that no other has made redundant
}

data Visit { step: Int, facts: List<Fact>, origin: Origin, bits: u64 = 0 }
type Origin = start(Int) | visit(Int)

pub fn Search.from(self, starts: [Walk], is_avoided: fn(Int) -> Bool) -> Reach {
  var reach = Reach { starts, current: List.filled(@pass.steps.size, List<Int>()) }

  // Taking the earliest step first lets both sides of a branch arrive before their join is left.
  var waiting = Heap<(Int, Int)>()
  for index, walk in starts {
    step = walk.steps[walk.steps.size - 1]
    if reach.add(Visit { step, facts: walk.facts, origin: :start(index) }) is some(added) {
      waiting.push((step, added), (a, b) => a < b)
    }
  }

  while waiting.pop((a, b) => a < b) is some((from, visit)) {
    if not reach.current[from].has(visit) { continue }
    for step in @pass.steps[from].next {
      if is_avoided(step) { continue }
      known = @tracker.after(step, reach.visits[visit].facts) else continue
      if reach.add(Visit { step, facts: known, origin: :visit(visit) }) is some(added) {
        waiting.push((step, added), (a, b) => a < b)
      }
    }
  }

  // A path that lacks a step's sharings goes past it, and isn't said to get there.
  for at, step in @pass.steps {
    if step.through.is_empty() { continue }
    reach.current[at].retain(visit => @tracker.allows(at, reach.visits[visit].facts))
  }

  reach
}

// A visit that knows less can go wherever one that knows more can.
fn Visit.covers(self, other: Visit) -> Bool {
  @bits & ~other.bits == 0 and @facts.all(fact => other.facts.has(fact))
}

// A bit for each fact, which tells most visits apart at once.
fn bits_of(known: [Fact]) -> u64 {
  var bits: u64 = 0
  for fact in known {
    bits |= u64(1) << ((fact.topic + if fact.answer { 32 } else { 0 }) % 64)
  }

  bits
}

// Returns the visit's number, or none if it's redundant.
fn Reach.add(edit self, take visit: Visit) -> Int? {
  visit.bits = bits_of(visit.facts)
  edit rivals = @current[visit.step]
  if rivals.any(rival => @visits[rival].covers(visit)) { return none }
  if rivals.size == max_visits_per_step {
    visit.facts.retain(fact => rivals.all(rival => @visits[rival].facts.has(fact)))
    visit.bits = bits_of(visit.facts)
  }

  rivals.retain(rival => not visit.covers(@visits[rival]))
  rivals.push(@visits.size)
  @visits.push(visit)
  @visits.size - 1
}

pub fn Reach.has(self, step: Int) -> Bool { not @current[step].is_empty() }

pub fn Reach.walks_to(self, step: Int) -> List<Walk> { @current[step].map(visit => @walk(visit)) }

fn Reach.walk(self, last: Int) -> Walk {
  var backward = List<Int>(), at = last
  loop {
    match @visits[at].origin {
      :visit(earlier) => backward.push(@visits[replace(edit at, earlier)].step)
      :start(index) => {
        return Walk {
          steps: @starts[index].steps + backward.reversed(),
          facts: @visits[last].facts,
        }
      }
    }
  }
}
