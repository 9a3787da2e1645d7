// One pass of a loop, as a graph of its own. It starts at step 0, and the last step leads on to the
// next pass. A step that leaves the loop leads nowhere.
import graph { Graph }
import ./expressions
import ./flow { Flow, Loop, Step }
import ./rules
import ./syntax { Expr }

pub type Pass {
  pub readonly steps: List<Step>,
  loops: List<Loop>,  // the inner loops, and then the pass's own
  backward: Graph,
  before_loop: [Step],
}

pub fn Pass.of(flow: Flow, around: Loop) -> Pass {
  var steps = copy flow.steps[around.start..=around.end]
  for edit step in steps {
    step.next = step.next.filter(to => around.start < to <= around.end).map(to => to - around.start)
  }

  ended_before = flow.all_loops.partition_point(each => each.end < around.start)
  ended_within = flow.all_loops.partition_point(each => each.end <= around.end)
  loops = flow.all_loops[ended_before..ended_within].map(each => Loop {
    ..each,
    start: each.start - around.start,
    end: each.end - around.start,
  })

  forward = Graph.of(steps, (edges, step) => edges.add_all(step.next))
  Pass { steps, loops, backward: forward.reversed(), before_loop: flow.steps[..around.start] }
}

pub fn Pass.end(self) -> Int { @steps.size - 1 }

// The innermost comes first, and the pass's own comes last.
pub fn Pass.loops_around(self, at: Int) -> List<Loop> { @loops.filter(each => each.has(at)) }

// The steps that assign each variable.
pub fn Pass.assignments(self) -> Map<Text, List<Int>> {
  claim every variable, found in result {
    every at in found {
      0 <= at < @steps.size and rules.assigns(@steps[at], variable)
    }
  }

  claim every at, step in @steps {
    if step.action is :assigns(name, _) { result.has(name) and result[name].has(at) }
  }

  var found = Map<Text, List<Int>>()
  for at, step in @steps {
    if step.action is :assigns(name, _) { found.get_or_insert(name, []).push(at) }
  }

  found
}

pub fn Pass.reads(self, at: Int, variable: Str) -> Bool { @steps[at].reads(variable) }

pub fn Pass.overwrites(self, at: Int, variable: Str) -> Bool { @steps[at].overwrites(variable) }

// The steps of a followed call, given the branch on its answer. They begin with a join at the call.
pub fn Pass.call_ending_at(self, branch: Int) -> List<Int> {
  span = @steps[branch].span
  start = @steps[..branch].find_last_where(step => step.action is :joins and step.span == span)
    else return []
  List.filled_by(branch - start, offset => start + offset)
}

// The builder adds a branch's two sides one after the other.
pub fn Pass.other_side(self, branch: Int) -> Int? {
  :decides(_, answer) = @steps[branch].action else return none
  if answer != @steps[branch].is_negated { branch - 1 } else { branch + 1 }
}

// Whether a step assigns a literal such as 0, None or [].
pub fn Pass.assigns_empty(self, at: Int) -> Bool {
  @steps[at].action is :assigns(_, value) and expressions.fixed_truth(value) == false
}

// Whether a step is the side of a branch on which the variable is false or None.
pub fn Pass.finds_empty(self, at: Int, variable: Str) -> Bool {
  :decides(:is_true(condition), answer) = @steps[at].action else return false
  match (condition.form, answer) {
    (:variable(name), false) => name == variable
    (:comparison("Is", [left, right]), true) | (:comparison("IsNot", [left, right]), false) =>
      left.form is :variable(name) and name == variable and right.form is :constant("None", _)
    else => false
  }
}

// Whether an assignment repeats the value that the variable is sure to have as the loop begins.
pub fn Pass.restores(self, assignment: Int) -> Bool {
  :assigns(variable, value) = @steps[assignment].action else return false
  key = expressions.stable_key(value) else return false
  @begins_with(variable, first => expressions.stable_key(first) == key)
}

// Whether a variable is sure to have a value of some kind as the loop begins.
pub fn Pass.begins_with(self, variable: Str, is_wanted: fn(Expr) -> Bool) -> Bool {
  for at, step in reverse @before_loop {
    if step.action is :assigns(name, first) | :starts(name, first) and name == variable {
      return is_wanted(first) and not @can_begin_without(at)
    }

    if step.action is :ends(_) and step.overwrites(variable) { break }
  }

  false
}

// Whether the script can get to the loop without taking one of the steps above it.
fn Pass.can_begin_without(self, avoided: Int) -> Bool {
  start = @before_loop.size
  graph
    .reachable([0], at => if at < start and at != avoided { @before_loop[at].next } else { [] })
    .any(at => start <= at < start + @steps.size)
}

// The reads that some path gets to without assigning the variable.
pub fn Pass.unassigned_reads(self, variable: Str) -> List<Int> { @reads_after(0, variable) }

// The reads that can see the value which the variable has after a step.
pub fn Pass.reads_after(self, from: Int, variable: Str) -> List<Int> {
  var found = List<Int>()
  for at, is_reached in @following(from, at => @overwrites(at, variable)) {
    if is_reached and @reads(at, variable) { found.push(at) }
  }

  found
}

pub fn reached(edges: Graph, starts: [Int], should_follow: fn(Int, Int) -> Bool) -> List<Bool> {
  // allow(slow-guard): the search has to visit each start anyway
  edges.reached_along(starts, should_follow)
}

// Flags `from`, and the steps that can follow it without entering one that's avoided.
pub fn Pass.following(self, from: Int, is_avoided: fn(Int) -> Bool) -> List<Bool> {
  // It misses nothing.
  claim result.size == @steps.size and result[from]
  claim every at, step in @steps {
    if result[at] { are_followed(step.next, result, is_avoided) }
  }

  var is_reached = List.filled(@steps.size, false), waiting: List<Int> = [from]
  is_reached[from] = true
  while waiting.pop() is some(current) {
    invariant every at, step in @steps {
      if is_reached[at] and not waiting.has(at) { are_followed(step.next, is_reached, is_avoided) }
    }

    for index, next in @steps[current].next {
      invariant every at, step in @steps {
        if is_reached[at] and not waiting.has(at) and at != current {
          are_followed(step.next, is_reached, is_avoided)
        }
      }

      invariant are_followed(@steps[current].next[..index], is_reached, is_avoided)

      if is_reached[next] or is_avoided(next) { continue }
      is_reached[next] = true
      waiting.push(next)
    }
  }

  is_reached
}

spec fn are_followed(next: [Int], is_reached: [Bool], is_avoided: fn(Int) -> Bool) -> Bool {
  every to in next { is_reached.get(to) == true or is_avoided(to) }
}

// Flags `goal`, and the steps that can lead to it without entering one that's avoided.
pub fn Pass.leading_to(self, goal: Int, is_avoided: fn(Int) -> Bool) -> List<Bool> {
  reached(@backward, [goal], (_, from) => not is_avoided(from))
}

// Flags the steps from which `goal` is still ahead. Going around an inner loop to come back to it
// doesn't count, or no branch in such a loop could be said to skip anything.
pub fn Pass.approaching(self, goal: Int) -> List<Bool> {
  reached(@backward, [goal], (to, from) => not to <= goal <= from)
}

// The sides of branches that turn away from a step.
pub fn Pass.skips(self, goal: Int) -> List<Int> {
  is_approaching = @approaching(goal)
  var found = Set<Int>()
  for at, step in @steps[..goal] {
    if is_approaching[at] { found.extend(step.next.filter(to => not is_approaching[to])) }
  }

  found.into_list()
}
