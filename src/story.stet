// Picks out the steps of a leak's two passes that a reader needs in order to follow them.
import ./flow { Step }
import ./leak { Leak }
import ./pass { Pass }
import ./syntax { Span }

pub data Story {
  source: Span,  // the assignment that made the leftover value
  first_pass: List<Step>,
  before_branch: List<Step>,
  branch: Step,
  after_branch: List<Step>,
}

pub fn Story.of(pass: Pass, variable: Str, leak: Leak) -> Story {
  (first, second, assignment) = (leak.carry.first, leak.carry.second, leak.carry.assignment)
  assigned_at = first.find_last_where(at => at == assignment) else panic("the first pass assigns")
  branch_at = second.find(leak.branch) else panic("the second pass takes the branch")
  rest = first[assigned_at..]
  keeps_value =
    pass.leading_to(pass.end(), at => pass.overwrites(at, variable) and not rest.has(at))
  gets_to_read = pass.leading_to(leak.carry.read(), at => pass.overwrites(at, variable))

  choices = choices_of_holder(pass, assignment)
  later_choices = choices_of_holder(pass, leak.carry.read())

  Story {
    source: pass.steps[assignment].span,
    first_pass: highlights(
      pass,
      first[..=assigned_at],
      pass.approaching(assignment),
      at => at == assignment or choices.has(at),
    ) + highlights(pass, rest, keeps_value, at => pass.overwrites(at, variable)),
    before_branch: highlights(
      pass,
      second[..branch_at],
      pass.leading_to(leak.branch, at => pass.overwrites(at, variable)),
      at => later_choices.has(at),
    ),
    branch: pass.steps[leak.branch],
    after_branch: highlights(pass, second[branch_at..], gets_to_read, at => later_choices.has(at)),
  }
}

// The sides of branches that lead to the holder which a step needs, if only some paths share that.
fn choices_of_holder(pass: Pass, goal: Int) -> Set<Int> {
  var found = Set<Int>()
  for at, step in pass.steps[..goal] {
    if step.action is :shares(sharing) and pass.steps[goal].through.has(sharing) {
      found.extend(pass.skips(at).filter_map(skip => pass.other_side(skip)))
    }
  }

  found.retain(at => pass.steps[at].action is not :decides(:raises, false))
  found
}

// The steps after a path's first that are wanted, or that had to go this way to stay on course.
fn highlights(
  pass: Pass,
  path: [Int],
  is_on_course: [Bool],
  is_wanted: fn(Int) -> Bool,
) -> List<Step> {
  var found = List<Step>()
  for at in 1..path.size {
    step = pass.steps[path[at]]
    is_forced =
      pass.steps[path[at - 1]].next.any(side => side != path[at] and not is_on_course[side])

    // An exception is always worth telling, and the lack of one never is.
    is_told = if step.action is :decides(:raises, answer) { answer } else { is_forced }
    if is_told or is_wanted(path[at]) { found.push(step) }
  }

  found
}
