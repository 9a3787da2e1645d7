// Makes a variable of each part that a loop assigns, so that it's judged just as a plain name is.
// Which parts those are isn't known until the graph is built, so their steps are put in afterward.
import graph
import ./expressions
import ./flow { Action, Flow, Loop, Spelling, Step }
import ./places
import ./syntax { Expr, Form, Span }

// Something that's done with a place, just after one of the graph's steps.
pub data Mention { after: Int, span: Span, place: Text, touch: Touch }

pub type Touch =
  | reaches  // It's read, along with its holders, but what's in it isn't.
  | uses     // What's in it is read.
  | assigns(value: Expr, spelling: Spelling)
  | deletes
  | ends(links: Text)  // The parts whose names go on with these links lose their values.
  | changes(is_addition: Bool)
  | changes_inside

// The parts that are variables in an outermost loop, and the ways in which their names begin.
type Nest { parts: Set<Text> = Set(), prefixes: Set<Text> = Set() }

// The mentions are in the order of their steps.
pub fn add_steps(edit flow: Flow, mentions: [Mention]) {
  var added = Map<Int, List<Step>>()
  for around in outermost(flow.loops) {
    first = mentions.partition_point(each => each.after < around.start)
    within = mentions[first..mentions.partition_point(each => each.after <= around.end)]
    nest = Nest.of(flow, around, within)
    if nest.parts.is_empty() { continue }

    for edit step in flow.steps[around.start..=around.end] { nest.rename_in(edit step.action) }
    for mention in within {
      added.get_or_insert(mention.after, []).append(nest.steps_for(mention))
    }
  }

  if not added.is_empty() { insert(edit flow, added) }
}

fn outermost(loops: [Loop]) -> List<Loop> {
  var found = List<Loop>()
  for each in reverse loops {
    if found.last()?.has(each.start) != true { found.push(each) }
  }

  found.reversed()
}

// The parts of what's new in every pass, such as the loop's own record, aren't made variables.
fn Nest.of(flow: Flow, around: Loop, mentions: [Mention]) -> Nest {
  first = flow.loops.partition_point(each => each.end < around.start)
  loops = flow.loops[first..flow.loops.partition_point(each => each.end <= around.end)]
  var nest = Nest {}, assigned = Map<Text, List<(Int, Text)>>()
  for mention in mentions {
    if mention.touch is not :assigns(..) { continue }
    assigned.get_or_insert(places.root(mention.place), []).push((mention.after, mention.place))
  }

  for root, assignments in assigned {
    for each in loops {
      inside = assignments.filter(((at, _)) => each.has(at))
      if inside.is_empty() or is_new_in_every_pass(flow.steps, each, root) { continue }
      for (_, part) in inside { nest.add(part) }
    }
  }

  nest
}

fn is_new_in_every_pass(steps: [Step], around: Loop, variable: Str) -> Bool {
  graph
    .reachable([around.start], at => steps[at].next.filter(to => {
      around.has(to) and not steps[to].overwrites(variable)
    }))
    .all(at => not steps[at].reads(variable))
}

fn Nest.add(edit self, part: Str) {
  @parts.add(part)
  @prefixes.add(part)
  for holder in places.holders(part) {
    @prefixes.extend([holder, places.inside(holder)])
    if part.starts_with(holder + places.every_key) { @prefixes.add(holder + places.every_key) }
  }
}

fn Nest.rename_in(self, edit action: Action) {
  match edit action {
    :assigns(_, expr) | :decides(:is_true(expr), _) => @rename(edit expr)
    else => {}
  }
}

// Writes each of the parts in an expression as a variable.
fn Nest.rename(self, edit expr: Expr) {
  if @as_variable(expr) is some(form) { expr.form = form }
  expressions.edit_parts(edit expr, (edit part) => @rename(edit part))
}

fn Nest.as_variable(self, expr: Expr) -> Form? {
  if places.name_of(expr) is some(place) { return (try @variable(place, expr.span)).form }

  // This reads nothing, but it's a test of the part, as `fee is None` would be.
  if places.key_test(expr) is some(asked) and expr.form is :comparison(operator, _) {
    return :comparison(operator, [asked.key, try @variable(asked.part, expr.span)])
  }

  call = try places.method_call(expr)
  variable = try @variable(try call.part, expr.span)
  fallback = call.arguments[1..]
  match call.method {
    "get" if fallback.all(each => expressions.dotted_names(each).is_empty()) => variable.form
    "get" | "pop" => :any_of([variable] + fallback)
    else => none
  }
}

fn Nest.variable(self, place: Str, span: Span) -> Expr? {
  if @parts.has(place) { Expr { span, form: :variable(place) } } else { none }
}

fn Nest.steps_for(self, mention: Mention) -> List<Step> {
  Mention { span, place, .. } = mention
  inside = places.inside(place)
  var actions = List<Action>()
  match mention.touch {
    :reaches => actions = @parts_along(place).map(part => :reads(part))
    :uses => if @prefixes.has(inside) { actions.push(:uses(inside)) }
    :assigns(value, spelling) => if @parts.has(place) {
      var step = Step { span, action: :assigns(place, value), spelling }
      @rename_in(edit step.action)
      return [step]
    }
    :deletes => if @prefixes.has(place) { actions.push(:deletes(place)) }
    :ends(links) => if @prefixes.has(place + links) { actions.push(:ends(place + links)) }
    :changes(is_addition) => for part in @parts_along(place) {
      // As with a plain name, a change to an item is one to the object that has it.
      fields = place[part.size..].cut_text(places.every_key).0
      actions.push(:changes(part + fields, is_addition))
    }
    :changes_inside => if @prefixes.has(inside) { actions.push(:changes(inside, false)) }
  }

  actions.map(action => Step { span, action })
}

// The variables among a part and its holders.
fn Nest.parts_along(self, place: Str) -> List<Text> {
  places.with_holders(place).filter(each => @parts.has(each))
}

// Puts each list of steps after the step that has its number.
fn insert(edit flow: Flow, added: Map<Int, List<Step>>) {
  var moved_to = List<Int>(), count = 0
  for at in 0..flow.steps.size {
    moved_to.push(count)
    count += 1 + (added.get(at)?.size else 0)
  }

  before = replace(edit flow.steps, [])
  for at, step in take before {
    var last = step
    next = last.next.map(to => moved_to[to])
    for each in added.get(at) else [] {
      last.next = [flow.steps.size + 1]
      flow.steps.push(replace(edit last, each))
    }

    last.next = next
    flow.steps.push(last)
  }

  flow.loops = moved(flow.loops, moved_to)
  flow.all_loops = moved(flow.all_loops, moved_to)
}

fn moved(loops: [Loop], moved_to: [Int]) -> List<Loop> {
  loops.map(each => Loop { ..each, start: moved_to[each.start], end: moved_to[each.end] })
}
