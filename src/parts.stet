// Makes a variable of each part that a loop assigns, so that it's judged just as a plain name is.
// Which parts those are isn't known until the graph is built, so their steps are put in afterward.
import graph
import ./expressions
import ./flow { Action, Flow, Loop, Spelling, Step }
import ./places
import ./syntax { Expr, Form, Span }

// Something that's done with a place, just after one of the graph's steps.
pub data Mention { after: Int, span: Span, place: Text, touch: Touch }

pub type Touch =
  | reaches  // It's read, along with its holders, but what's in it isn't.
  | uses     // What's in it is read.
  | assigns(value: Expr, spelling: Spelling)
  | starts(value: Expr)
  | deletes
  | ends(links: Text)  // The parts whose names go on with these links lose their values.
  | changes(is_addition: Bool)
  | changes_inside
  | hands_over

// A branch that raises an exception only if one of these parts is missing.
pub data Lookup { at: Int, span: Span, parts: List<Text>, is_read: Bool }

// The parts that are variables in an outermost loop, and the ways in which their names begin.
type Nest { parts: Set<Text> = Set(), prefixes: Set<Text> = Set() }

// The mentions and the lookups are in the order of their steps. It returns the lookups that can't
// raise.
pub fn add_steps(edit flow: Flow, mentions: [Mention], lookups: [Lookup]) -> Set<Span> {
  var added = Map<Int, List<Step>>(), of_any_loop = Nest {}
  var nests = List<(Loop, Nest)>()
  for around in outermost(flow.loops) {
    nest = Nest.of(flow, around, mentions_in(mentions, around))
    for part in nest.parts { of_any_loop.add(part) }
    if not nest.parts.is_empty() { nests.push((around, nest)) }
  }

  var safe = Set<Span>()
  if nests.is_empty() { return safe }
  for (around, nest) in nests {
    for edit step in flow.steps[around.start..=around.end] { nest.rename_in(edit step.action) }
    first = lookups.partition_point(each => each.at < around.start)
    within = lookups[first..lookups.partition_point(each => each.at <= around.end)]
    safe.extend(nest.safe_among(within, mentions_in(mentions, around)))
  }

  for mention in mentions {
    steps = if nests.get(nests.partition_point(((around, _)) => around.end < mention.after))
          is some((around, nest))
        and around.has(mention.after) {
      nest.steps_for(mention)
    } else {
      of_any_loop.starting_steps(mention)
    }

    if not steps.is_empty() { added.get_or_insert(mention.after, []).append(steps) }
  }

  insert(edit flow, added)
  safe
}

fn mentions_in(mentions: [Mention], around: Loop) -> [Mention] {
  first = mentions.partition_point(each => each.after < around.start)
  mentions[first..mentions.partition_point(each => each.after <= around.end)]
}

fn outermost(loops: [Loop]) -> List<Loop> {
  var found = List<Loop>()
  for each in reverse loops {
    if found.last()?.has(each.start) != true { found.push(each) }
  }

  found.reversed()
}

// The parts of what's new in every pass, such as the loop's own record, aren't made variables.
fn Nest.of(flow: Flow, around: Loop, mentions: [Mention]) -> Nest {
  first = flow.loops.partition_point(each => each.end < around.start)
  loops = flow.loops[first..flow.loops.partition_point(each => each.end <= around.end)]
  var nest = Nest {}, assigned = Map<Text, List<(Int, Text)>>()
  for mention in mentions {
    if mention.touch is not :assigns(..) { continue }
    assigned.get_or_insert(places.root(mention.place), []).push((mention.after, mention.place))
  }

  for root, assignments in assigned {
    for each in loops {
      inside = assignments.filter(((at, _)) => each.has(at))
      if inside.is_empty() or is_new_in_every_pass(flow.steps, each, root) { continue }
      for (_, part) in inside { nest.add(part) }
    }
  }

  nest
}

fn is_new_in_every_pass(steps: [Step], around: Loop, variable: Str) -> Bool {
  graph
    .reachable([around.start], at => steps[at].next.filter(to => {
      around.has(to) and not steps[to].overwrites(variable)
    }))
    .all(at => not steps[at].reads(variable))
}

fn Nest.add(edit self, part: Str) {
  @parts.add(part)
  @prefixes.add(part)
  for holder in places.holders(part) {
    @prefixes.extend([holder, places.inside(holder)])
    if part.starts_with(holder + places.every_key) { @prefixes.add(holder + places.every_key) }
  }
}

fn Nest.rename_in(self, edit action: Action) {
  match edit action {
    :assigns(_, expr) | :decides(:is_true(expr), _) => @rename(edit expr)
    else => {}
  }
}

// Writes each of the parts in an expression as a variable.
fn Nest.rename(self, edit expr: Expr) {
  if @as_variable(expr) is some(form) { expr.form = form }
  expressions.edit_parts(edit expr, (edit part) => @rename(edit part))
}

fn Nest.as_variable(self, expr: Expr) -> Form? {
  if places.name_of(expr) is some(place) { return (try @variable(place, expr.span)).form }

  // This reads nothing, but it's a test of the part, as `fee is None` would be.
  if places.key_test(expr) is some(asked) and expr.form is :comparison(operator, _) {
    return :comparison(operator, [asked.key, try @variable(asked.part, expr.span)])
  }

  call = try places.method_call(expr)
  variable = try @variable(try call.part, expr.span)
  fallback = call.arguments[1..]
  match call.method {
    "get" if fallback.all(each => expressions.dotted_names(each).is_empty()) => variable.form
    "get" | "pop" => :any_of([variable] + fallback)
    else => none
  }
}

fn Nest.variable(self, place: Str, span: Span) -> Expr? {
  if @parts.has(place) { Expr { span, form: :variable(place) } } else { none }
}

fn Nest.steps_for(self, mention: Mention) -> List<Step> {
  Mention { span, place, .. } = mention
  inside = places.inside(place)
  var actions = List<Action>()
  match mention.touch {
    :reaches => actions = @parts_along(place).map(part => :reads(part))
    :uses => if @prefixes.has(inside) { actions.push(:uses(inside)) }
    :assigns(value, spelling) => if @parts.has(place) {
      var step = Step { span, action: :assigns(place, value), spelling }
      @rename_in(edit step.action)
      return [step]
    }
    :starts(_) => return @starting_steps(mention)
    :deletes => if @prefixes.has(place) { actions.push(:deletes(place)) }
    :ends(links) => if @prefixes.has(place + links) { actions.push(:ends(place + links)) }
    :changes(is_addition) => actions = @objects_at(place).map(name => :changes(name, is_addition))
    :hands_over => actions = @objects_at(place).map(name => :hands_over(name))
    :changes_inside => if @prefixes.has(inside) { actions.push(:changes(inside, false)) }
  }

  actions.map(action => Step { span, action })
}

// Outside a part's loops, all that matters is the value that they begin with.
fn Nest.starting_steps(self, mention: Mention) -> List<Step> {
  Mention { span, place, .. } = mention
  match mention.touch {
    :assigns(value, _) | :starts(value) if @parts.has(place) => [
      Step { span, action: :starts(place, value) },
    ]
    :ends(links) if @prefixes.has(place + links) => [Step { span, action: :ends(place + links) }]
    else => []
  }
}

// A part that's a variable raises no more than a plain name does, unless the loop may remove it.
fn Nest.safe_among(self, lookups: [Lookup], mentions: [Mention]) -> List<Span> {
  if lookups.is_empty() { return [] }
  removed = Set.of(mentions.filter_map(each => match each.touch {
    :deletes => each.place
    :ends(links) if @prefixes.has(each.place + links) => each.place + links
    else => none
  }))

  lookups.filter_map(lookup => {
    may_be_missing = lookup.parts.any(part => {
      not @parts.has(part) or (lookup.is_read and removed.any(prefix => part.starts_with(prefix)))
    })

    if may_be_missing { none } else { lookup.span }
  })
}

// The variables among a part and its holders.
fn Nest.parts_along(self, place: Str) -> List<Text> {
  places.with_holders(place).filter(each => @parts.has(each))
}

// As with a plain name, what's done to a variable's item is done to the object that has the item.
fn Nest.objects_at(self, place: Str) -> List<Text> {
  @parts_along(place).map(part => part + place[part.size..].cut_text(places.every_key).0)
}

// Puts each list of steps after the step that has its number.
fn insert(edit flow: Flow, added: Map<Int, List<Step>>) {
  var moved_to = List<Int>(), count = 0
  for at in 0..flow.steps.size {
    moved_to.push(count)
    count += 1 + (added.get(at)?.size else 0)
  }

  before = replace(edit flow.steps, [])
  for at, step in take before {
    var last = step
    next = last.next.map(to => moved_to[to])
    for each in added.get(at) else [] {
      last.next = [flow.steps.size + 1]
      flow.steps.push(replace(edit last, each))
    }

    last.next = next
    flow.steps.push(last)
  }

  flow.loops = moved(flow.loops, moved_to)
  flow.all_loops = moved(flow.all_loops, moved_to)
}

fn moved(loops: [Loop], moved_to: [Int]) -> List<Loop> {
  loops.map(each => Loop { ..each, start: moved_to[each.start], end: moved_to[each.end] })
}
