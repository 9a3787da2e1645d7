// Makes a variable of each part that a loop assigns, so that it's judged just as a plain name is.
// Which parts those are isn't known until the graph is built, so their steps are put in afterward.
import graph
import ./aliases { Aliases, History, Target }
import ./expressions
import ./flow { Action, Flow, Loop, Sharing, Spelling, Step }
import ./loans
import ./places
import ./strays
import ./syntax { Borrower, Expr, Form, Span, Usage }

// Something that's done with a place, just after one of the graph's steps.
pub data Mention { after: Int, span: Span, place: Text, touch: Touch }

pub type Touch =
  | reaches  // It's read, along with its holders, but what's in it isn't.
  | uses     // What's in it is read.
  | assigns(value: Expr, spelling: Spelling)
  | starts(value: Expr)
  | deletes
  | binds(source: Text?)   // It gets another holder, which may be the one in this place.
  | copies(is_deep: Bool)  // It gets a copy of its holder.
  | ends(links: Text)      // The parts whose names go on with these links lose their values.
  | changes(is_addition: Bool)
  | changes_inside
  | hands_over
  | lends(usage: Int, borrower: Borrower)

// A branch that raises an exception only if one of these parts is missing.
pub data Lookup { at: Int, span: Span, parts: List<Text>, is_read: Bool }

// Some parts that are variables, and the ways in which their names begin.
type Variables { usages: [List<Usage>], parts: Set<Text> = Set(), prefixes: Set<Text> = Set() }

// An outermost loop.
type Nest { around: Loop, variables: Variables }

// The mentions and the lookups are in the order of their steps. It returns the lookups that can't
// raise.
pub fn add_steps(
  edit flow: Flow,
  mentions: [Mention],
  lookups: [Lookup],
  usages: [List<Usage>],
) -> Set<Span> {
  var safe = Set<Span>()
  loops = outermost(flow.loops)
  if not loops.any(
    around => mentions_in(mentions, around).any(each => each.touch is :assigns(..))
  ) {
    return safe
  }

  history = History.of(flow, mentions)
  flow.has_too_many_holders = strays.may_hide_leak(flow, mentions, history.strays)
  nests = loops
    .map(around => Nest.of(flow, around, mentions, history, usages))
    .filter(nest => not nest.variables.parts.is_empty())
  var of_any_loop = Variables { usages }
  for nest in nests {
    for part in nest.variables.parts { of_any_loop.add(part) }
    safe.extend(nest.safe_among(lookups, mentions, history))
    for at in nest.around.start..=nest.around.end {
      nest.variables.rename_in(edit flow.steps[at].action, history.at_step(at))
    }
  }

  var added = Map<Int, List<Step>>()
  for index, mention in mentions {
    nest = nests.get(nests.partition_point(each => each.around.end < mention.after))
    steps = if nest is some(next) and next.around.has(mention.after) {
      next.variables.steps_for(mention, history.at_mention(index))
    } else {
      of_any_loop.starting_steps(mention, history.at_mention(index))
    }

    if not steps.is_empty() { added.get_or_insert(mention.after, []).append(steps) }
  }

  insert(edit flow, added)
  safe
}

fn first_mention(mentions: [Mention], step: Int) -> Int {
  mentions.partition_point(each => each.after < step)
}

pub fn mentions_in(mentions: [Mention], around: Loop) -> [Mention] {
  mentions[first_mention(mentions, around.start)..first_mention(mentions, around.end)]
}

pub fn outermost(loops: [Loop]) -> List<Loop> {
  var found = List<Loop>()
  for each in reverse loops {
    if found.last()?.has(each.start) != true { found.push(each) }
  }

  found.reversed()
}

// The parts of what's new in every pass, such as the loop's own record, aren't made variables.
fn Nest.of(
  flow: Flow,
  around: Loop,
  mentions: [Mention],
  history: History,
  usages: [List<Usage>],
) -> Nest {
  from usages

  var assigned = Map<Text, List<(Int, Text)>>()
  for index in first_mention(mentions, around.start)..first_mention(mentions, around.end) {
    mention = mentions[index]
    if mention.touch is not :assigns(..) { continue }
    for slot in history.at_mention(index).slots(mention.place) {
      assigned.get_or_insert(places.root(slot.name), []).push((mention.after, slot.name))
    }
  }

  first = flow.loops.partition_point(each => each.end < around.start)
  var nest = Nest { around, variables: Variables { usages } }
  for each in flow.loops[first..flow.loops.partition_point(each => each.end <= around.end)] {
    for root, assignments in assigned {
      inside = assignments.filter(((at, _)) => each.has(at))
      if inside.is_empty() { continue }
      is_old = before_renewal(flow.steps, each, root)
      if is_old.any(at => flow.steps[at].reads(root)) or inside.any(((at, _)) => is_old.has(at)) {
        for (_, part) in inside { nest.variables.add(part) }
      }
    }
  }

  nest
}

// The steps that a pass can get to without making a variable new.
fn before_renewal(steps: [Step], around: Loop, variable: Str) -> Set<Int> {
  graph.reachable(
    [around.start],
    at => steps[at].next.filter(to => around.has(to) and not steps[to].overwrites(variable)),
  )
}

// A part that's a variable raises no more than a plain name does, unless the loop may remove it.
fn Nest.safe_among(self, lookups: [Lookup], mentions: [Mention], history: History) -> List<Span> {
  first = lookups.partition_point(each => each.at < @around.start)
  within = lookups[first..lookups.partition_point(each => each.at <= @around.end)]
  if within.is_empty() { return [] }

  var removals = List<Step>()
  for index in first_mention(mentions, @around.start)..first_mention(mentions, @around.end) {
    if mentions[index].touch is :deletes | :binds(_) | :ends(_) {
      removals += @variables.steps_for(mentions[index], history.at_mention(index))
    }
  }

  within.filter_map(lookup => {
    may_be_missing = lookup.parts.any(part => {
      slots = @variables.slots_of(part, history.at_step(lookup.at))
      slots.is_empty()
        or (lookup.is_read and slots.any(slot => removals.any(step => step.overwrites(slot.name))))
    })

    if may_be_missing { none } else { lookup.span }
  })
}

fn Variables.add(edit self, part: Str) {
  @parts.add(part)
  @prefixes.add(part)
  for holder in places.holders(part) {
    @prefixes.extend([holder, places.inside(holder)])
    if part.starts_with(holder + places.every_key) { @prefixes.add(holder + places.every_key) }
  }
}

fn Variables.rename_in(self, edit action: Action, aliases: Aliases) {
  match edit action {
    :assigns(name, expr) => @rename(edit expr, aliases, name)
    :decides(:is_true(expr), _) => @rename(edit expr, aliases, "")
    else => {}
  }
}

// Writes each of the parts in an expression as a variable. One that may be any of several is taken
// to be the one that's being assigned, if it can be.
fn Variables.rename(self, edit expr: Expr, aliases: Aliases, assigned: Str) {
  if expr.form is :lent(holder, usage, borrower) and places.name_of(holder) is some(place) {
    read = @lent_steps(expr.span, place, usage, borrower, aliases).filter_map(step => {
      if step.action is :reads(name) {
        Expr { span: expr.span, form: :variable(name) }
      } else {
        none
      }
    })

    expr.form = :reads([holder] + read)
  }

  renamed = as_variable(expr, place => {
    names = @slots_of(place, aliases).map(slot => slot.name)
    if names.has(assigned) { "{assigned}" } else { names.first() }
  })

  if renamed is some(form) { expr.form = form }
  if expr.form is not :variable(_) {
    expressions.edit_parts(edit expr, (edit part) => @rename(edit part, aliases, assigned))
  }
}

fn as_variable(expr: Expr, name_for: fn(Str) -> Text?) -> Form? {
  if expr.form is :variable(_) { return none }
  if places.name_of(expr) is some(place) { return :variable(try name_for(place)) }

  // Asking whether a part is there is a test of it, as `fee is None` would be.
  if places.key_test(expr) is some(asked) and expr.form is :comparison(operator, _) {
    tested = Expr { span: expr.span, form: :variable(try name_for(asked.part)) }
    return :comparison(operator, [asked.key, tested])
  }

  if expr.form is :call(function, [owner, field], _, none)
      and function.form is :variable("hasattr")
      and field.form is :constant(quoted, _) {
    part = "{try places.name_of(owner)}.{quoted.trim_chars("'")}"
    tested = Expr { span: expr.span, form: :variable(try name_for(part)) }
    return :call(function, [tested], [], none)
  }

  call = try places.method_call(expr)
  variable = Expr { span: expr.span, form: :variable(try name_for(try call.part)) }
  fallback = call.inputs[1..]
  match call.method {
    "get" if fallback.all(each => expressions.dotted_names(each).is_empty()) => variable.form
    "get" | "pop" => :any_of([variable] + fallback.map(each => copy each))
    else => none
  }
}

// The variables that a place may be.
fn Variables.slots_of(self, place: Str, aliases: Aliases) -> List<Target> {
  aliases.slots(place).filter(slot => @parts.has(slot.name))
}

// The prefixes of variables that some holders and the links after them make.
fn Variables.prefixes_of(self, holders: [Target], links: Str) -> List<Target> {
  holders
    .map(holder => Target { ..holder, name: holder.name + links })
    .filter(prefix => @prefixes.has(prefix.name))
}

fn steps_at(span: Span, targets: [Target], action_for: fn(Text) -> Action) -> List<Step> {
  targets.map(each => Step { span, action: action_for(each.name), through: each.through })
}

fn Variables.steps_for(self, mention: Mention, aliases: Aliases) -> List<Step> {
  Mention { span, place, .. } = mention
  match mention.touch {
    :reaches => places.with_holders(place)
      .flat_map(each => steps_at(span, @slots_of(each, aliases), name => :reads(name)))
    :uses => {
      used = @prefixes_of(aliases.holders_within(place), places.every_part)
      steps_at(span, used, prefix => :uses(prefix))
    }
    :assigns(value, spelling) => @slots_of(place, aliases).map(slot => {
      var step = Step { span, action: :assigns(slot.name, value), through: slot.through, spelling }
      @rename_in(edit step.action, aliases)
      step
    })
    :deletes => steps_at(span, @prefixes_of(aliases.slots(place), ""), name => :deletes(name))
    :binds(source) => @starting_steps(mention, aliases) + @sharings(mention, source, aliases)
    :copies(is_deep) => {
      // Parts can't be followed from one holder into another, so a shared one's are read here.
      used = @prefixes_of(aliases.parted_by_copy(place, is_deep), places.every_part)
      steps_at(span, used, prefix => :uses(prefix))
        + steps_at(span, aliases.slots(place), name => :unshares(name))
    }
    :starts(_) | :ends(_) => @starting_steps(mention, aliases)
    :changes(is_addition) =>
      steps_at(span, @objects_at(place, aliases), name => :changes(name, is_addition))
    :changes_inside => {
      changed = @prefixes_of(aliases.holders_within(place), places.every_part)
      steps_at(span, changed, prefix => :changes(prefix, false))
    }
    :lends(usage, borrower) => @lent_steps(span, place, usage, borrower, aliases)
    :hands_over => steps_at(span, @objects_at(place, aliases), name => :hands_over(name))
  }
}

// What a function assigns as well may be read only after that, so it's left out unless the
// function's lines are followed.
fn Variables.lent_steps(
  self,
  span: Span,
  holder: Str,
  usage: Int,
  borrower: Borrower,
  aliases: Aliases,
) -> List<Step> {
  deeds = loans.deeds(@usages, usage, holder, place => {
    @prefixes_of(aliases.holders_within(place), places.every_part).map(each => each.name)
  })

  var steps = List<Step>(), assigned = Set<Text>()
  for deed in Set.of(deeds) {
    if deed.how is :assigns and borrower is not :followed {
      assigned.extend(aliases.slots(deed.place).map(slot => slot.name))
    }

    for touch in loans.touches(deed.how, borrower) {
      steps += @steps_for(Mention { after: 0, span, place: deed.place, touch }, aliases)
    }
  }

  steps.retain(step => not (step.action is :reads(name) and assigned.has(name)))
  steps
}

// Outside a part's loops, all that matters is the value that they begin with.
fn Variables.starting_steps(self, mention: Mention, aliases: Aliases) -> List<Step> {
  Mention { span, place, .. } = mention
  ended: List<Target> = match mention.touch {
    :assigns(value, _) | :starts(value) =>
      return steps_at(span, @slots_of(place, aliases), name => :starts(name, value))
    :binds(source) => {
      replaced = aliases.slots(place).filter(slot => not aliases.is_kept(slot.name, source))
      @prefixes_of(replaced, places.every_part)
    }
    :ends(links) => @prefixes_of(aliases.holders(place), links)
    else => []
  }

  steps_at(span, ended, prefix => :ends(prefix))
}

fn Variables.sharings(self, mention: Mention, source: Str?, aliases: Aliases) -> List<Step> {
  holders = @prefixes_of(aliases.holders(source else return []), "")
  aliases.slots(mention.place).flat_map(slot => {
    steps_at(mention.span, holders, holder => :shares(Sharing { name: slot.name, holder }))
  })
}

// As with a plain name, what's done to a variable's item is done to the object that has the item.
fn Variables.objects_at(self, place: Str, aliases: Aliases) -> List<Target> {
  places.with_holders(place).flat_map(part => {
    fields = place[part.size..].cut_text(places.every_key).0
    @slots_of(part, aliases).map(slot => Target { ..slot, name: slot.name + fields })
  })
}

// Puts each list of steps after the step that has its number.
fn insert(edit flow: Flow, added: Map<Int, List<Step>>) {
  var moved_to = List<Int>(), count = 0
  for at in 0..flow.steps.size {
    moved_to.push(count)
    count += 1 + (added.get(at)?.size else 0)
  }

  before = replace(edit flow.steps, [])
  for at, step in take before {
    var last = step
    next = last.next.map(to => moved_to[to])
    for each in added.get(at) else [] {
      last.next = [flow.steps.size + 1]
      flow.steps.push(replace(edit last, each))
    }

    last.next = next
    flow.steps.push(last)
  }

  flow.loops = moved(flow.loops, moved_to)
  flow.all_loops = moved(flow.all_loops, moved_to)
}

fn moved(loops: [Loop], moved_to: [Int]) -> List<Loop> {
  loops.map(each => Loop { ..each, start: moved_to[each.start], end: moved_to[each.end] })
}
