// Adds the steps with which a line reads, assigns and deletes its variables.
import ./builder { Builder }
import ./expressions
import ./flow { Action, Spelling }
import ./helpers
import ./parts { Touch }
import ./places
import ./row_methods
import ./syntax { Expr, Span }

// What's done with a value. If a holder is only shared, nothing in it is read.
pub type Fate = used | shared | discarded

pub fn compute(edit builder: Builder, expr: Expr, fate: Fate = :used) {
  evaluate(edit builder, expr, fate)
  if builder.is_in_try() and expressions.can_raise(expr) {
    builder.may_miss(expr.span, places.looked_up([expr]), is_read: true)
  }
}

pub fn compute_into(edit builder: Builder, targets: [Expr], value: Expr) {
  if value.form is :followed(call, _) {
    helpers.follow_into(edit builder, targets, call, value.span)
  } else {
    is_shared = targets.all(target => places.can_share(target, value))
    compute(
      edit builder,
      value,
      if targets.is_empty() { :discarded } else if is_shared { :shared } else { :used },
    )
    for target in targets { assign(edit builder, target, value) }
  }
}

// Evaluates an expression, but if that's a place, reads nothing that's in it.
pub fn reach(edit builder: Builder, expr: Expr) {
  place = places.name_of(expr) else return evaluate(edit builder, expr)
  builder.add(root_span(expr), :reads(places.root(place)))
  if places.is_part(place) { builder.mention(expr.span, place, :reaches) }
}

fn root_span(place: Expr) -> Span {
  :attribute(owner, _) | :item(owner, _) | :default(owner, _) = place.form else return place.span
  root_span(owner)
}

pub fn evaluate(edit builder: Builder, expr: Expr, fate: Fate = :used) {
  if places.name_of(expr) is some(place) {
    reach(edit builder, expr)
    if fate is :used { builder.mention(expr.span, place, :uses) }
    return
  }

  match expr.form {
    :walrus(name, value) => {
      compute(edit builder, value)
      assign(edit builder, Expr { span: expr.span, form: :variable(name) }, value)
    }
    :call(..) => evaluate_call(edit builder, expr, is_used: fate is not :discarded)
    :collection(_, items) if fate is :shared => for item in items {
      evaluate(edit builder, item, fate)
    }
    :lent(holder, usage, borrower) => {
      reach(edit builder, holder)
      if places.name_of(holder) is some(place) {
        builder.mention(expr.span, place, :lends(usage, borrower))
      }
    }
    :update(written, entries) => row_methods.update(edit builder, written, entries)
    :comparison(..) if places.key_test(expr) is some(asked) => reach(edit builder, asked.holder)
    :followed(call, _) => helpers.follow_for_value(edit builder, call, expr.span)
    :repeated(like, written) => helpers.repeat(edit builder, like, written)
    :comprehension(clauses, results) => builder.comprehension(expr.span, clauses, results)
    :all_of(_) | :any_of(_) => {
      when_false = builder.test(expr)
      builder.open += when_false
    }
    :choice(condition, if_true, if_false) => {
      when_false = builder.test(condition)
      evaluate(edit builder, if_true)
      done = replace(edit builder.open, when_false)
      evaluate(edit builder, if_false)
      builder.open += done
    }
    else => for part in expressions.parts(expr) { evaluate(edit builder, part) }
  }
}

fn evaluate_call(edit builder: Builder, call: Expr, is_used: Bool) {
  if places.method_call(call) is some(method) {
    return row_methods.call(edit builder, call, method, is_used)
  }

  for part in expressions.parts(call) {
    evaluate(edit builder, part, if expressions.is_lent(part, call) { :shared } else { :used })
  }

  after_call(edit builder, call)
}

pub fn after_call(edit builder: Builder, call: Expr) {
  // A query is only trusted for one pass, since `rows.has_next()` isn't a setting.
  if expressions.is_query(call) {
    for name in expressions.dotted_names(call) { builder.add(call.span, :hands_over(name)) }
    hand_over(edit builder, call)
  } else if call.form is :call(function, arguments, ..) and not expressions.is_pure_call(call) {
    if expressions.method_in(function) is some(method) {
      may_change(
        edit builder,
        method.owner,
        is_addition: method.name is "append" | "extend" | "add",
      )
    }

    for argument in arguments { hand_over(edit builder, argument) }
  }
}

pub fn hand_over(edit builder: Builder, value: Expr) {
  for object in expressions.objects_in(value) {
    affect(edit builder, value.span, object, name => :hands_over(name), :hands_over)
  }
}

pub fn may_change(edit builder: Builder, object: Expr, is_addition: Bool) {
  affect(
    edit builder,
    object.span,
    object,
    name => :changes(name, is_addition),
    :changes(is_addition),
  )
}

// What's done to an object gets a step now, by its dotted name. It needs a mention as well, since
// it may be in a part that turns out to be a variable, perhaps under another holder's name.
fn affect(
  edit builder: Builder,
  span: Span,
  object: Expr,
  action_for: fn(Text) -> Action,
  take touch: Touch,
) {
  name = expressions.enclosing(object, expressions.dotted_name) else return
  builder.add(span, action_for(name))
  if expressions.enclosing(object, places.name_of) is some(place) {
    builder.mention(span, place, touch)
  }
}

// Stands for some value that's taken out of another, as a loop's item is.
pub fn part_of(whole: Expr) -> Expr { Expr { span: whole.span, form: :opaque([whole]) } }

pub fn assign(edit builder: Builder, target: Expr, value: Expr, is_stale: Bool = false) {
  if value.form is :own_copy(is_deep, entries) {
    return row_methods.assign_own_copy(edit builder, target, value.span, is_deep, entries)
  }

  source = if is_stale { none } else { places.name_of(value) }
  match target.form {
    :variable(name) => {
      builder.add(target.span, :assigns(name, value))
      builder.mention(target.span, name, :binds(source))
    }
    :starred(rest) => assign(edit builder, rest, part_of(value))
    :collection(_, targets) => unpack(edit builder, targets, value)
    else => {
      change_part(edit builder, target)
      place = places.name_of(target) else return
      builder.mention(target.span, place, :assigns(value, Spelling { place, span: target.span }))
      builder.mention(target.span, place, :binds(source))
    }
  }
}

fn unpack(edit builder: Builder, targets: [Expr], value: Expr) {
  if value.form is :collection(_, items)
      and items.size == targets.size
      and items.all(item => item.form is not :starred(_)) {
    // By the time that `a, b = b, a` assigns `b`, `a` names another holder.
    for at, target in targets {
      is_stale = targets[..at].any(earlier => places.is_within(items[at], earlier))
      assign(edit builder, target, items[at], is_stale)
    }
  } else {
    builder.may_raise(value.span)
    for target in targets { assign(edit builder, target, part_of(value)) }
  }
}

// Does what it takes to get at an attribute or an item that's being assigned or deleted.
fn change_part(edit builder: Builder, target: Expr) {
  :attribute(owner, _) | :item(owner, _) | :default(owner, _) =
    target.form else panic("any other target is a name")
  reach(edit builder, owner)
  if target.form is :item(_, key) { evaluate(edit builder, key) }
  builder.may_miss(target.span, places.looked_up([target]), is_read: false)
  if target.form is :item(_, _) {
    may_change(edit builder, owner, true)
  } else {
    may_change(edit builder, target, false)
  }

  // What doesn't show which key it changes is taken to end the old value of every one.
  if places.name_of(target) is none and places.name_of(owner) is some(holder) {
    row_methods.end_parts(edit builder, target.span, holder, places.every_key)
  }
}

pub fn delete(edit builder: Builder, target: Expr) {
  match target.form {
    :variable(name) => end_variable(edit builder, target.span, name)
    :collection(_, targets) => for each in targets { delete(edit builder, each) }
    else => {
      change_part(edit builder, target)
      if places.name_of(target) is some(part) {
        row_methods.remove(edit builder, target.span, part)
      }
    }
  }
}

pub fn end_variable(edit builder: Builder, span: Span, name: Str) {
  builder.add(span, :deletes(name))
  builder.mention(span, name, :binds(none))
}
