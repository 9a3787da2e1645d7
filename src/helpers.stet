// Adds a helper's lines to the graph, at each call that's followed.
import ./builder { Builder }
import ./expressions
import ./places
import ./row_methods
import ./syntax { Call, Expr, Jump, Span }
import ./values

pub type Follower {
  calls: [Call],
  receiver: Receiver? = none,  // for the call whose lines are being added

  surely_assigned: Map<Int, Assigned> = Map(),  // for each call that's been repeated
  examined: Int? = none,  // If the graph is only built to work that out, it's for this call.
}

pub fn Follower.new(calls: [Call]) -> Follower { Follower { calls } }

// What becomes of a followed call's value. Each `return` does that itself, so that the path which
// returns False isn't taken to be one that finds the call true.
type Receiver = assigned(targets: List<Expr>) | tested(result: Expr)

// Adds a helper's lines at a call. If that's tested, it returns the steps after which it's false.
fn follow(
  edit builder: Builder,
  call: Int,
  span: Span,
  take receiver: Receiver,
) -> ignorable List<Int> {
  lines = builder.follower.calls[call - 1]
  builder.add(span, :joins)
  for argument in lines.handed { values.hand_over(edit builder, argument) }

  outer = replace(edit builder.follower.receiver, receiver)
  when_false = builder.returning_block(lines.body)
  builder.follower.receiver = outer
  when_false
}

pub fn follow_into(edit builder: Builder, targets: [Expr], call: Int, span: Span) {
  follow(edit builder, call, span, :assigned(copy targets))
}

// For a call within a larger expression, whose answer is kept in a variable of its own.
pub fn follow_for_value(edit builder: Builder, call: Int, span: Span) {
  follow_into(edit builder, [result_of(call, span)], call, span)
  builder.mention(span, expressions.result_name(call), :uses)
}

fn result_of(call: Int, span: Span) -> Expr {
  Expr { span, form: :variable(expressions.result_name(call)) }
}

pub fn test_call(edit builder: Builder, call: Int, written: Expr) -> List<Int> {
  span = written.span
  if not expressions.is_query(written) {
    return follow(edit builder, call, span, :tested(result_of(call, span)))
  }

  // A question is still trusted to repeat its answer, though only for this pass.
  if written.form is :call(function, ..) { values.hand_over(edit builder, function) }
  when_false = follow(edit builder, call, span, :tested(result_of(call, span)))
  when_true = replace(edit builder.open, when_false)
  no = builder.add(span, :decides(:is_true(written), false))
  builder.open = when_true
  builder.add(span, :decides(:is_true(written), true))
  [no]
}

pub fn give(edit builder: Builder, value: Expr) {
  // A helper that always returns something else doesn't also give its caller None.
  if builder.open.is_empty() { return }

  match copy builder.follower.receiver else panic("only a followed helper gives a value") {
    :assigned(targets) => values.compute_into(edit builder, targets, value)
    :tested(result) => {
      when_false = builder.test(value, result.span)
      when_true = replace(edit builder.open, when_false)
      give_answer(edit builder, result, value, :returns_false)
      builder.open = when_true
      give_answer(edit builder, result, value, :returns)
    }
  }

  builder.jump(:returns)
}

// The value is kept as well, for `fee = lookup(t) or 0`.
fn give_answer(edit builder: Builder, result: Expr, value: Expr, way_back: Jump) {
  if builder.open.is_empty() { return }
  values.assign(edit builder, result, value)
  builder.jump(way_back)
}

// A call that isn't followed, such as a recursive one, still ends the old value of whatever its
// helper is sure to assign.
pub fn repeat(edit builder: Builder, like: Int, written: Expr) {
  values.compute(edit builder, written)
  if builder.follower.examined is some(call) {
    if call == like { builder.open = [] }
    return
  }

  if not builder.follower.surely_assigned.has(like) {
    builder.follower.surely_assigned[like] =
      find_surely_assigned(builder.follower.calls, like, written.span)
  }

  assigned = copy builder.follower.surely_assigned[like]
  for name in assigned.names { values.end_variable(edit builder, written.span, name) }

  // This call may have been given other holders than that one was.
  lent = expressions.reads_during(written).filter_map(each => {
    if each.form is :lent(holder, _, _) { places.name_of(holder) } else { none }
  })

  for (place, links) in assigned.parts {
    if not lent.any(holder => (place + links).starts_with(places.inside(holder))) { continue }
    if links.is_empty() {
      row_methods.remove(edit builder, written.span, place)
    } else {
      row_methods.end_parts(edit builder, written.span, place, links)
    }
  }
}

// Each part is a place and no links, or a holder and the links that its ended parts begin with.
data Assigned { names: List<Text> = [], parts: List<(Text, Text)> = [] }

// Every recursion ends with a call that doesn't recurse, so only such paths need to be looked at.
fn find_surely_assigned(calls: [Call], call: Int, span: Span) -> Assigned {
  var builder = Builder.new(Follower { calls, examined: call })
  follow_into(edit builder, [], call, span)
  if not builder.can_get_here(_ => false) { return Assigned {} }

  names = calls[call - 1].assigned.filter(variable => {
    not builder.can_get_here(
      at => builder.steps[at].action is :assigns(name, value)
        and name == variable
        and not expressions.dotted_names(value).has(variable)
    )
  })

  var endings = Map<(Text, Text), Set<Int>>()
  for mention in builder.mentions {
    links: Str = match mention.touch {
      :assigns(value, _) if not places.is_read_by(value, mention.place) => ""
      :deletes => ""
      :ends(ended) => ended
      else => continue
    }

    endings.get_or_insert((mention.place, links), Set()).add(mention.after)
  }

  endings.retain((_, steps) => not builder.can_get_here(at => steps.has(at)))
  Assigned { names, parts: endings.keys() }
}
