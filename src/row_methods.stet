// Adds the steps for a method that's called on a holder, such as `get`, `pop`, `clear` or `update`,
// and for a holder's copy of itself. `Touches.row_method` in touches.py sums up the same methods
// for a whole function, and says why that's separate. A test here checks that the two agree.
import ./builder { Builder }
import ./expressions
import ./flow { Spelling }
import ./places { MethodCall }
import ./syntax { Entry, Expr, Span }
import ./values

pub fn call(edit builder: Builder, written: Expr, method: MethodCall, is_used: Bool) {
  (span, holder) = (written.span, method.holder)
  is_clear = method.method == "clear" and method.inputs.is_empty()
  is_pop = method.method == "pop" and method.has_key
  values.reach(edit builder, method.owner)
  if not is_clear and (is_used or not is_pop) { read_through(edit builder, method, span) }
  for input in method.inputs { values.evaluate(edit builder, input) }
  values.after_call(edit builder, written)

  if is_clear {
    end_parts(edit builder, span, holder, places.every_part)
  } else if is_pop and method.part is some(part) {
    remove(edit builder, span, part)
  } else if is_pop {
    end_parts(edit builder, span, holder, places.every_key)
  } else if not expressions.is_query(written) and not expressions.is_pure_call(written) {
    builder.mention(span, holder, :changes_inside)
    if method.method == "popleft" { remove(edit builder, span, holder + places.key_link("0")) }
  }
}

// `get` and `pop` read one key, and any other method is given the whole of its object.
fn read_through(edit builder: Builder, method: MethodCall, span: Span) {
  part = if method.method is "get" | "pop" { method.part } else { none }
  place = part else method.holder
  builder.mention(span, place, :reaches)
  builder.mention(span, place, :uses)
}

pub fn update(edit builder: Builder, written: Expr, entries: [Entry]) {
  method = places.method_call(written) else return values.compute(edit builder, written)
  values.reach(edit builder, method.owner)
  for input in method.inputs { values.evaluate(edit builder, input) }
  values.after_call(edit builder, written)
  assign_entries(edit builder, written.span, method.owner, entries)
}

// A holder that's given a copy of itself keeps its parts, so it isn't read or assigned.
pub fn assign_own_copy(
  edit builder: Builder,
  target: Expr,
  span: Span,
  is_deep: Bool,
  entries: [Entry],
) {
  holder = places.name_of(target) else return
  builder.mention(span, holder, :copies(is_deep))
  if not entries.is_empty() { values.may_change(edit builder, target, is_addition: false) }
  assign_entries(edit builder, span, target, entries)
}

fn assign_entries(edit builder: Builder, span: Span, owner: Expr, entries: [Entry]) {
  holder = places.name_of(owner) else panic("only a place has parts")
  builder.may_miss(span, looked_up_by_update(owner, entries), is_read: false)
  for entry in entries {
    :shown(key, key_spelling, value) = entry else {
      end_parts(edit builder, span, holder, places.every_key)
      continue
    }

    part = places.keyed(owner, key) else panic("a key that's shown is a literal")
    spelling = Spelling { place: part, span: owner.span, key: key_spelling }
    builder.mention(key.span, part, :assigns(value, spelling))
    builder.mention(key.span, part, :binds(places.name_of(value)))
  }
}

fn looked_up_by_update(owner: Expr, entries: [Entry]) -> List<Text>? {
  var found = List<Text>()
  for entry in entries {
    :shown(key, _, value) = entry else return none
    found.push(try places.keyed(owner, key))
    found += try places.looked_up([value])
  }

  found
}

pub fn end_parts(edit builder: Builder, span: Span, holder: Str, links: Str) {
  builder.mention(span, holder, :changes_inside)
  builder.mention(span, holder, :ends(links))
}

pub fn remove(edit builder: Builder, span: Span, part: Str) {
  builder.mention(span, part, :deletes)
  builder.mention(span, part, :binds(none))
}
