// Names for places. A place is a plain name or a part, and each link of a part begins with a dot,
// as in `self.row.['fee']`. So the names of all that's in a holder have the same prefix.
import ./expressions { Method }
import ./syntax { Expr }

// `expressions.dotted_name` says why it's a different name from this one.
pub fn name_of(expr: Expr) -> Text? {
  match expr.form {
    :variable(name) => name
    :attribute(owner, field) => "{try name_of(owner)}.{field}"
    :default(function, parameter) => "{try name_of(function)}{expressions.default_link(parameter)}"
    :item(owner, key) => try keyed(owner, key)
    else => none
  }
}

// The name of `holder[key]`, if that's a part.
pub fn keyed(holder: Expr, key: Expr) -> Text? {
  :constant(text, _) = key.form else return none
  is_key =
    text[0] is '\'' | '"' or text.bytes.all(byte => byte.is_digit()) or text.starts_with("0x")
  if is_key { "{try name_of(holder)}{key_link(text)}" } else { none }
}

// `"fee" in row`, or `"fee" not in row`
pub data KeyTest { holder: read Expr, key: read Expr, part: Text, answer_if_missing: Bool }

pub fn key_test(expr: Expr) -> KeyTest? {
  :comparison(operator, [key, holder]) = expr.form else return none
  if operator is not "In" | "NotIn" { return none }
  KeyTest { holder, key, part: try keyed(holder, key), answer_if_missing: operator == "NotIn" }
}

// A method that's called on a place, and isn't one of the script's own. `part` is what its first
// argument would pick out as a key.
pub data MethodCall {
  owner: read Expr,
  holder: Text,
  method: Str,
  inputs: List<read Expr>,
  has_key: Bool,
  part: Text?,
}

pub fn method_call(expr: Expr) -> MethodCall? {
  :call(function, _, keywords, _) = expr.form else return none
  Method { owner, name } = try expressions.method_in(function)
  if expressions.is_lent(owner, expr) { return none }
  holder = try name_of(owner)
  inputs = expressions.call_inputs(expr)
  has_key = inputs.size > keywords.size
  part = if has_key { keyed(owner, inputs[0]) } else { none }
  MethodCall { owner, holder, method: name, inputs, has_key, part }
}

pub fn key_link(literal: Str) -> Text { ".[{literal.replace(".", `\x2e`)}]" }

// These follow a holder's name, to make the prefix of all its parts, or of its keys.
pub const every_part = "."
pub const every_key = ".["

pub fn inside(holder: Str) -> Text { holder + every_part }

pub fn is_inside(place: Str, holder: Str) -> Bool {
  place.starts_with(holder) and place.get(holder.size) == '.'
}

pub fn is_part(place: Str) -> Bool { place.has('.') }

pub fn root(place: Str) -> Str { place.cut('.').0 }

// The plain name comes first.
pub fn holders(place: Str) -> List<Text> {
  var found = List<Text>()
  for at, byte in place.bytes {
    if byte == '.' { found.push(place[..at]) }
  }

  found
}

pub fn with_holders(place: Str) -> List<Text> {
  var found = holders(place)
  found.push(place)
  found
}

// The parts in some values, unless there's something else in them that may raise.
pub fn looked_up(values: [read Expr]) -> List<Text>? {
  var found = List<Text>()
  for value in values {
    if value.form is :collection(..) {
      found += try looked_up(expressions.parts(value))
    } else if method_call(value) is some(call) and call.method == "get" {
      found.push(try call.part)
      found += try looked_up(call.inputs)
    } else if expressions.can_raise(value) {
      found.push(try name_of(value))
    }
  }

  found
}

// Whether a value is a place, which is another one or is inside of it.
pub fn is_within(value: Expr, other: Expr) -> Bool {
  name_of(value) is some(place)
    and name_of(other) is some(holder)
    and (place == holder or is_inside(place, holder))
}

// Whether an assignment gives the holders in its value other names, and doesn't take them apart.
pub fn can_share(target: Expr, value: Expr) -> Bool {
  match (target.form, value.form) {
    (:collection(_, targets), :collection(_, values)) => targets.size == values.size
      and (every at in 0..targets.size { can_share(targets[at], values[at]) })
    (_, :collection(..)) => false
    else => name_of(target) is not none
  }
}

pub fn is_read_by(value: Expr, part: Str) -> Bool {
  name_of(value) == part
    or method_call(value)?.part == part
    or expressions.parts(value).any(inner => is_read_by(inner, part))
}
