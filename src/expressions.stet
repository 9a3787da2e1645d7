// What can be told about an expression just by looking at it.
import ./syntax { Clause, Expr, Span }

// The expressions directly inside this one.
pub fn parts(expr: Expr) -> List<read Expr> {
  var found = List<read Expr>()
  match expr.form {
    :variable(_) | :constant(_, _) | :pattern(_, _) | :followed(_, _) => {}
    :attribute(only, _)
      | :default(only, _)
      | :repeated(_, only)
      | :update(only, _)
      | :lent(only, _, _)
      | :negation(only)
      | :walrus(_, only)
      | :passed_key(only)
      | :named_zero(only)
      | :starred(only) => found.push(only)
    :item(first, second) | :catches(first, second) => found = [first, second]
    :choice(condition, if_true, if_false) => found = [condition, if_true, if_false]
    :call(function, arguments, _, during) => {
      found.push(function)
      for argument in arguments { found.push(argument) }
      if during is some(reads) { found.push(reads) }
    }
    :comparison(_, items)
      | :operation(_, items)
      | :all_of(items)
      | :any_of(items)
      | :collection(_, items)
      | :reads(items)
      | :opaque(items) => for item in items { found.push(item) }
    :comprehension(clauses, results) => {
      for clause in clauses {
        :repeats(_, _, part, _) | :filters(part) = clause
        found.push(part)
      }

      for each in results { found.push(each) }
    }
    :own_copy(_, entries) => for entry in entries {
      if entry is :shown(_, _, value) { found.push(value) }
    }
  }

  found
}

// Changes each of those in place.
pub fn edit_parts(edit expr: Expr, change: fn(edit Expr)) {
  match edit expr.form {
    :variable(_) | :constant(_, _) | :pattern(_, _) | :followed(_, _) => {}
    :attribute(only, _)
      | :default(only, _)
      | :repeated(_, only)
      | :update(only, _)
      | :lent(only, _, _)
      | :negation(only)
      | :walrus(_, only)
      | :passed_key(only)
      | :named_zero(only)
      | :starred(only) => change(edit only)
    :item(first, second) | :catches(first, second) => {
      change(edit first)
      change(edit second)
    }
    :choice(condition, if_true, if_false) => {
      change(edit condition)
      change(edit if_true)
      change(edit if_false)
    }
    :call(function, arguments, _, during) => {
      change(edit function)
      for edit argument in arguments { change(edit argument) }
      if edit during is some(reads) { change(edit reads) }
    }
    :comparison(_, items)
      | :operation(_, items)
      | :all_of(items)
      | :any_of(items)
      | :collection(_, items)
      | :reads(items)
      | :opaque(items) => for edit item in items { change(edit item) }
    :comprehension(clauses, results) => {
      for edit clause in clauses {
        match edit clause {
          :repeats(_, _, part, _) | :filters(part) => change(edit part)
        }
      }

      for edit each in results { change(edit each) }
    }
    :own_copy(_, entries) => for edit entry in entries {
      if edit entry is :shown(_, _, value) { change(edit value) }
    }
  }
}

// What the script's own functions read during a call.
pub fn reads_during(call: Expr) -> [Expr] {
  :call(_, _, _, some(during)) = call.form else return []
  :reads(values) = during.form else panic("only reads are made during a call")
  values
}

// All that a call's answer may be made from, apart from its function: its arguments, and then as
// one more input, whatever is read during it.
pub fn call_inputs(call: Expr) -> List<read Expr> {
  var found = List<read Expr>()
  :call(_, arguments, _, during) = call.form else return found
  for argument in arguments { found.push(argument) }
  if during is some(reads) { found.push(reads) }
  found
}

pub data Method { owner: read Expr, name: Str }

// What's called, if that's taken out of an object. A default counts as a nameless method of its
// function.
pub fn method_in(function: Expr) -> Method? {
  match function.form {
    :attribute(owner, name) => Method { owner, name }
    :default(owner, _) => Method { owner, name: "" }
    else => none
  }
}

// Whether a call gives one of its own parts to the script's own function.
pub fn is_lent(part: Expr, call: Expr) -> Bool {
  reads_during(call).any(each => each.form is :lent(holder, _, _) and holder.span == part.span)
}

pub fn can_raise(expr: Expr) -> Bool {
  match expr.form {
    :variable(_) | :constant(_, _) | :default(_, _) => false
    :walrus(_, _) => false  // Its value is asked separately, before the name is assigned.
    :followed(_, _) => false  // The helper's lines are asked instead.
    :repeated(_, _) | :update(_, _) => false  // The call that's written is asked separately.
    :own_copy(..) => false  // It's asked as it's assigned.
    :collection(_, items) => items.any(can_raise)
    :operation("USub", [operand]) => operand.form is not :constant(_, _)
    else => true
  }
}

pub fn only_copies(expr: Expr) -> Bool {
  match expr.form {
    :variable(_) | :constant(_, _) | :default(_, _) => true
    :attribute(owner, _) => only_copies(owner)
    :item(owner, key) => key.form is :constant(_, _) and only_copies(owner)
    :collection(_, items) => items.all(only_copies)
    else => false
  }
}

// Whether it's true, for a literal that's always true or always false.
pub fn fixed_truth(expr: Expr) -> Bool? {
  match expr.form {
    :constant(_, is_true) => is_true
    :pattern(_, true) => true
    :collection(_, items) if items.is_empty() => false
    :collection(_, items) if items.any(item => item.form is not :starred(_)) => true
    else => none
  }
}

const total_types: List<Text> = [
  "Counter", "DataFrame", "Decimal", "Fraction", "OrderedDict", "deque", "dict", "float", "int",
  "list", "set", "timedelta",
]

// Whether it's what a total starts from, such as `0`, `[]`, `set()` or `Money("0.00", "USD")`.
pub fn is_zero(expr: Expr) -> Bool {
  if expr.form is :named_zero(_) { return true }
  :call(function, _, keywords, _) = expr.form else return fixed_truth(expr) == false
  :variable(name) | :attribute(_, name) = function.form else return false
  inputs = call_inputs(expr)
  if name is "defaultdict" | "zeros" { return inputs.size - keywords.size <= 1 }
  if total_types.has(name) { return inputs.all(each => literal_amount(each) == 0.0) }

  // A capital marks a class. With any other call, such as `fees.pop(0)`, the 0 may be an index.
  name[0] is 'A'..='Z' and match inputs {
    [amount] => literal_amount(amount) == 0.0
    [amount, unit] => literal_amount(amount) == 0.0
      and (keywords is ["currency"]
        or (unit.form is :constant(_, _) and literal_amount(unit) is none))
    else => false
  }
}

fn literal_amount(expr: Expr) -> F64? {
  if expr.form is :constant(text, _) { text.trim_chars("'").to_float() } else { none }
}

// Whether a loop over it is sure to run, as one over `(a, b)` or `range(3)` is.
pub fn surely_has_items(expr: Expr) -> Bool {
  if expr.form is :operation("Set", items) {
    return items.any(item => item.form is not :starred(_))
  }

  :call(function, arguments, _, during) = expr.form else return fixed_truth(expr) == true
  if function.form is :variable("enumerate" | "list" | "reversed" | "sorted") {
    return arguments is [items, ..] and surely_has_items(items)
  }

  if function.form is not :variable("range") or during is not none { return false }
  match arguments.map(whole_number) {
    [some(end)] => end > 0
    [some(start), some(end)] => start < end
    [some(start), some(end), some(step)] => if step > 0 { start < end } else { start > end }
    else => false
  }
}

fn whole_number(expr: Expr) -> Int? {
  match expr.form {
    :constant(text, _) => text.to_int()
    :operation("USub", [operand]) => whole_number(operand).map(number => -number)
    else => none
  }
}

// A name that no script can use, for what a followed call returns.
pub fn result_name(call: Int) -> Text { "<result> {call}" }

// It follows a function's name, to name a default. None of the function's own fields can have it.
pub fn default_link(parameter: Str) -> Text { ".<{parameter}>" }

// The name by which a condition depends on an object, and a step changes one. It can't be
// `places.name_of`, for two reasons. It stops at a key, since `row["fees"]` can also be got at as
// `row[k]` or `row.get("fees")`, so a change there has to count as one to `row`. And it names a
// followed call's answer, which is no place, since that has lines to run and isn't just read.
pub fn dotted_name(expr: Expr) -> Text? {
  claim if expr.form is :variable(name) { result == name }

  match expr.form {
    :variable(name) => name
    :followed(call, _) => result_name(call)
    :attribute(owner, name) => "{try dotted_name(owner)}.{name}"
    :default(function, parameter) => "{try dotted_name(function)}{default_link(parameter)}"
    else => none
  }
}

// For `t.space.fee`, that's also `t.space` and `t`. A comprehension's own names are left out, since
// they're only made from its other ones.
pub fn dotted_names(expr: Expr) -> Set<Text> {
  claim if expr.form is :variable(name) { result.has(name) }
  claim if expr.form is :operation(_, operands) {
    every operand in operands {
      if operand.form is :variable(name) { result.has(name) }
    }
  }

  var names = Set<Text>()
  if dotted_name(expr) is some(name) { names.add(name) }
  for part in parts(expr) { names.add_all(dotted_names(part)) }
  if expr.form is :comprehension(clauses, _) {
    own = own_names(clauses)
    names.retain(name => not own.has(name.cut('.').0))
  }

  names
}

pub fn own_names(clauses: [Clause]) -> List<Text> {
  clauses.flat_map(clause => if clause is :repeats(_, _, _, names) { names } else { [] })
}

// The name of what this is, or is inside of. For `t.fees[0][i].paid`, that's `t.fees` by
// `dotted_name`, and `t.fees[0]` by `places.name_of`.
pub fn enclosing(expr: Expr, name_for: fn(Expr) -> Text?) -> Text? {
  if name_for(expr) is some(name) { return name }
  :attribute(owner, _) | :item(owner, _) = expr.form else return none
  enclosing(owner, name_for)
}

// The named objects that a value may be, hold or come out of. For `enumerate(db.rows())`, it's
// `db`.
pub fn objects_in(expr: Expr) -> List<read Expr> {
  if expr.form is :followed(_, written) | :repeated(_, written) | :update(written, _) {
    return objects_in(written)
  }

  if enclosing(expr, dotted_name) is not none { return [expr] }
  match expr.form {
    :call(function, arguments, ..) if method_in(function) is some(method) =>
      objects_in(method.owner) + arguments.flat_map(objects_in)
    :call(_, items, ..) | :collection(_, items) => items.flat_map(objects_in)
    :starred(items) => objects_in(items)
    else => []
  }
}

// Functions and methods that change nothing, and give the same answer each time.
const pure_functions: List<Text> = [
  "abs", "bool", "endswith", "float", "get", "int", "isdigit", "isinstance", "len", "lower",
  "startswith", "str", "strip", "upper",
]

pub fn is_pure_call(expr: Expr) -> Bool {
  :call(function, arguments, keywords, _) = expr.form else return false
  :variable(name) | :attribute(_, name) = function.form else return false

  // A `get` with no key takes the next item from a queue.
  pure_functions.has(name) and (name != "get" or arguments.size > keywords.size)
}

const query_prefixes: List<Text> = ["can_", "has_", "is_", "needs_", "should_"]
const query_names: List<Text> = ["hasattr", "isna", "isnan", "isnull", "notna", "notnull"]

// Whether it's a call whose name says that it only asks about something, as `t.has_space()` does.
pub fn is_query(expr: Expr) -> Bool {
  :call(function, ..) = expr.form else return false
  function.form is :variable(name) | :attribute(_, name)
    and (query_names.has(name)
      or query_prefixes.any(prefix => name.trim_prefix("_").starts_with(prefix)))
}

pub fn has_query(expr: Expr) -> Bool { is_query(expr) or parts(expr).any(part => has_query(part)) }

// Two expressions with the same key have the same value, unless something in them has changed.
pub fn stable_key(expr: Expr) -> Text? {
  operator: Text = match expr.form {
    :variable(text) | :constant(text, _) => return text
    :followed(call, _) => return result_name(call)
    :passed_key(literal) => return stable_key(literal)
    :attribute(_, name) => ".{name}"
    :default(_, parameter) => default_link(parameter)
    :item(_, _) => "item"
    :lent(..) => "lent"
    :reads(_) => "reads"
    :named_zero(_) => "zero"
    :catches(..) => "catches"
    :call(_, _, keywords, _) if is_pure_call(expr) or is_query(expr) => "call {keywords.join(" ")}"
    :collection(name, _) | :comparison(name, _) | :operation(name, _) => name
    else => return none
  }

  var keys = List<Text>()
  for part in parts(expr) { keys.push(try stable_key(part)) }
  operation_key(operator, keys)
}

pub fn operation_key(operator: Str, operands: [Text]) -> Text {
  "{operator}({operands.join(", ")})"
}

pub fn is_ordering(operator: Str) -> Bool {
  operator.starts_with("Lt") or operator.starts_with("Gt")
}

pub fn without_negation(expr: Expr) -> read Expr {
  if expr.form is :negation(operand) { without_negation(operand) } else { expr }
}

// The simple tests that can be a condition's last when it has this answer, and their own answers.
// `a or b` can be true after either, but is only false after `b`.
pub fn last_tests(condition: Expr, answer: Bool) -> List<(Span, Bool)> {
  match (condition.form, answer) {
    (:negation(operand), _) => last_tests(operand, not answer)
    (:any_of(operands), true) | (:all_of(operands), false) =>
      operands.flat_map(operand => last_tests(operand, answer))
    (:any_of([.., last]), false) | (:all_of([.., last]), true) => last_tests(last, answer)
    else => [(condition.span, answer)]
  }
}
