// Tells apart the assignments whose value is made from the variable's own old value.
import ./expressions
import ./places
import ./syntax { Expr }
import ./verdict { Role }

pub fn role(value: Expr, variable: Str) -> Role {
  claim result is not :gets_skipped
  claim if value.form is :operation(_, _) { result is :adds }

  if not only_chooses(value, variable) { return :adds }
  if ranks(value, variable) { :keeps_best } else { :remembers }
}

fn mentions(expr: Expr, variable: Str) -> Bool {
  expressions.dotted_names(expr).any(name => name == variable or places.is_inside(name, variable))
}

pub fn adds_onto(value: Expr, variable: Str) -> Bool {
  role(value, variable) is :adds and not only_tidies(value, variable)
}

// Whether it adds a fixed number above zero, as `i + 1` does.
pub fn goes_up(value: Expr, variable: Str) -> Bool {
  :operation("Add", [one, other]) = value.form else return false
  (:variable(name), :constant(step, _)) | (:constant(step, _), :variable(name)) =
    (one.form, other.form) else return false
  name == variable and step.to_int() is some(amount) and amount > 0
}

fn is_extreme(function: Expr) -> Bool {
  function.form is :variable(name) | :attribute(_, name)
    and name is "max" | "min" | "maximum" | "minimum"
}

const conversions: List<Text> = [
  "Decimal", "abs", "ceil", "float", "floor", "int", "quantize", "round", "str", "strip",
]

// Whether the old value is only rounded, converted or kept within a limit.
pub fn only_tidies(expr: Expr, variable: Str) -> Bool {
  claim if expr.form is :operation(_, _) { not result }

  :call(function, ..) = expr.form else return expr.form is :variable(_)
  :variable(name) | :attribute(_, name) = function.form else return false
  if not mentions(expr, variable) { return false }
  if function.form is :attribute(owner, _) and not only_tidies(owner, variable) { return false }
  inputs = expressions.call_inputs(expr)
  if is_extreme(function) {
    return inputs.all(each => each.form is :constant(_, _) or only_tidies(each, variable))
  }

  conversions.has(name)
    and inputs.all(each => not mentions(each, variable) or only_tidies(each, variable))
}

// Whether the old value is either kept as it is or replaced, and never combined with another.
fn only_chooses(expr: Expr, variable: Str) -> Bool {
  claim if expr.form is :operation(_, _) { not result }

  match expr.form {
    :variable(_) | :default(_, _) => true
    :attribute(owner, _) | :item(owner, _) => only_chooses(owner, variable)
    :choice(_, if_true, if_false) => is_an_option([if_true, if_false], variable)
    :any_of(_) | :all_of(_) => is_an_option(expressions.parts(expr), variable)
    :call(function, ..) if is_extreme(function) =>
      is_an_option(expressions.call_inputs(expr), variable)
    :call(function, arguments, ..) if function.form is :attribute(_, "get") =>
      arguments is [_, fallback] and is_an_option([fallback], variable)
    else => false
  }
}

fn is_an_option(options: [read Expr], variable: Str) -> Bool {
  options.any(option => mentions(option, variable))
    and options.all(option => not mentions(option, variable) or only_chooses(option, variable))
}

fn ranks(expr: Expr, variable: Str) -> Bool {
  is_ranking = match expr.form {
    :call(function, ..) => is_extreme(function)
    :comparison(operator, _) => expressions.is_ordering(operator)
    else => false
  }

  if is_ranking {
    mentions(expr, variable)
  } else {
    expressions.parts(expr).any(part => ranks(part, variable))
  }
}
