// A flag is a variable that's only given True or False.
import ./flow { Step }
import ./syntax { Expr }

// Makes each branch on `found == True`, or the like, a branch on the flag itself.
pub fn simplify_tests(edit steps: [Step]) {
  var is_flag = Map<Text, Bool>()
  for step in steps {
    :assigns(name, value) | :starts(name, value) = step.action else continue
    is_flag[name] = is_flag.get(name) != false and value.form is :constant("True" | "False", _)
  }

  for edit step in steps {
    :decides(:is_true(condition), answer) = step.action else continue
    compared = compared_with_bool(condition) else continue
    if is_flag.get(compared.name) != true { continue }

    flag = Expr { span: condition.span, form: :variable(compared.name) }
    step.action = :decides(:is_true(flag), answer != compared.is_negated)
    step.is_negated = compared.is_negated
  }
}

data Compared { name: Text, is_negated: Bool }

fn compared_with_bool(condition: Expr) -> Compared? {
  :comparison(operator, [left, right]) = condition.form else return none
  (:variable(name), :constant(text, is_true)) | (:constant(text, is_true), :variable(name)) =
    (left.form, right.form) else return none
  if text is not "True" | "False" { return none }

  match operator {
    "Eq" | "Is" => Compared { name, is_negated: not is_true }
    "NotEq" | "IsNot" => Compared { name, is_negated: is_true }
    else => none
  }
}
