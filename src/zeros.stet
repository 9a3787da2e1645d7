// A name for a zero is judged as that zero is, when it's written out.
import ./expressions
import ./flow { Step }
import ./places
import ./syntax { Expr, Form, PossibleZero }

// Changes the values and the comparisons that name a zero. The graph keeps its reads and its
// branches, so the lines under `if DEBUG:` are still checked.
pub fn write_out(edit steps: [Step], candidates: [PossibleZero]) {
  filled = Set.of(steps.filter_map(step => if step.action is :changes(name, true) {
    "{name}"
  } else {
    none
  }))

  var zeros = Map<Text, Form>()
  for candidate in candidates {
    name = places.name_of(candidate.place) else panic("a possible zero is kept in a place")
    if expressions.is_zero(candidate.value) and not filled.has(name) {
      zeros[name] = candidate.value.form
    }
  }

  if zeros.is_empty() { return }
  for edit step in steps {
    match edit step.action {
      :assigns(variable, value) | :starts(variable, value) => {
        write_literals(edit value, zeros)

        // Filling a list that has another name fills that too, so going back to it starts nothing.
        if places.name_of(value) is some(name) and zeros.has(name) and not filled.has(variable) {
          value.form = :named_zero(value)
        }
      }
      :decides(:is_true(condition), _) => if edit condition.form is :comparison(_, operands) {
        for edit operand in operands[1..] { write_literals(edit operand, zeros) }
      }
      else => {}
    }
  }
}

// Any other zero is an object, which keeps its name.
fn write_literals(edit expr: Expr, zeros: Map<Text, Form>) {
  if expr.form is :variable(name) and zeros.get(name) is some(zero) and zero is :constant(..) {
    expr.form = zero
  } else {
    expressions.edit_parts(edit expr, (edit part) => write_literals(edit part, zeros))
  }
}
