// Puts findings into words.
import printf
import ./findings { Finding }
import ./flow { Question, Step }
import ./story { Story }
import ./syntax { Span, written_name }
import ./verdict { Kind }

const max_quoted_bytes = 100

pub fn describe(script_name: Str, source: Str, finding: Finding) -> Text {
  place = "{printf.replace_control_chars(script_name)}:{finding.assignment.line}"
  heading = "{place}: {finding.kind.label}: `{name_of(source, finding)}` in the loop at line {finding.loop_line}"
  (:likely_leak, some(story)) =
    (finding.kind, finding.story) else return "{heading}, read on line {finding.read.line}"
  "{heading}\n{explain(source, finding, story)}"
}

// A part is spelled as its assignment spells it.
pub fn name_of(source: Str, finding: Finding) -> Text {
  spelling = finding.spelling else return written_name(finding.variable)
  one_line(source[spelling.span.start..spelling.span.end] + spelling.key)
}

fn explain(source: Str, finding: Finding, story: Story) -> Text {
  var lines: List<Text> = [
    "  assignment  {whole_line(source, finding.assignment)}",
    "  branch      {whole_line(source, story.branch.span)}",
    "  read        {whole_line(source, finding.read)}",
  ]

  if story.source.start != finding.assignment.start {
    lines.push("  value from  {whole_line(source, story.source)}")
  }

  lines.push("  first pass")
  lines += story.first_pass.map(step => event(source, finding, step))
  lines.push("  next pass")
  lines += story.before_branch.map(step => event(source, finding, step))
  lines.push(
    "{event(source, finding, story.branch)}, which skips the assignment on line {finding.assignment.line}"
  )
  lines += story.after_branch.map(step => event(source, finding, step))
  lines.push(
    "    line {finding.read.line}: `{name_of(source, finding)}` is read, and still has the first pass's value"
  )
  lines.join("\n")
}

fn event(source: Str, finding: Finding, step: Step) -> Text {
  happening: Text = match step.action {
    :assigns(..) => "`{name_of(source, finding)}` is assigned"
    :decides(question, answer) => "`{excerpt(source[step.span.start..step.span.end])}` {outcome(question, answer != step.is_negated)}"
    else => panic("a story has only assignments and branches")
  }

  "    line {step.span.line}: {happening}"
}

table outcome(question: Question, answer: Bool) -> Str {
  :is_true(_)    | true  => "is true"
  :is_true(_)    | false => "is false"
  :matches       | true  => "matches"
  :matches       | false => "doesn't match"
  :has_item      | true  => "gives an item"
  :has_item      | false => "has no items left"
  :raises        | true  => "raises an exception"
  :raises        | false => "doesn't raise an exception"
  :is_caught(..) | true  => "catches it"
  :is_caught(..) | false => "doesn't catch it"
}

fn whole_line(source: Str, span: Span) -> Text {
  start = source[..span.start].find_last('\n').map(at => at + 1) else 0
  "line {span.line}: {excerpt(source[start..].cut('\n').0)}"
}

// Makes a piece of the script fit on one line, and safe to show in a terminal.
fn one_line(code: Str) -> Text {
  printf.replace_control_chars(code.replace("\t", " ").lines().map(line => line.trim()).join(" "))
}

fn excerpt(code: Str) -> Text {
  text = one_line(code)
  if text.size > max_quoted_bytes { "{text.first_bytes(max_quoted_bytes)}..." } else { text }
}

pub fn summary(script_count: Int, kinds: [Kind]) -> Text {
  leaks = kinds.count(kind => kind is :likely_leak)
  deliberate = (kinds.size - leaks).with_noun("value", "values")
  "Checked {script_count.with_noun("script", "scripts")}: {leaks.with_noun("likely leak", "likely leaks")}, "
    + "{deliberate} carried on purpose."
}
