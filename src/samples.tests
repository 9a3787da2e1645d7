// Helpers for tests that check a few lines of Python.
import ./findings
import ./report
import ./syntax { Syntax }

// Puts the lines in a loop, so that the first of them is line 2.
pub fn in_loop(lines: [Str]) -> Text {
  "for t in tenants:\n" + lines.map(line => "  {line}\n").join("")
}

// The variables that are reported for a loop with this body.
pub fn carried(lines: [Str]) -> Text {
  found = findings.find(Syntax.parse(in_loop(lines))).findings
  found.filter(each => each.loop_line == 1).map(each => each.variable).join(" ")
}

// What each variable is called, in a whole script.
pub fn kinds_in(source: Str) -> Text {
  findings.find(Syntax.parse(source)).findings
    .map(each => "{report.name_of(source, each)}: {each.kind.name}")
    .sorted()
    .join(", ")
}

pub fn kinds(lines: [Str]) -> Text { kinds_in(in_loop(lines)) }

// Picks `row` out of a tree, by a number of `if`s.
pub fn picking(root: Str, depth: Int) -> Text {
  choices = List.filled_by(depth, level => "  if t.has{level}: row = row.kind{level}\n")
  "row = {root}\n{choices.join("")}  row = row.blank"
}

// A helper that assigns `fee` with global, and has this body.
pub fn helper(signature: Str, lines: [Str]) -> Text {
  "def {signature}:\n  global fee\n" + lines.map(line => "  {line}\n").join("")
}
