import ./samples { in_loop }
import ./syntax { Syntax }

fn only_leak(lines: [Str]) -> Text {
  source = in_loop(lines)
  [leak] = findings.find(Syntax.parse(source)).findings.filter(each => each.kind is :likely_leak)
    else panic("expected one leak")
  describe("a.py", source, leak)
}

// The two passes of a loop's only leak, without their first lines, which take an item.
fn passes(lines: [Str]) -> List<Text> {
  text = only_leak(lines)
  text.lines()[5..].filter(line => not line.contains("`tenants`")).map(line => "{line.trim()}")
}

const stale = "`fee` is read, and still has the first pass's value"

test "only the branches that matter are shown" {
  expect passes([
    "if t.late: warn()",
    "if t.a: fee = 1",
    "elif t.b: fee = 2",
    "if t.away: continue",
    "bill(fee)",
  ])
    == [
      "line 3: `t.a` is true",
      "line 3: `fee` is assigned",
      "next pass",
      "line 3: `t.a` is false, which skips the assignment on line 3",
      "line 4: `t.b` is false",
      "line 5: `t.away` is false",
      "line 6: {stale}",
    ]
}

test "the first pass shows how the value gets past a reset" {
  expect passes(["if not t.free: fee = 1", "fee += 2", "if t.away: continue", "fee = 0"]) == [
    "line 2: `t.free` is false",
    "line 2: `fee` is assigned",
    "line 3: `fee` is assigned",
    "line 4: `t.away` is true",
    "next pass",
    "line 2: `t.free` is true, which skips the assignment on line 2",
    "line 3: {stale}",
  ]
}

test "an exception can be the branch" {
  expect passes(["try: fee = fees[t]", "except KeyError: pass", "bill(fee)"]) == [
    "line 2: `fee` is assigned",
    "next pass",
    "line 2: `fees[t]` raises an exception, which skips the assignment on line 2",
    "line 3: `KeyError` catches it",
    "line 4: {stale}",
  ]
}

test "a search that finds nothing is blamed on its condition" {
  expect passes(["for s in spaces:", "  if s.owner == t: fee = s.fee; break", "bill(fee)"]) == [
    "line 2: `spaces` gives an item",
    "line 3: `s.owner == t` is true",
    "line 3: `fee` is assigned",
    "next pass",
    "line 2: `spaces` gives an item",
    "line 3: `s.owner == t` is false, which skips the assignment on line 3",
    "line 4: {stale}",
  ]
}

test "a lookup isn't blamed on the key that it's kept for" {
  expect passes(["if t.space and t.lot != lot: lot = t.lot; fee = rates[lot]", "bill(fee)"])
    .has("line 2: `t.space` is false, which skips the assignment on line 2")
}

test "a leak in nested loops is told once" {
  expect passes(["for s in t:", "  match s:", "    case [fee]: pass", "  bill(fee)"])
    .has("line 4: `[fee]` doesn't match, which skips the assignment on line 4")
}

test "a leak between tenants isn't told as one between a tenant's months" {
  use = each("bill(t, m, fee)", "print(t['name'], m, fee)")
  expect only_leak(["for m in months:", "  if t['space']: fee = 50", "  {use}"])
    .starts_with("a.py:3: likely leak: `fee` in the loop at line 1\n")
}

test "the assignment that's named is the skipped one, even if the value came from another" {
  expect only_leak([
    "if t.space:",
    "  fee = t.space.fee",
    "bill(fee)",
    "fee = t.pet_fee",
    "bill(fee)",
  ]) == """
    a.py:3: likely leak: `fee` in the loop at line 1
      assignment  line 3: fee = t.space.fee
      branch      line 2: if t.space:
      read        line 4: bill(fee)
      value from  line 5: fee = t.pet_fee
      first pass
        line 1: `tenants` gives an item
        line 5: `fee` is assigned
      next pass
        line 1: `tenants` gives an item
        line 2: `t.space` is false, which skips the assignment on line 3
        line 4: {stale}
    """
}

expect excerpt("f(a,\n\t  '\x1b')") == "f(a, '\u{fffd}')"
expect excerpt("a" + "é".repeat(60)) == "a" + "é".repeat(49) + "..."

test "a flag's comparison is told as it's written" {
  expect passes(["free = False", "if t.a: free = True", "if free == False: fee = 1", "bill(fee)"])
    == [
      "line 4: `free == False` is true",
      "line 4: `fee` is assigned",
      "next pass",
      "line 4: `free == False` is false, which skips the assignment on line 4",
      "line 5: {stale}",
    ]
}

// The lines of the loops that a script's leaks are told for.
fn leaking_loops(source: Str) -> List<Int> {
  findings.find(Syntax.parse(source)).findings
    .filter(each => each.kind is :likely_leak)
    .map(each => each.loop_line)
}

test "a helper's leak is told for each loop that calls it" {
  billing = in_loop(["look(t)", "bill(fee)"])
  expect leaking_loops("def look(t):\n global fee\n if t.space: fee = 50\n{billing}{billing}")
    == [4, 7]
}

test "a leak is told once, though one of its nested loops is in a helper" {
  (condition, line) = each(("m.is_winter", 3), ("t['space']", 6))
  look =
    "def look(t):\n global fee\n for m in months:\n  if {condition}: fee = 50\n  bill(t, fee)\n"
  expect leaking_loops(look + in_loop(["look(t)"])) == [line]
}

test "a helper's read above the assignment doesn't excuse the same line's read below it" {
  show = "def show():\n global count\n count = print(fee)\n"
  expect leaking_loops(show + in_loop(["show()", "if t.space: fee = 50", "show()"])) == [4]
}

test "a global is named as it's written, even if the loop has a local of that name" {
  source = "def look(t):\n global fee\n if t.space: fee = 50\n bill(fee)\n"
    + "def main(fee):\n for t in ts: look(t)"
  [leak] = findings.find(Syntax.parse(source)).findings else panic("expected one finding")
  expect describe("a.py", source, leak).count("`fee`") == 3
}

test "a leak through a holder that only some paths share shows the branch that shares it" {
  text =
    only_leak(["if t.new: row = \{}", "else: row = blank", "if t.space: row.fee = 1", "write(row)"])
  expect text.count("    line 2: `t.new` is false\n") == 2
}

test "a part has one spelling all through its report" {
  text = only_leak(["if t.space: row.update(fee=1)", "row['fee'] += 2", "write(row)"])
  expect text.count("`row[\"fee\"]`") == 4
}

test "an accepted leak is told once, for the loop that the leak would be" {
  (condition, line) = each(("m.is_winter", 2), ("t['space']", 1))
  source =
    in_loop(["for m in months:", "  if {condition}: fee = 50  # leftover: ok", "  bill(fee)"])
  expect findings.find(Syntax.parse(source)).findings.map(each => describe("a.py", source, each))
    == ["a.py:3: accepted: `fee` in the loop at line {line}, read on line 4"]
}
