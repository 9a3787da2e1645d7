// A comprehension is judged as the loop that it spells out.
import ./findings
import ./samples { carried, kinds, kinds_in }
import ./syntax { Syntax }

const amount = "def amount(t):\n global fee\n if t.space: fee = 50\n return t.rent + fee\n"

test "a comprehension is a loop wherever it's written" {
  place = each(
    "run = lambda ts: #",
    "later(lambda: #)",
    "class Bills: due = #",
    "def run(due=#): pass",
    `print(f"{#}")`,
    "due = [# for month in months]",
    "due = [each for each in #]",
    "while #: break",
    "def keep(*bills): global kept; kept = 1\nkeep(1, #)",
    "def run(): global kept; kept = 1; return #\nfor month in months: run()",
  )
  expect kinds_in(amount + place.replace("#", "[amount(t) for t in ts]")) == "fee: likely_leak"
}

test "a comprehension may leak a field, or a part of one of its own names" {
  billing = "class B:\n def amount(self, t):\n  if t.space: self.fee = 50\n  return self.fee\n"
  expect kinds_in("{billing} def run(self): return [self.amount(t) for t in ts]")
    == "self.fee: likely_leak"

  fill = "def fill(row, t):\n if t.space: row.fee = 50\n write(row)\n"
  (written, expected) = each(
    ("fill(b.row, t) for b in bs for t in b.ts", "row.fee: likely_leak"),
    (each("fill(t.row, t) for t in ts", "fill(row, t) for t in ts for row in t.rows"), ""),
  )
  expect kinds_in("{fill}[{written}]") == expected
}

test "a function that a comprehension calls may read what only that assigns" {
  written = "[(t.space and row.update(fee=50), show()) for t in ts]"
  expect kinds_in("def show(): write(row)\ndef run(): return {written}")
    == `row["fee"]: likely_leak`
}

test "a comprehension's own names are never reported" {
  written = each(
    "[n for n in [0] for t in ts for n in [n + t.rent]]",
    "[s for t in ts if t.new or s for s in t.spaces]",
    "[[t for t in t.subtenants] for t in ts]",
  )
  expect kinds_in(written) == ""
  expect carried(["try: {written}", "except Oops: pass"]) == ""
}

test "a comprehension's own name isn't the one that a helper assigns" {
  expect kinds_in("{amount}[amount(t) for t in ts for fee in [0]]") == "fee: likely_leak"
}

test "a comprehension's value doesn't vary with its own names" {
  expect kinds(["if rates is None: rates = \{r.id: r for r in load()}", "bill(rates)"])
    == "rates: previous_item"
}

test "each for of a comprehension is a loop at its own line" {
  (written, lines) = each(
    ("[(n := n + 1)\n for b in bs\n if b\n for t in b]", "2 4"),
    ("[(n := n + 1) for\n t in ts]", "1"),
    ("[(n := n + 1\n )  # for\n for (\n t\n) in ts]", "3"),
    ("[(n := n + 1, '#') for b in before\n async for\n t in b]", "1 2"),
  )
  found = findings.find(Syntax.parse(written)).findings
  expect found.map(each => "{each.loop_line}").join(" ") == lines
}
