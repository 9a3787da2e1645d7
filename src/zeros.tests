import ./samples { in_loop, kinds_in }

test "a name is a zero if it's assigned only once, outside any loop, and to a zero" {
  (above, kind) = each(
    (
      each(
        "base = 0",
        "base: int; base = 0",
        "base = []",
        "n = 0; base = Money(n)",
        "try: base = 0\nexcept: pass",
      ),
      "running_total",
    ),
    (each("base = 5", "base = ask()", "base = Money(n)", "*base, n = 0, 0", "pass"), "likely_leak"),
    (each("base = 0; base = 0", "base = 0; base += 1", "base = n; n = base"), "likely_leak"),
    (
      each("for n in ns: base = 0", "while n: base = 0", "[(base := 0) for n in ns]"),
      "likely_leak",
    ),
    ("base = 0\ndef load(): global base; base = ask()", "likely_leak"),
    (each("from money import base", "base = 0\nfrom money import base"), "likely_leak"),
    (each("def other(): base = 0", "class Other: base = 0"), "likely_leak"),
  )
  billing = in_loop(["if t.new: total = base", "total += t.rent", "print(total)"])
  expect kinds_in("{above}\n{billing}") == "total: {kind}"
}

test "a function's own name hides a zero" {
  (heading, kind) = each(
    ("run():", "running_total"),
    (each("run(base=0):", "run():\n base = ask()"), "likely_leak"),
  )
  billing = " for t in ts:\n  if t.new: total = base\n  total += t.rent\n  print(total)"
  expect kinds_in("base = 0\ndef {heading}\n{billing}") == "total: {kind}"
}

test "a list that's filled by either name is no zero" {
  (above, adding) = each(("pass", "due.append(t)"), ("base.append(5)", "due = due + [t]"))
  billing = in_loop(["if t.vip: due = base", adding, "print(due)"])
  expect kinds_in("base = []\n{above}\n{billing}") == "due: likely_leak"
}

test "a named zero hides no leak" {
  naming = "ZERO = {each("0", "False", "Decimal(0)")}\n"
  charge = each("if t.space: fee = 50", "if ZERO and t.space: fee = 50", "if t.free: fee = ZERO")
  expect kinds_in(naming + in_loop([charge, "bill(fee)"])) == "fee: likely_leak"
}

test "a fee may be put back to a named zero" {
  billing = in_loop(["if t.space: fee = 50", "bill(fee)", "fee = ZERO"])
  expect kinds_in("ZERO = {each("0", "Decimal(0)")}\nfee = ZERO\n{billing}") == ""
}
