import ./samples { in_loop, kinds_in }

const charge = "if t.space: a.row['fee'] = 50"
const leak = "a.row['fee']: likely_leak"

test "the script's own function reads only the parts that it might use" {
  (use, expected) = each(
    (each("print(#['fee'])", "#.get('fee')", "print(#[k])", "write(#)", "#.items()"), leak),
    (each("return #", "r = #; print(r['fee'])", "[#['fee'] for _ in t]", "amount(t, #)"), leak),
    (each("print(#['name'])", "#.get('name')", "'fee' in #", "r = #; r['name']", "name(r=#)"), ""),
  )
  (parameters, holder, arguments) = each(
    ("t, row", "row", each("t, a.row", "t, row=a.row")),
    ("t, b", "b.row", "t, a"),
    ("t", "a.row", "t"),
  )
  helpers = "def amount(t, r): return r['fee']\ndef name(r): return r['name']\n"
    + "def show({parameters}): {use.replace("#", holder)}\n"
  expect kinds_in(helpers + in_loop([charge, "show({arguments})"])) == expected
}

test "a holder that's passed to no known parameter is read as a whole" {
  (definition, call) = each(
    ("def show(*rows): print(rows)", "show(a.row)"),
    ("def show(t, row): print(t)", "show(*t, a.row)"),
    ("def show(row): pass\nshow = write", "show(a.row)"),
  )
  expect kinds_in("{definition}\n" + in_loop([charge, call])) == leak
}

test "a function that calls itself reads what it reads at any depth" {
  (link, expected) = each(("row", leak), ("next", ""))
  show = "def show(node):\n print(node['fee'])\n show(node.{link})\n"
  expect kinds_in(show + in_loop([charge, "show(a)"])) == expected
}

test "a function's answer is made from the parts that it reads" {
  (key, kind) = each(("total", "running_total"), ("base", "previous_item"))
  adding = in_loop(["print(s['total'])", "s['total'] = add(s, t)"])
  expect kinds_in("def add(s, t): return s['{key}'] + t.rent\n{adding}") == "s['total']: {kind}"
}

test "a function that only reads a holder leaves its flags as they were" {
  (definition, expected) = each(
    ("def check(s): print(s.ok)", ""),
    (each("def check(s): validate(s)", "@timed\ndef check(s): s.ok = ask()"), "fee: likely_leak"),
  )
  billing = ["s.ok = False", "if t.space: s.ok = True; fee = 50", "check(s)", "if s.ok: bill(fee)"]
  expect kinds_in("{definition}\n" + in_loop(billing)) == expected
}
