// A helper's default is the same holder at every call that leaves it out.
import ./samples { helper, in_loop, kinds_in }

test "a part of a helper's default is judged as a global's is" {
  (lines, expected) = each(
    ("if t.space: row['fee'] = 50", "row['fee']: likely_leak"),
    ("row['fee'] += t.rent", "row['fee']: running_total"),
    ("if 'db' not in row: row['db'] = connect()", "row['db']: previous_item"),
    ("if t.space: row['fee'] = 50\n write(row); row['fee'] = 0; return", ""),
  )
  billing = each(in_loop(["invoice(t)"]), "[invoice(t) for t in tenants]")
  expect kinds_in("def invoice(t, row=\{'fee': 0}):\n {lines}\n write(row)\n{billing}") == expected
}

test "each default is a holder of its own" {
  helpers = "def look(t, a=\{}, b=\{}):\n b.clear()\n if t.space: a['fee'] = 50\n write(a)\n"
    + "def start(a=\{}): a.clear()\n"
  expect kinds_in(helpers + in_loop(["start()", "look(t)"])) == "a['fee']: likely_leak"
}

test "what's set up from a default is set up once" {
  look = helper("look(rates={each("RATES", "load()", "-1")})", ["if fee is None: fee = f(rates)"])
  expect kinds_in(look + in_loop(["look()", "bill(fee)"])) == "fee: previous_item"
}

test "a call that isn't followed reads the holder that its default shares" {
  (show, charge) = ("def show(r=row): write(r)", "if t.space: row.fee = 50")
  source = each("{show}\n{in_loop([charge, "show()"])}", in_loop([charge, show, "show()"]))
  expect kinds_in(source) == "row.fee: likely_leak"
}

test "reading a default can't raise" {
  start = helper("start(base=load())", ["fee = base"])
  expect kinds_in(start + in_loop(["try: start(); fee = fees[t]", "except: pass", "bill(fee)"]))
    == ""
}
