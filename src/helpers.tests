import ./samples { helper, in_loop, kinds_in }
import ./syntax { Syntax }

// Which calls are followed

test "a call is followed only if it's sure to run the helper's lines" {
  clear = helper("clear()", ["fee = 0"])
  (definition, call, expected) = each(
    ("async {clear}", "await clear()", ""),
    ("async {clear}", "clear()", "fee: likely_leak"),
    ("{clear}  yield\n", "clear()", "fee: likely_leak"),
    ("@cache\n{clear}", "clear()", "fee: likely_leak"),
    ("{clear}clear = log\n", "clear()", "fee: likely_leak"),
    (clear, "later(lambda: clear())", "fee: likely_leak"),
    (clear, "[clear() for s in t.spaces]", "fee: likely_leak"),
    (clear, "t.clear()", "fee: likely_leak"),
  )
  expect kinds_in(definition + in_loop([call, "if t.space: fee = 50", "bill(fee)"])) == expected
}

test "a call is followed if it assigns a part of a holder that it didn't make" {
  (line, expected) = each(
    ("if t.space: #['fee'] = 50", "#['fee']: likely_leak"),
    ("#['fee'] += 1", "#['fee']: running_total"),
  )
  (definition, holder, call) = each(
    ("def fill(row, t):", "row", each("fill(a.b, t)", "fill(t=t, row=a.b)", "a = fill2(a, t)")),
    ("def fill(t):", "a.b", "fill(t)"),
    ("def fill(c, t):\n row = c.b", "row", "fill(a, t)"),
  )
  helpers = "{definition}\n {line}\ndef fill2(c, t): fill(c.b, t); return c\n".replace("#", holder)
  found = kinds_in(helpers + in_loop([call, "bill(a.b['fee'])"]))
  expect found.trim_prefix("a: previous_item, ") == expected.replace("#", holder)
}

test "a function that only assigns parts of its own holders isn't followed" {
  body = each("row = dict(row); row['a'] = 1", "own = \{}; fill(own)", "rest.pop('a')")
  helpers = "def fill(row): row['a'] = 1\ndef show(row, **rest): {body}\n"
  expect Syntax.parse(helpers + in_loop(["show(invoice)"])).calls.is_empty()
}

test "a helper above the loop may give a variable its starting value" {
  billing = in_loop(["if t.space: fee = 50", "bill(fee)", "clear()"])
  expect kinds_in(helper("clear()", ["fee = 0"]) + "clear()\n{billing}") == ""
}

// Parameters and locals

test "a parameter is the argument that it's given, however that's passed" {
  (signature, condition, call) = each(
    ("look(tenant)", "tenant.space", "look(t)"),
    ("look(n, *, tenant)", "tenant.space", "look(tenant=t, n=log(t))"),
    ("look(space)", "space", "look(t.space)"),
    ("look(t, space)", "space", "look(t, t.space)"),
    ("look(t, always=False)", "always or t.space", "look(t)"),
  )
  look = helper(signature, ["if {condition}: fee = 50"])
  expect kinds_in(look + in_loop([call, "if t.space: bill(fee)"])) == ""
  expect kinds_in(look + in_loop([call, "if t.pet: bill(fee)"])) == "fee: likely_leak"
}

test "a parameter isn't its argument once either may have changed" {
  (signature, change, call) = each(
    ("look(t)", "t = t.partner", "look(t)"),
    ("look(t)", "pass", "look(t.partner)"),
    ("look(tenant)", "global t; t = tenant.partner", "look(t)"),
  )
  record = if signature == "look(t)" { "t" } else { "tenant" }
  look = helper(signature, [change, "if {record}.space: fee = 50"])
  expect kinds_in(look + in_loop([call, "if t.space: bill(fee)"])) == "fee: likely_leak"

  moving = helper("look(t, space)", ["t.space = ask()", "if space: fee = 50"])
  expect kinds_in(moving + in_loop(["look(t, t.space)", "if t.space: bill(fee)"]))
    == "fee: likely_leak"
}

test "a record's part is still known by its parameter if the helper fills in another holder" {
  fill = "def fill(row, t, space):\n if space: row.fee = 50\n"
  expect kinds_in(fill + in_loop(["fill(a, t, t.space)", "if t.space: bill(a.fee)"])) == ""
}

test "a parameter that's given no argument is new at each call too" {
  (parameter, line) = each(("n=-1", "if t.space: n = 50"), ("**n", "if t.space: n['fee'] = 50"))
  look = helper("look(t, {parameter})", ["fee = 0", line, "bill(n)"])
  expect kinds_in(look + in_loop(["look(t)"])) == ""
}

test "a key that's a helper's parameter isn't shown, even if it's given a literal" {
  put = "def put(row, k, value): row[k] = value\n"
  expect kinds_in(put + in_loop(["if t.space: put(a, 'fee', 50)", "write(a)"])) == ""
  expect kinds_in(put + in_loop(["put(a, 'name', t)", "if t.space: a['fee'] = 50", "write(a)"]))
    == ""
}

test "a function that's passed to a helper reads where the helper calls it" {
  (default, expected) = each(("pass", "fee: likely_leak"), ("fee = 0", ""))
  use = each("then(t)", "apply(then, t)")
  look = helper("look(t, then)", [default, "if t.space: fee = 50", use])
  passed = each("show", "lambda t: bill(t, fee)")
  expect kinds_in("def show(t): bill(t, fee)\n{look}" + in_loop(["look(t, {passed})"])) == expected
}

test "a helper's locals are new at each call, and aren't the loop's" {
  look = helper("look(t)", ["if t.space: due = 50", "fee = due"])
  expect kinds_in(look + in_loop(["look(t)", "bill(fee)"])) == ""

  resetting = helper("look(t)", ["due = fee = 0"])
  expect kinds_in(resetting + in_loop(["look(t)", "if t.space: due = 50", "bill(due)"]))
    == "due: likely_leak"
}

// Returns and answers

test "a helper's return ends only the call, and its exit ends the script" {
  (ending, expected) = each(("return", "fee: likely_leak"), ("sys.exit(1)", ""), ("raise Oops", ""))
  look = helper("look(t)", ["for s in t.spaces: fee = s.fee; return", ending])
  expect kinds_in(look + in_loop(["look(t)", "bill(fee)"])) == expected
}

test "a helper's dead lines count just as the loop's would" {
  look = helper("look(t)", ["global first", "first = False", "return", "first = True"])
  expect kinds_in(look + in_loop(["if first: fee = t.fee", "bill(fee)", "look(t)"]))
    == kinds_in(in_loop([
      "if first: fee = t.fee",
      "bill(fee)",
      "first = False",
      "continue",
      "first = True",
    ]))
}

test "a helper's answer goes with the path that returns it" {
  ending = each("  return True\n  return False", "  return 'yes'", "return t.space")
  look = helper("look(t)", ["if t.space:", "  fee = t.fee", ending])
  (asking, expected) = each(
    ("if look(t): bill(fee)", ""),
    ("if not look(t): continue\n  bill(fee)", ""),
    ("if t.active and look(t): bill(fee)", ""),
    ("if look(t) or t.pet: bill(fee)", "fee: likely_leak"),
  )
  expect kinds_in(look + in_loop([asking])) == expected
}

test "what a helper returns is assigned as if it were written at the call" {
  flagging = helper("look(t)", ["if t.space: fee = t.fee; return True, t", "return False, t"])
  expect kinds_in(flagging + in_loop(["found, _ = look(t)", "if found == True: bill(fee)"])) == ""

  adding = helper("add(old, t)", ["fee = 0", "if t.free: return old", "return old + t.rent"])
  sum = each("add(total, t)", "round(add(total, t))", "add(total, t) or 0")
  expect kinds_in(adding + in_loop(["if t.is_first: total = 0", "total = {sum}", "print(total)"]))
    == "total: running_total"

  rating = helper("rate_for(t)", ["fee = 0", "if t.free: return t.base", "return t.rate"])
  expect kinds_in(rating + in_loop(["if rate is None: rate = rate_for(t)", "bill(rate)"]))
    == "rate: likely_leak"
}

test "a helper that's followed chooses a best by its own lines" {
  (lines, kind) = each(
    ("return old is None or new.owed > old.owed", "best_so_far"),
    ("if old is None: return True\n  return new.owed > old.owed", "best_so_far"),
    ("if new.owed > old.owed: return True", "best_so_far"),
    ("return beats(new, old)", "best_so_far"),
    ("return new.space", "likely_leak"),
  )
  billing = in_loop(["if better(t, best): best = t", "print(best)"])
  expect kinds_in(helper("better(new, old)", ["fee = 0", lines]) + billing) == "best: {kind}"
}

test "a question that's followed repeats its answer, unless it changes what it reads" {
  (lines, expected) = each(
    ("fee = 0; return db.find(t)", ""),
    ("fee = 0; return any(s.is_held() for s in t.spaces)", ""),
    ("fee += 1; return db.find(fee)", "due: likely_leak, fee: running_total"),
  )
  billing = in_loop(["if has_space(t): due = 50", "if has_space(t): bill(due)"])
  expect kinds_in(helper("has_space(t)", [lines]) + billing) == expected

  once = in_loop(["if is_weekend(): due = 50", "bill(due)"])
  expect kinds_in(helper("is_weekend()", ["fee = 0", "return ask()"]) + once) == "due: likely_leak"
}

// Holders that a helper is given

test "a helper may end a part's old value in any of the ways that the loop may" {
  ending = each("row['fee'] = 0", "row.clear()", "row.pop('fee', 0)", "row.update(d)", "del row[k]")
  billing = in_loop(["start(invoice)", "if t.space: invoice['fee'] = 50", "write(invoice)"])
  expect kinds_in("def start(row): {ending}\n{billing}") == ""
}

test "a helper's own holder, and the loop's record, are new each time" {
  (first, call) = each(
    ("pass", each("fill(t, t)", "fill(t.row, t)", "fill(\{}, t)", "fill(rows[i], t)")),
    (each("row = dict(row)", "row = \{}"), "fill(invoice, t)"),
  )
  fill = "def fill(row, t):\n {first}\n if t.space: row['fee'] = 50\n write(row)\n"
  expect kinds_in(fill + in_loop([call])) == ""
}

test "a holder that a helper returns is read where the answer is used" {
  (call, expected) = each(("fill(a, t)", ""), ("write(fill(a, t))", "row.fee: likely_leak"))
  fill = "def fill(row, t):\n if t.space: row.fee = 50\n return row\n"
  expect kinds_in(fill + in_loop([call])) == expected
}

test "a helper that's given two holders may leak a part of each" {
  fill = "def fill(row, t):\n if t.space: row.fee = 50\n"
  (other, expected) =
    each(("a", "row.fee: likely_leak"), ("b", "row.fee: likely_leak, row.fee: likely_leak"))
  expect kinds_in(fill + in_loop(["fill(a, t)", "fill({other}, t)", "write(a, b)"])) == expected
}

// Helpers that call themselves

test "a helper that calls itself is followed once" {
  again = each("look(t)", "if t.parent: look(t.parent)", "other(t)")
  look = helper("look(t)", ["if t.space: fee = 50", again])
  expect kinds_in("{look}def other(t): look(t); other(t)\n" + in_loop(["look(t)", "bill(fee)"]))
    == "fee: likely_leak"
}

test "a helper that calls itself until it has assigned the fee leaks nothing" {
  retry = each(
    "if t.parent: look(t.parent)\n  else: fee = t.fee",
    "try: fee = float(input())\n  except ValueError: look(t)",
    "if t.space: fee = t.fee; return\n  other(t)",
  )
  look = helper("look(t)", [retry]) + "def other(t): look(t.parent)\n"
  expect kinds_in(look + in_loop(["look(t)", "bill(fee)"])) == ""
}

test "a helper that calls itself until it has assigned a part leaks nothing" {
  (given, expected) = each(("row", ""), ("row.extras", "row.fee: likely_leak"))
  fill = "def fill(row, t):\n if t.parent: fill({given}, t.parent)\n else: row.fee = t.fee\n"
  expect kinds_in(fill + in_loop(["fill(a, t)", "bill(a.fee)"])) == expected
}

test "a total is still one in a helper that calls itself" {
  (above, below) = each(("fee += t.rent", "pass"), ("pass", "fee += t.rent"))
  look = helper("look(t)", [above, "for each in t.subtenants: look(each)", below])
  expect kinds_in(look + in_loop(["if t.is_first: fee = 0", "look(t)"]))
    == "fee: running_total, fee: running_total"
}
