import ./findings
import ./samples { carried, in_loop, kinds, kinds_in }
import ./syntax { Syntax }

test "a branch that doesn't assign lets the old value through" {
  expect carried(["if t.space: fee = 50", "bill(fee)"]) == "fee"
  expect carried(["if t.a: fee = 1", "elif t.b: fee = 2", "bill(fee)"]) == "fee"
  expect carried(["if t.a: fee = 1", "elif t.b: fee = 2", "else: fee = 0", "bill(fee)"]) == ""
  expect carried(["fee = 0", "if t.space: fee = 50", "bill(fee)"]) == ""
}

test "a branch that leaves never gets to the read" {
  leave = each("continue", "break", "return", "raise Oops", "sys.exit(1)", "assert False")
  expect carried(["if t.space: fee = 50", "else: {leave}", "bill(fee)"]) == ""
}

test "a value that doesn't get to the next pass isn't carried" {
  expect carried(["bill(fee)", "if t.space: fee = 50; break"]) == ""
  expect carried(["if t.space: fee = 50", "bill(fee)", "del fee"]) == ""
}

test "each way to bind a name is an assignment" {
  binding = each(
    "fee: int = 5",
    "a = fee = 5",
    "a, (b, *fee) = t",
    "print(fee := t.fee)",
    "import fee.rates",
    "from rates import base as fee",
    "def fee(): pass",
    "class fee: pass",
    "with t as fee: pass",
  )
  expect carried([binding, "bill(fee)"]) == ""
  expect carried(["if t.space:", "  {binding}", "bill(fee)"]) == "fee"
}

test "each way to use a name is a read" {
  use = each(
    `f"{fee:.2f}"`,
    "t.fee = fee",
    "fee.paid = 1",
    "rows[fee] = 1",
    "del rows[fee]",
    "f(a=fee)",
    "[x for x in fee]",
    "[fee for fee in fee]",
    "sorted(t, key=lambda x: x + fee)",
    "yield fee",
    "assert t, fee",
    "def f(a=fee): pass",
    "return fee",
  )
  expect carried(["if t.space: fee = 50", "if t.due:", "  {use}"]) == "fee"
}

test "a name in another scope is another variable" {
  other =
    each("[fee for fee in t.fees]", "map(lambda fee: fee, t)", "def f(fee): return fee", "fee: int")
  expect carried(["if t.space: fee = 50", other]) == ""
  expect carried(["later = lambda: fee", "fee = t.fee", "later()"]) == ""
}

test "and, or and a conditional expression may skip an assignment" {
  expect carried(["if t.space and (fee := t.fee): bill(fee)"]) == ""
  expect carried(["if not t.space or not (fee := t.fee): continue", "bill(fee)"]) == ""
  expect carried(["if t.free or (fee := t.fee): bill(fee)"]) == "fee"
  expect carried(["(fee := 1) if t.space else 0", "bill(fee)"]) == "fee"
}

test "a match assigns on every path only if it has a catch-all" {
  expect carried(["match t:", "  case [fee]: pass", "  case _: fee = 0", "bill(fee)"]) == ""
  expect carried(["match t:", "  case [fee]: pass", "  case _ if t: fee = 0", "bill(fee)"]) == "fee"
}

test "an inner loop may not run" {
  expect carried(["for s in {each("t.spaces", "range(n)", "[*t]")}: fee = s", "bill(fee)"]) == "fee"
  expect carried(["for s in {each("(a, b)", "range(3)", "range(1, 4)")}: fee = s", "bill(fee)"])
    == ""
  expect carried(["while True:", "  fee = ask()", "  if fee: break", "bill(fee)"]) == ""
  expect carried(["for s in t:", "  if s: fee = s; break", "else: fee = 0", "bill(fee)"]) == ""
}

test "an exception skips the rest of its try" {
  expect carried(["try: fee = fees[t]", "except KeyError: log(t)", "bill(fee)"]) == "fee"
  expect carried(["try: _, fee = t", "except: pass", "bill(fee)"]) == "fee"
  expect carried(["with suppress(KeyError): fee = fees[t]", "bill(fee)"]) == "fee"
  expect carried(["try:", "  for row in reader: pass", "  fee = 1", "except: pass", "bill(fee)"])
    == "fee"
  handler = each("fee = 0", "continue", "raise")
  expect carried(["try: fee = fees[t]", "except KeyError: {handler}", "bill(fee)"]) == ""
  expect carried(["try: fee = fees[t]", "except KeyError: pass", "else: bill(fee)"]) == ""
}

test "assigning a literal can't raise" {
  literal = each("0", "-1", "[]", "None")
  expect carried(["try: fee = {literal}; fee = fees[t]", "except: pass", "bill(fee)"]) == ""
}

test "a finally runs on each way out, and keeps them apart" {
  expect carried(["try: file = open(t)", "finally: file.close()"]) == "file"
  expect carried(["try:", "  if t.free: continue", "  fee = t.fee", "finally: log(t)", "bill(fee)"])
    == ""
}

test "an exception's name doesn't outlive its handler" {
  expect carried(["try: bill(t)", "except Oops as error: pass", "log(error)"]) == ""
}

test "a path that Python never takes skips nothing" {
  billing = in_loop(["if t.space: fee = 50", "else: die('no space')", "bill(fee)"])
  expect kinds_in("def die(why): sys.exit(why)\n{billing}") == ""
  expect carried(["for month in range(1, 13, 3): fee = t.fees[month]", "bill(fee)"]) == ""
  expect carried(["try: fee = t.fee", "except BaseException: fee = 0", "finally: bill(fee)"]) == ""
}

test "a script's own exit needn't end it" {
  billing = in_loop(["if t.stays: fee = 50", "else: exit(t)", "bill(fee)"])
  expect kinds_in("def exit(t): t.move_out()\n{billing}") == "fee: likely_leak"
}

// A helper that assigns `fee` with global, and has this body.
fn helper(signature: Str, lines: [Str]) -> Text {
  "def {signature}:\n  global fee\n" + lines.map(line => "  {line}\n").join("")
}

test "a parameter is the argument that it's given, however that's passed" {
  (signature, condition, call) = each(
    ("look(tenant)", "tenant.space", "look(t)"),
    ("look(n, *, tenant)", "tenant.space", "look(tenant=t, n=log(t))"),
    ("look(space)", "space", "look(t.space)"),
    ("look(t, space)", "space", "look(t, t.space)"),
    ("look(t, always=False)", "always or t.space", "look(t)"),
  )
  look = helper(signature, ["if {condition}: fee = 50"])
  expect kinds_in(look + in_loop([call, "if t.space: bill(fee)"])) == ""
  expect kinds_in(look + in_loop([call, "if t.pet: bill(fee)"])) == "fee: likely_leak"
}

test "a parameter isn't its argument once either may have changed" {
  (signature, change, call) = each(
    ("look(t)", "t = t.partner", "look(t)"),
    ("look(t)", "pass", "look(t.partner)"),
    ("look(tenant)", "global t; t = tenant.partner", "look(t)"),
  )
  record = if signature == "look(t)" { "t" } else { "tenant" }
  look = helper(signature, [change, "if {record}.space: fee = 50"])
  expect kinds_in(look + in_loop([call, "if t.space: bill(fee)"])) == "fee: likely_leak"

  moving = helper("look(t, space)", ["t.space = ask()", "if space: fee = 50"])
  expect kinds_in(moving + in_loop(["look(t, t.space)", "if t.space: bill(fee)"]))
    == "fee: likely_leak"
}

test "a helper's locals are new at each call, and aren't the loop's" {
  look = helper("look(t)", ["if t.space: due = 50", "fee = due"])
  expect kinds_in(look + in_loop(["look(t)", "bill(fee)"])) == ""

  resetting = helper("look(t)", ["due = fee = 0"])
  expect kinds_in(resetting + in_loop(["look(t)", "if t.space: due = 50", "bill(due)"]))
    == "due: likely_leak"
}

test "a helper's return ends only the call, and its exit ends the script" {
  (ending, expected) = each(("return", "fee: likely_leak"), ("sys.exit(1)", ""), ("raise Oops", ""))
  look = helper("look(t)", ["for s in t.spaces: fee = s.fee; return", ending])
  expect kinds_in(look + in_loop(["look(t)", "bill(fee)"])) == expected
}

test "a helper above the loop may give a variable its starting value" {
  billing = in_loop(["if t.space: fee = 50", "bill(fee)", "clear()"])
  expect kinds_in(helper("clear()", ["fee = 0"]) + "clear()\n{billing}") == ""
}

test "a call is followed only if it's sure to run the helper's lines" {
  clear = helper("clear()", ["fee = 0"])
  (definition, call, expected) = each(
    ("async {clear}", "await clear()", ""),
    ("async {clear}", "clear()", "fee: likely_leak"),
    ("{clear}  yield\n", "clear()", "fee: likely_leak"),
    ("@cache\n{clear}", "clear()", "fee: likely_leak"),
    ("{clear}clear = log\n", "clear()", "fee: likely_leak"),
    (clear, "later(lambda: clear())", "fee: likely_leak"),
    (clear, "[clear() for s in t.spaces]", "fee: likely_leak"),
    (clear, "t.clear()", "fee: likely_leak"),
  )
  expect kinds_in(definition + in_loop([call, "if t.space: fee = 50", "bill(fee)"])) == expected
}

test "a helper that calls itself is followed once" {
  again = each("look(t)", "if t.parent: look(t.parent)", "other(t)")
  look = helper("look(t)", ["if t.space: fee = 50", again])
  expect kinds_in("{look}def other(t): look(t); other(t)\n" + in_loop(["look(t)", "bill(fee)"]))
    == "fee: likely_leak"
}

test "a helper's answer goes with the path that returns it" {
  ending = each("  return True\n  return False", "  return 'yes'", "return t.space")
  look = helper("look(t)", ["if t.space:", "  fee = t.fee", ending])
  (asking, expected) = each(
    ("if look(t): bill(fee)", ""),
    ("if not look(t): continue\n  bill(fee)", ""),
    ("if t.active and look(t): bill(fee)", ""),
    ("if look(t) or t.pet: bill(fee)", "fee: likely_leak"),
  )
  expect kinds_in(look + in_loop([asking])) == expected
}

test "what a helper returns is assigned as if it were written at the call" {
  flagging = helper("look(t)", ["if t.space: fee = t.fee; return True, t", "return False, t"])
  expect kinds_in(flagging + in_loop(["found, _ = look(t)", "if found == True: bill(fee)"])) == ""

  adding = helper("add(old, t)", ["fee = 0", "if t.free: return old", "return old + t.rent"])
  sum = each("add(total, t)", "round(add(total, t))", "add(total, t) or 0")
  expect kinds_in(adding + in_loop(["if t.is_first: total = 0", "total = {sum}", "print(total)"]))
    == "total: running_total"

  rating = helper("rate_for(t)", ["fee = 0", "if t.free: return t.base", "return t.rate"])
  expect kinds_in(rating + in_loop(["if rate is None: rate = rate_for(t)", "bill(rate)"]))
    == "rate: likely_leak"
}

test "a helper that's followed chooses a best by its own lines" {
  (lines, kind) = each(
    ("return old is None or new.owed > old.owed", "best_so_far"),
    ("if old is None: return True\n  return new.owed > old.owed", "best_so_far"),
    ("if new.owed > old.owed: return True", "best_so_far"),
    ("return beats(new, old)", "best_so_far"),
    ("return new.space", "likely_leak"),
  )
  billing = in_loop(["if better(t, best): best = t", "print(best)"])
  expect kinds_in(helper("better(new, old)", ["fee = 0", lines]) + billing) == "best: {kind}"
}

test "a question that's followed repeats its answer, unless it changes what it reads" {
  (lines, expected) = each(
    ("fee = 0; return db.find(t)", ""),
    ("fee = 0; return any(s.is_held() for s in t.spaces)", ""),
    ("fee += 1; return db.find(fee)", "due: likely_leak, fee: running_total"),
  )
  billing = in_loop(["if has_space(t): due = 50", "if has_space(t): bill(due)"])
  expect kinds_in(helper("has_space(t)", [lines]) + billing) == expected

  once = in_loop(["if is_weekend(): due = 50", "bill(due)"])
  expect kinds_in(helper("is_weekend()", ["fee = 0", "return ask()"]) + once) == "due: likely_leak"
}

test "a helper that calls itself until it has assigned the fee leaks nothing" {
  retry = each(
    "if t.parent: look(t.parent)\n  else: fee = t.fee",
    "try: fee = float(input())\n  except ValueError: look(t)",
    "if t.space: fee = t.fee; return\n  other(t)",
  )
  look = helper("look(t)", [retry]) + "def other(t): look(t.parent)\n"
  expect kinds_in(look + in_loop(["look(t)", "bill(fee)"])) == ""
}

test "a total is still one in a helper that calls itself" {
  (above, below) = each(("fee += t.rent", "pass"), ("pass", "fee += t.rent"))
  look = helper("look(t)", [above, "for each in t.subtenants: look(each)", below])
  expect kinds_in(look + in_loop(["if t.is_first: fee = 0", "look(t)"]))
    == "fee: running_total, fee: running_total"
}

test "a helper's dead lines count just as the loop's would" {
  look = helper("look(t)", ["global first", "first = False", "return", "first = True"])
  expect kinds_in(look + in_loop(["if first: fee = t.fee", "bill(fee)", "look(t)"]))
    == kinds_in(in_loop([
      "if first: fee = t.fee",
      "bill(fee)",
      "first = False",
      "continue",
      "first = True",
    ]))
}

test "a function that's passed to a helper reads where the helper calls it" {
  (default, expected) = each(("pass", "fee: likely_leak"), ("fee = 0", ""))
  use = each("then(t)", "apply(then, t)")
  look = helper("look(t, then)", [default, "if t.space: fee = 50", use])
  passed = each("show", "lambda t: bill(t, fee)")
  expect kinds_in("def show(t): bill(t, fee)\n{look}" + in_loop(["look(t, {passed})"])) == expected
}

test "a call is followed if it assigns a part of a holder that it didn't make" {
  (line, expected) = each(
    ("if t.space: #['fee'] = 50", "#['fee']: likely_leak"),
    ("#['fee'] += 1", "#['fee']: running_total"),
  )
  (definition, holder, call) = each(
    ("def fill(row, t):", "row", each("fill(a.b, t)", "fill(t=t, row=a.b)", "a = fill2(a, t)")),
    ("def fill(t):", "a.b", "fill(t)"),
    ("def fill(c, t):\n row = c.b", "row", "fill(a, t)"),
  )
  helpers = "{definition}\n {line}\ndef fill2(c, t): fill(c.b, t); return c\n".replace("#", holder)
  found = kinds_in(helpers + in_loop([call, "bill(a.b['fee'])"]))
  expect found.trim_prefix("a: previous_item, ") == expected.replace("#", holder)
}

test "a helper may end a part's old value in any of the ways that the loop may" {
  ending = each("row['fee'] = 0", "row.clear()", "row.pop('fee', 0)", "row.update(d)", "del row[k]")
  billing = in_loop(["start(invoice)", "if t.space: invoice['fee'] = 50", "write(invoice)"])
  expect kinds_in("def start(row): {ending}\n{billing}") == ""
}

test "a helper's own holder, and the loop's record, are new each time" {
  (first, call) = each(
    ("pass", each("fill(t, t)", "fill(t.row, t)", "fill(\{}, t)", "fill(rows[i], t)")),
    (each("row = dict(row)", "row = \{}"), "fill(invoice, t)"),
  )
  fill = "def fill(row, t):\n {first}\n if t.space: row['fee'] = 50\n write(row)\n"
  expect kinds_in(fill + in_loop([call])) == ""
}

test "a function that only assigns parts of its own holders isn't followed" {
  body = each("row = dict(row); row['a'] = 1", "own = \{}; fill(own)", "rest.pop('a')")
  helpers = "def fill(row): row['a'] = 1\ndef show(row, **rest): {body}\n"
  expect Syntax.parse(helpers + in_loop(["show(invoice)"])).calls.is_empty()
}

test "a holder that a helper returns is read where the answer is used" {
  (call, expected) = each(("fill(a, t)", ""), ("write(fill(a, t))", "row.fee: likely_leak"))
  fill = "def fill(row, t):\n if t.space: row.fee = 50\n return row\n"
  expect kinds_in(fill + in_loop([call])) == expected
}

test "a helper that's given two holders may leak a part of each" {
  fill = "def fill(row, t):\n if t.space: row.fee = 50\n"
  (other, expected) =
    each(("a", "row.fee: likely_leak"), ("b", "row.fee: likely_leak, row.fee: likely_leak"))
  expect kinds_in(fill + in_loop(["fill(a, t)", "fill({other}, t)", "write(a, b)"])) == expected
}

test "a helper that calls itself until it has assigned a part leaks nothing" {
  (given, expected) = each(("row", ""), ("row.extras", "row.fee: likely_leak"))
  fill = "def fill(row, t):\n if t.parent: fill({given}, t.parent)\n else: row.fee = t.fee\n"
  expect kinds_in(fill + in_loop(["fill(a, t)", "bill(a.fee)"])) == expected
}

test "a record's part is still known by its parameter if the helper fills in another holder" {
  fill = "def fill(row, t, space):\n if space: row.fee = 50\n"
  expect kinds_in(fill + in_loop(["fill(a, t, t.space)", "if t.space: bill(a.fee)"])) == ""
}

const biller = """
  class Biller:
    def start(self): self.fee = 0
    def look(self, t):
      if t.space: self.fee = t.fee
    def show(self): print(self.fee)
    def greet(self, t): print(self.name, t)

  """

test "a method is followed on a name that's only ever given an instance of its class" {
  (above, expected) = each(
    (
      each("b = Biller()", "b: Biller = Biller()", "b = Biller()\nif x: b = Biller(1)"),
      "self.fee: likely_leak",
    ),
    ("def setup(): global b; b = Biller()", "self.fee: likely_leak"),
    (each("b = make()", "b = Biller()\nif x: b = None", "b = Biller()\nb.look = log"), ""),
    (each("b = Biller()\ndef reset(): global b; b = 1", "b = Biller()\nBiller = Other"), ""),
    ("class Late(Biller): pass\nb = Late()", ""),
  )
  expect kinds_in("{biller}{above}\n" + in_loop(["b.look(t)", "b.show()"])) == expected
}

test "the script's own method reads only the parts that it might use, and any other reads all" {
  (use, expected) = each(
    (each("b.show()", "b.save()", "run(b.show)"), "self.fee: likely_leak"),
    (each("b.greet(t)", "b.start(); b.save()", "run(b.greet)"), ""),
  )
  expect kinds_in("{biller}b = Biller()\n" + in_loop(["b.look(t)", use])) == expected
}

test "a class's own clear, get, pop and update do what their lines say" {
  (name, use) = each(("clear", "()"), ("get", "(k)"), ("pop", "('fee')"), ("update", "(fee=0)"))
  row = "class Row:\n def {name}(self, fee=0): print(fee)\nrow = Row()\n"
  billing = in_loop(["row.{name}{use}", "if t.space: row['fee'] = 50", "bill(row['fee'])"])
  expect kinds_in(row + billing) == "row['fee']: likely_leak"
}

test "a method has the same exceptions as any helper" {
  (definition, call, expected) = each(
    ("def start(self): self.fee = 0", "self.start()", ""),
    ("async def start(self): self.fee = 0", "await self.start()", ""),
    ("async def start(self): self.fee = 0", "self.start()", "self.fee: likely_leak"),
    ("@timed\n def start(self): self.fee = 0", "self.start()", "self.fee: likely_leak"),
    ("def start(self): self.fee = 0; yield", "self.start()", "self.fee: likely_leak"),
    ("def start(self): self.fee = 0\n start = log", "self.start()", "self.fee: likely_leak"),
  )
  run =
    " def run(self):\n  for t in ts:\n   {call}\n   if t.space: self.fee = 50\n   bill(self.fee)"
  expect kinds_in("class Biller:\n {definition}\n{run}") == expected
}

test "a method may read or assign a global, or end the script" {
  (body, expected) = each(
    ("print(fee)", "fee: likely_leak"),
    ("raise NotImplementedError(fee)", "fee: likely_leak"),
    (each("global fee; fee = 0; print(fee)", "print(self.fee)"), ""),
  )
  billing = in_loop(["if t.space: fee = 50", "else: b.skip()", "if t.space: bill(fee)"])
  expect kinds_in("class B:\n def skip(self): {body}\nb = B()\n{billing}") == expected

  stopping = in_loop(["if t.space: fee = 50", "else: b.stop()", "bill(fee)"])
  expect kinds_in("class B:\n def stop(self): sys.exit(1)\nb = B()\n{stopping}") == ""
}

test "an instance starts with the fields that its class gives it" {
  (body, above) = each(
    (each("fee = 0", "fee: int = 0", "def __init__(self): self.n = self.fee = 0"), "b = B()"),
    ("fee = 1", "b = B(fee=0)"),
  )
  billing = in_loop(["if t.space: b.fee = 50", "bill(b.fee)", "b.fee = 0"])
  expect kinds_in("class B:\n {body}\n{above}\n{billing}") == ""
  expect kinds_in("class b:\n fee = 0\n{billing}") == ""
}

test "a method that's a question repeats its answer, unless it changes what it reads" {
  (lines, expected) = each(
    ("self.asked = True; return db.find(t)", ""),
    ("self.n += 1; return db.find(self.n)", "due: likely_leak, self.n: running_total"),
  )
  billing = in_loop(["if b.has_space(t): due = 50", "if b.has_space(t): bill(due)"])
  expect kinds_in("class B:\n def has_space(self, t): {lines}\nb = B()\n{billing}") == expected
}

test "a parameter that's given no argument is new at each call too" {
  (parameter, line) = each(("n=-1", "if t.space: n = 50"), ("**n", "if t.space: n['fee'] = 50"))
  look = helper("look(t, {parameter})", ["fee = 0", line, "bill(n)"])
  expect kinds_in(look + in_loop(["look(t)"])) == ""
}

test "a key that's a helper's parameter isn't shown, even if it's given a literal" {
  put = "def put(row, k, value): row[k] = value\n"
  expect kinds_in(put + in_loop(["if t.space: put(a, 'fee', 50)", "write(a)"])) == ""
  expect kinds_in(put + in_loop(["put(a, 'name', t)", "if t.space: a['fee'] = 50", "write(a)"]))
    == ""
}

const amount = "def amount(t):\n global fee\n if t.space: fee = 50\n return t.rent + fee\n"

test "a comprehension is a loop wherever it's written" {
  place = each(
    "run = lambda ts: #",
    "later(lambda: #)",
    "class Bills: due = #",
    "def run(due=#): pass",
    `print(f"{#}")`,
    "due = [# for month in months]",
    "due = [each for each in #]",
    "while #: break",
    "def keep(*bills): global kept; kept = 1\nkeep(1, #)",
    "def run(): global kept; kept = 1; return #\nfor month in months: run()",
  )
  expect kinds_in(amount + place.replace("#", "[amount(t) for t in ts]")) == "fee: likely_leak"
}

test "a comprehension may leak a field, or a part of one of its own names" {
  billing = "class B:\n def amount(self, t):\n  if t.space: self.fee = 50\n  return self.fee\n"
  expect kinds_in("{billing} def run(self): return [self.amount(t) for t in ts]")
    == "self.fee: likely_leak"

  fill = "def fill(row, t):\n if t.space: row.fee = 50\n write(row)\n"
  (written, expected) = each(
    ("fill(b.row, t) for b in bs for t in b.ts", "row.fee: likely_leak"),
    (each("fill(t.row, t) for t in ts", "fill(row, t) for t in ts for row in t.rows"), ""),
  )
  expect kinds_in("{fill}[{written}]") == expected
}

test "a function that a comprehension calls may read what only that assigns" {
  written = "[(t.space and row.update(fee=50), show()) for t in ts]"
  expect kinds_in("def show(): write(row)\ndef run(): return {written}")
    == `row["fee"]: likely_leak`
}

test "a comprehension's own names are never reported" {
  written = each(
    "[n for n in [0] for t in ts for n in [n + t.rent]]",
    "[s for t in ts if t.new or s for s in t.spaces]",
    "[[t for t in t.subtenants] for t in ts]",
  )
  expect kinds_in(written) == ""
  expect carried(["try: {written}", "except Oops: pass"]) == ""
}

test "a comprehension's own name isn't the one that a helper assigns" {
  expect kinds_in("{amount}[amount(t) for t in ts for fee in [0]]") == "fee: likely_leak"
}

test "a comprehension's value doesn't vary with its own names" {
  expect kinds(["if rates is None: rates = \{r.id: r for r in load()}", "bill(rates)"])
    == "rates: previous_item"
}

test "each for of a comprehension is a loop at its own line" {
  (written, lines) = each(
    ("[(n := n + 1)\n for b in bs\n if b\n for t in b]", "2 4"),
    ("[(n := n + 1) for\n t in ts]", "1"),
    ("[(n := n + 1\n )  # for\n for (\n t\n) in ts]", "3"),
    ("[(n := n + 1, '#') for b in before\n async for\n t in b]", "1 2"),
  )
  found = findings.find(Syntax.parse(written)).findings
  expect found.map(each => "{each.loop_line}").join(" ") == lines
}

test "a part of a helper's default is judged as a global's is" {
  (lines, expected) = each(
    ("if t.space: row['fee'] = 50", "row['fee']: likely_leak"),
    ("row['fee'] += t.rent", "row['fee']: running_total"),
    ("if 'db' not in row: row['db'] = connect()", "row['db']: previous_item"),
    ("if t.space: row['fee'] = 50\n write(row); row['fee'] = 0; return", ""),
  )
  billing = each(in_loop(["invoice(t)"]), "[invoice(t) for t in tenants]")
  expect kinds_in("def invoice(t, row=\{'fee': 0}):\n {lines}\n write(row)\n{billing}") == expected
}

test "each default is a holder of its own" {
  helpers = "def look(t, a=\{}, b=\{}):\n b.clear()\n if t.space: a['fee'] = 50\n write(a)\n"
    + "def start(a=\{}): a.clear()\n"
  expect kinds_in(helpers + in_loop(["start()", "look(t)"])) == "a['fee']: likely_leak"
}

test "what's set up from a default is set up once" {
  look = helper("look(rates={each("RATES", "load()", "-1")})", ["if fee is None: fee = f(rates)"])
  expect kinds_in(look + in_loop(["look()", "bill(fee)"])) == "fee: previous_item"
}

test "a call that isn't followed reads the holder that its default shares" {
  (show, charge) = ("def show(r=row): write(r)", "if t.space: row.fee = 50")
  source = each("{show}\n{in_loop([charge, "show()"])}", in_loop([charge, show, "show()"]))
  expect kinds_in(source) == "row.fee: likely_leak"
}

test "reading a default can't raise" {
  start = helper("start(base=load())", ["fee = base"])
  expect kinds_in(start + in_loop(["try: start(); fee = fees[t]", "except: pass", "bill(fee)"]))
    == ""
}
