import ./samples { in_loop, kinds, kinds_in }

// Previous items, and what's kept for a key

test "a value that's stored after it's read is a previous item" {
  expect kinds(["if last: print(t.meter - last.meter)", "last = t"]) == "last: previous_item"
  expect kinds(["if t.empty: continue", "print(last)", "last = t"]) == "last: previous_item"
}

test "what's looked up when the group changes is remembered for the group" {
  expect kinds(["if t.house != house: house = t.house; rate = rates[t.house]", "bill(rate)"])
    == "house: previous_item, rate: previous_item"
  expect kinds([
    "if not last or t.house != last.house: rate = rates[t.house]",
    "bill(rate)",
    "last = t",
  ]) == "last: previous_item, rate: previous_item"
}

test "records that are left out altogether don't make a lookup or a subtotal leak" {
  body = [
    "if t.space:",
    "  if t.lot != lot: lot = t.lot; fee = rates[lot]; total = 5",
    "  total += fee",
    "print(total)",
  ]
  expect kinds(body) == "fee: previous_item, lot: previous_item, total: running_total"
  expect kinds([
    "for s in t:",
    "  if s.free: continue",
    "  if total > 99: total = 5",
    "  total += s.fee",
  ]) == "total: running_total, total: running_total"
}

// Totals

test "a total may be started again" {
  restart = each(
    "if t.is_first: total = 0",
    "if t.is_first: total = budget",
    "if total > 99: total = t.rent",
    "if i == 0: total = t.opening",
  )
  expect kinds_in(
    "total = budget\nfor i, t in enumerate(ts):\n {restart}\n total += t.rent\n print(total)"
  ) == "total: running_total"
  expect kinds(["if t.late: run += 1", "else: run = {each("0", "1", "t.days")}", "print(run)"])
    == "run: running_total"
  expect kinds(["if t.house != house: house = t.house; total = 5", "total += t.rent"])
    == "house: previous_item, total: running_total"
}

test "a sum that's begun afresh whenever it's added to isn't a running total" {
  expect kinds(["if t.spaces:", "  fee = 0", "  fee += t.fee", "bill(fee)"]) == "fee: likely_leak"
}

test "a total may start from a record's amount, if no other record uses that unchanged" {
  opening = "if t.is_new: total = t.opening"
  expect kinds([opening, "elif t.paid: total -= t.amount"]) == "total: running_total"
  expect kinds([opening, "{each("else", "elif not t.is_new")}: total -= t.amount", "print(total)"])
    == "total: running_total"
}

test "a total is still one if it's tidied after each addition" {
  tidied = each("max(total, 0)", "total or 0")
  expect kinds(["total += t.rent", "print(total)", "total = {tidied}"]) == "total: running_total"
  expect kinds(["total += t.rent", "print(total)", "total = 0"]) == ""
  expect kinds(["size -= 1", "print(size)", "size = t.size"]) == "size: previous_item"
}

test "a list that's filled over several passes may be started again" {
  expect kinds(["if t.is_first: batch = []", "batch.append(t)"]) == "batch: running_total"
  expect kinds(["if t.space: fees = []; fees.append(5)", "bill(fees)"]) == "fees: likely_leak"
  expect kinds(["if t.space: fees = [t.fee]", "fees.append(t.rent)"]) == "fees: likely_leak"
}

test "what's filled in place is a total only if some of its filling can last" {
  holder = each("row", "self.row")
  (above, new) =
    each(("\{}", "\{}"), ("[]", "[]"), ("set()", "set()"), ("dict()", "\{}"), ("a", "a"))
  fill =
    each("#[t.id] = 1", "#.append(t)", "if t.space: #.add(t)", "for s in t.spaces: #.extend(s)")
  (lines, is_total) = each(
    ("FILL / write(#) / # = NEW", false),
    ("if t.away: continue / FILL / write(#); # = NEW", false),
    ("if t.due: /   FILL /   write(#); # = NEW", false),
    ("FILL / if t.away: continue / write(#); # = NEW", true),
    ("FILL / write(#) / if t.is_last: # = NEW", true),
    ("FILL / write(#); # = NEW / FILL", true),
  )
  billing = in_loop(lines.split_text(" / ")).replace("FILL", fill).replace("NEW", new)
  expect kinds_in("# = {above}\n{billing}".replace("#", holder))
    == if is_total { "{holder}: running_total" } else { "" }
}

test "a total may be started again from its type's zero" {
  zero = each("Decimal('0.00')", "decimal.Decimal(0)", "timedelta()", "Counter()", "list()")
  expect kinds(["if t.is_first: total = {zero}", "total += t.amount"]) == "total: running_total"

  amount = each("Decimal('0.50')", "Decimal(t.fee)", "ask()")
  expect kinds(["if t.space: fee = {amount}", "fee += tax"]) == "fee: likely_leak"
}

test "a total of money, or one for each key, may be started again" {
  expect kinds(["if t.is_first: total = Money(0)", "total += t.rent"]) == "total: running_total"
  expect kinds(["if t.is_first: sums = defaultdict(float)", "sums[t.month] += t.rent"])
    == "sums: running_total"
}

type Initial = Char where it is 'A'..='Z'

test "any class's zero starts a total again, and no other amount does" (initial: Initial) {
  class = "{each("", "money.")}{initial}{each("", "cash")}"
  currency = each("", ", 'USD'", ", currency=t.currency")
  (amount, kind) = each(
    ("0", "running_total"),
    ("'0.00'", "running_total"),
    ("'0.50'", "likely_leak"),
    ("t.fee", "likely_leak"),
  )
  expect kinds(["if t.new: due = {class}({amount}{currency})", "due += tax"]) == "due: {kind}"
}

test "a call with a zero in it isn't always a zero" {
  amount = each("t.fees.pop(0)", "Money(0, 50)", "Fee()", "Money(0, t.cents)", "dict(a=0, b=t.fee)")
  expect kinds(["if t.space: fee = {amount}", "fee += tax"]) == "fee: likely_leak"
}

// Bests

test "a value that's replaced when it's beaten is a best-so-far" {
  condition =
    each("t.rent > top", "top is None or top <= t.rent", "0 < t.rent < top", "is_better", "gap > 0")
  expect kinds([
    "is_better = t.rent > top",
    "gap = t.rent - top",
    "if {condition}: top = t.rent",
    "print(top)",
  ]) == "top: best_so_far"
  expect kinds(["if t.a and t.rent > top and t.b: top = t.rent", "print(top)"])
    == "top: best_so_far"
  expect kinds(["if t.rent <= top.rent: continue", "top = t"]) == "top: best_so_far"
}

test "what's saved along with the best is part of it" {
  expect kinds(["if t.rent > top: top = t.rent; who = t.name", "print(who)"])
    == "top: best_so_far, who: best_so_far"
  expect kinds(["if t.rent > top: who = t.name", "top = max(top, t.rent)", "print(who)"])
    == "top: best_so_far, who: best_so_far"
}

test "a best-so-far may start from the first record" {
  expect kinds(["if top is None: top = t", "elif t.rent > top.rent: top = t", "print(top)"])
    == "top: best_so_far"
}

test "a runner-up, and what's made from the new best, are part of the best" {
  body = each(
    "other = top; top = t.rent",
    "top, other = t.rent, (top, 1)",
    "top = t.rent; other = top * 12",
    "top = max(top, t.rent); other = top * 12",
  )
  expect kinds(["if t.rent > top: {body}", "print(other)"])
    == "other: best_so_far, top: best_so_far"
}

table Clause | code: Str {
  unset      | "top is None"
  beats      | "t.rent > top"
  loses      | "not t.rent <= top"
  ties       | "t.rent == top"
  positive   | "top > 0"
  parked     | "t.space"
  called     | "better(t.rent, top)"
  either     | "(t.space or t.rent > top)"
  neither    | "not (t.away or t.rent < top)"
}

table Joiner | code: Str {
  any_of     | "or"
  all_of     | "and"
}

type Clauses = List<(Joiner, Clause)> where it.size <= 3

test "a condition chooses a best just the same if it's saved" (first: Clause, rest: Clauses) {
  condition = first.code + rest.map(((joiner, clause)) => " {joiner.code} {clause.code}").join("")
  (test_with, body, below) = each(
    ("", "top = t.rent; who = t", "pass"),
    ("not ", "continue", "top = t.rent; who = t"),
    ("", "who = t", "top = max(top, t.rent)"),
  )
  written = kinds(["if {test_with}({condition}): {body}", below, "print(top, who)"])
  saved = kinds(["wins = {condition}", "if {test_with}wins: {body}", below, "print(top, who)"])
  for best in ["top: best_so_far", "who: best_so_far"] {
    expect saved.contains(best) == written.contains(best)
  }
}

test "a call chooses a best only if it's given the variable and the value that replaces it" {
  given = each("t", "t.fee", "t['fee']", "t.rent")
  stored = each("t", "t.fee", "t['fee']", "t.fee * 2")
  kept = each("fee", "fee.amount", "limit")
  condition = each(
    "better({given}, {kept})",
    "not rules.worse({kept}, new={given})",
    "fee is None or better({given}, {kept}, 'rent')",
  )
  kind = if given == stored and kept == "fee" { "best_so_far" } else { "likely_leak" }
  expect kinds(["if {condition}: fee = {stored}", "bill(fee)"]) == "fee: {kind}"
}

test "a value that changes after the call isn't the one that the call chose" {
  (change, kind) = each(
    ("t = t.partner", "likely_leak"),
    ("t.fee = 50", "likely_leak"),
    ("t.seen = True", "best_so_far"),
  )
  expect kinds(["if better(t.fee, fee): {change}; fee = t.fee", "bill(fee)"]) == "fee: {kind}"
}

// First passes, and what's set up once

test "what's set up once is remembered" {
  expect kinds(["if t.mail:", "  if db is None: db = connect()", "  db.send(t)"])
    == "db: previous_item"
  expect kinds(["if t.late and not warned: warn(); warned = True"]) == "warned: previous_item"
  expect kinds(["if first: base = t.rent; first = False", "print(t.rent - base)"])
    == "base: previous_item, first: previous_item"
  expect kinds_in("for i, t in enumerate(ts):\n if i == 0: base = t\n print(base)")
    == "base: previous_item"
  expect kinds([
    "if t.lot != lot or first: rate = rates[t.lot]",
    "lot, first = t.lot, False",
    "bill(rate)",
  ]) == "first: previous_item, lot: previous_item, rate: previous_item"
}

test "a default that sticks at the first record's value is a leak" {
  expect kinds(["if rate is None: rate = t.rate", "bill(rate)"]) == "rate: likely_leak"
  expect kinds(["if t.space and not fee: fee = 50", "bill(fee)"]) == "fee: likely_leak"
}

test "a while loop's counter marks its first pass" {
  expect kinds_in(
    "while i < len(rows):\n if i == 0: header = rows[i]\n save(header, rows[i])\n i += 1"
  ) == "header: previous_item, i: running_total"
}

// What `fee` is called by each loop of a script.
fn fee_kinds(source: Str) -> List<Text> {
  kinds_in(source).split_text(", ").filter(each => each.starts_with("fee")).map(each => "{each}")
}

test "a while loop that counts its passes is judged as one over a range is" {
  body = each(
    "if i == 0: fee = t.fee",
    "if i == 0: fee = 50",
    "if i != 0: fee += t.fee\n  else: fee = t.fee",
    "if i == 0 and t.space: fee = t.fee",
    "if t.space or i == 0: fee = t.fee",
    "if t.lot != lot or i == 0: lot = t.lot; fee = t.fee",
    "if fee is None or i == 0: fee = t.fee",
    "if i == 2: fee = t.fee",
  )
  (above, below) = each(("if True:", "pass"), ("for b in buildings:", "bill(fee)"))
  pass = "  t = read()\n  {body}\n  print(fee)\n"
  count = each("i += 1", "i = 1 + i", "i += 2", "if t.late: i += 1\n  else: i += 2")
  expect fee_kinds("{above}\n i = 0\n while i < n:\n{pass}  {count}\n {below}")
    == fee_kinds("{above}\n for i in range(n):\n{pass} {below}")
}

test "a counter marks no first pass unless it goes up on every one" {
  count = each(
    "if t.late: i += 1",
    "if t.away: continue\n i += 1",
    "for s in t.spaces: i += 1",
    "i += t.cars",
    "i += 0",
    "i -= 1",
    "i = (i + 1) % 2",
    "i += 1\n if t.is_last: i = 0",
  )
  expect fee_kinds("while t := read():\n if i == 0: fee = t.fee\n bill(fee)\n {count}")
    == ["fee: likely_leak"]
}

test "a counter doesn't excuse what a record that's fetched with it sets too" {
  (above, below) = each(("t = rows[i]", "pass"), ("pass", "t = read()"))
  expect fee_kinds(
    "while t:\n {above}\n if t.space or i == 0: fee = t.fee\n bill(fee)\n i += 1\n {below}"
  ) == ["fee: likely_leak"]
}

test "an inner loop's count that's never started again begins one total for all" {
  expect fee_kinds(in_loop([
    "for s in t:",
    " if n == 0: fee = s.fee",
    " else: fee += s.fee",
    " n += 1",
    "log(fee)",
  ])) == ["fee: running_total", "fee: running_total"]
}

// Leaks that look deliberate

test "the leaks that README.md says look deliberate are still listed" {
  (body, kind) = each(
    ("if t.space: fee += 50", "running_total"),
    ("if t.discount: fee *= 0.9", "running_total"),
    ("if t.space: fee = 0; fee += t.fee\n  fee += tax", "running_total"),
    ("for i, s in enumerate(t.spaces):\n   if i == 0: fee = 0\n   fee += s.fee", "running_total"),
    ("if t.space: fee = t.fee\n  else: fee += 25", "running_total"),
    ("if t.space: fee = 1\n  elif t.pet: fee += 25", "running_total"),
    ("if t.space: fee = 50\n  fee += tax", "running_total"),
    ("if not fee: fee = t.fee\n  fee += tax", "running_total"),
    ("if t.rent > top: top = t.rent; fee = t.fee", "best_so_far"),
    ("if differs(t.fee, fee): fee = t.fee", "best_so_far"),
    ("if t.free: fee = 0\n  fee = max(fee, t.minimum)", "best_so_far"),
    ("if t.lot != lot: lot = t.lot; fee = t.fee", "previous_item"),
    ("if first: fee = t.fee; first = False", "previous_item"),
    ("if t.space: fee = t.fee; continue", "previous_item"),
  )
  expect kinds_in("fee = 50\n" + in_loop([body, "bill(fee)"])).starts_with("fee: {kind}")
}
