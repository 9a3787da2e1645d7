import ./samples { in_loop, kinds, kinds_in }

test "a fee that's set for some and billed to all is a leak" {
  value = each("50", "True", "t.space.fee", "rates[t.space]")
  later =
    each("pass", "fee += tax", "fee = round(fee, 2)", "fee = min(fee, cap)", "if t.free: fee = 0")
  expect kinds(["if t.space: fee = {value}", later, "bill(fee)"]) == "fee: likely_leak"
  expect kinds(["if t.space: fee = {value}", later, "total += fee"])
    == "fee: likely_leak, total: running_total"
}

test "a read in the other arm is a leak if the value's own pass uses it too" {
  expect kinds(["if t.space: fee = 50; bill(fee)", "else: bill(fee)"]) == "fee: likely_leak"
  expect kinds(["if t.is_heading: house = t", "else: print(house, t)"]) == "house: previous_item"
}

test "a reset at the end of the pass works, unless it can be missed" {
  charge = "if t.space: fee = 50"
  expect kinds_in(
    "fee = 0\n" + in_loop([charge, "bill(fee)", each("fee = 0", "if t.space: fee = 0")])
  ) == ""
  expect kinds_in("fee = 0\n" + in_loop([charge, "if t.away: continue", "bill(fee)", "fee = 0"]))
    == "fee: likely_leak"
}

test "a variable that's used for two things leaks the second into the first" {
  expect kinds(["if t.space: due = 50", "bill(due)", "due = t.rent", "bill(due)"])
    == "due: likely_leak"
}

test "a comparison with a carried value doesn't excuse everything under it" {
  expect kinds(["if t.unit == last: cut = t.rent / 10", "bill(cut)", "last = t.unit"])
    == "cut: likely_leak, last: previous_item"
  expect kinds(["if t.date > last: gap = t.date - last", "print(gap)", "last = t.date"])
    == "gap: likely_leak, last: previous_item"
  expect kinds(["total += t.rent", "if total > t.limit: fee = t.fee", "bill(fee)"])
    == "fee: likely_leak, total: running_total"
  expect kinds(["if t.rent > top: top = t.rent; star = True", "print(star)"])
    == "star: likely_leak, top: best_so_far"
}

test "a while loop leaks too" {
  expect kinds_in(
    "while i < len(ts):\n if ts[i].kind != 'flat': fee = ts[i].fee\n bill(fee)\n i += 1"
  ) == "fee: likely_leak, i: running_total"
  expect kinds_in("while t:\n if t.rent > cap: fee = t.fee\n bill(fee)\n t = rows.fetchone()")
    == "fee: likely_leak, t: previous_item"
}

test "a search that stops when it has found something leaks nothing" {
  expect kinds(["if t.late: found = t", "if {each("found", "found is not None")}: break"])
    == "found: previous_item"
  expect kinds(["if t.late: may_renew = False", "if may_renew: renew(t)"])
    == "may_renew: likely_leak"
}

test "a read in a finally above the assignment is meant to see the pass before" {
  expect kinds(["try: bill(t)", "finally: log(last)", "last = t", "log(last)"])
    == "last: previous_item"
}

test "a check for duplicates or for order doesn't hide a leak below it" {
  guard = each("if t.id == last: continue", "if t.id < last: raise Unsorted")
  later = each("pass", "fee += tax")
  expect kinds([guard, "if t.space: fee = t.fee", later, "bill(fee)", "last = t.id"])
    .starts_with("fee: likely_leak")
  expect kinds([
    "if t.house != house:",
    "  house = t.house",
    "  if t.garage: fee = t.fee",
    "bill(fee)",
  ]) == "fee: likely_leak, house: previous_item"
}

test "a helper reads the variables of the scope that calls it" {
  billing = in_loop(["if t.space: fee = 50", "bill(t)"])
  expect kinds_in("def bill(t): print(t.rent + fee)\n{billing}") == "fee: likely_leak"
  own = each(
    "def bill(fee): print(fee)",
    "def bill(t): fee = 1; print(fee)",
    "def bill(t, base=fee): pass",
  )
  expect kinds_in("{own}\n{billing}") == ""
}

test "a condition isn't a fixed setting if a helper can change it" {
  (load, condition) =
    each(("global space; space = t.space", "space"), ("current.update(t)", "current['space']"))
  expect kinds_in(
    "def load(t): {load}\n" + in_loop(["load(t)", "if {condition}: fee = 50", "bill(fee)"])
  ) == "fee: likely_leak"
}

test "adding to a fee in another branch doesn't make it a total" {
  park = "t.space: fee = t.space.fee{each("", "; fee += tax")}"
  pet = "t.pet: fee += 25"
  (first, second) = each((park, pet), (pet, park))
  expect kinds(["if {first}", "{each("elif", "if")} {second}", "bill(t, fee)"])
    == "fee: likely_leak"
  expect kinds(["if t.space: fees = [t.fee]", "elif t.pet: fees.append(25)", "bill(t, fees)"])
    == "fees: likely_leak"
}

test "a difference from the last reading belongs to its own record" {
  body = each(
    "usage = t.value - prev; prev = t.value",
    "prev, usage = t.value, t.value - prev",
    "before = prev; prev = t.value; usage = prev - before",
    "prev = t.value; usage = gap",
    "prev = t.value; usage = rates[gap]",
  )
  expect kinds([
    "gap = t.value - prev",
    "if t.value {each(">", "!=")} prev: {body}",
    "bill(t, usage)",
  ]).ends_with("usage: likely_leak")
}

test "a lookup that's kept for the next record leaks into one that has no key" {
  condition = each("t.space and t.lot != lot", "t.lot != lot and t.space")
  (inside, below) = each(("lot = t.lot", "pass"), ("pass", "lot = t.lot"))
  later = each("pass", "fee += tax")
  expect kinds(["if {condition}: fee = rates[t.lot]; {inside}", later, "bill(fee)", below])
    == "fee: likely_leak, lot: previous_item"
}

test "what only looks like setup for the first record is a leak" {
  expect kinds([
    "if {each("t.space or first", "first or t.space")}: fee = t.fee",
    "first = False",
    "bill(fee)",
  ]) == "fee: likely_leak, first: previous_item"
  expect kinds(["if t.space or fee is None: fee = 50", "bill(fee)"]) == "fee: likely_leak"
  expect kinds_in("for i, cars in enumerate(counts):\n if cars == 1: fee = rates[i]\n bill(fee)")
    == "fee: likely_leak"
  expect kinds(["if done: done = True", "elif t.pet: fee += 1; fee = t.fee", "bill(fee)"])
    == "done: previous_item, fee: likely_leak"
}

test "a branch that can't be taken doesn't make a fee a total's starting value" {
  expect kinds([
    "if t.space:",
    "  if not new or new: fee = t.fee",
    "  fee += 25",
    "bill(fee)",
    "new = False",
  ]) == "fee: likely_leak, new: previous_item"
}

test "a helper's read counts however the helper is written" {
  helper = each(
    "if __name__ == '__main__':\n def bill(t): print(t.rent + fee)",
    "def bill(t): print(fee + sum(fee for fee in t.fees))",
    "def amount(t): return t.rent + fee\ndef bill(t): print(amount(t))",
    "bill = lambda t: print(t.rent + fee)",
  )
  expect kinds_in("{helper}\n" + in_loop(["if t.space: fee = 50", "bill(t)"])) == "fee: likely_leak"
}

test "rounding or capping a fee doesn't make it a total" {
  expect kinds([
    "if t.space:",
    "  fee = 0",
    "  fee += t.space.fee",
    each("fee = round(fee, 2)", "fee = min(fee, cap)"),
    "bill(fee)",
  ]) == "fee: likely_leak"
}

test "a comparison with what its own pass worked out excuses nothing" {
  expect kinds([
    "if t.spaces:",
    "  fee = 0",
    "  for s in t.spaces:",
    "    if s.fee > fee: fee = s.fee",
    "bill(fee)",
  ]) == "fee: best_so_far, fee: likely_leak"
  expect kinds([
    "if t.lot != lot: lot = t.lot; rate = rates[lot]",
    "due = t.area * rate",
    "if t.paid != due: penalty = t.rent / 20",
    "bill(due, penalty)",
  ]) == "lot: previous_item, penalty: likely_leak, rate: previous_item"
}

test "a fee in an earlier loop isn't a total's starting value" {
  earlier = in_loop(["fee = 0", "if t.space: fee = 50", "print(fee)"])
  expect kinds_in(earlier + in_loop(["if t.space: fee = 50", "fee += tax", "bill(fee)"]))
    == "fee: likely_leak"
}

test "an inner loop's first pass starts a sum, which leaks only if a read can come before that" {
  (first, later) = each(("s.fee", "else: fee += s.fee"), ("50", "elif s.paid: fee += 25"))
  (items, before, after, leaks) = each(
    ("t.spaces", "pass", "bill(fee)", true),
    ("t.spaces", "if s.free: continue", "pass", true),
    ("t.spaces", "pass", "pass", false),
    ("[t.car, t.van]", "pass", "bill(fee)", false),
    ("[t.car, t.van]", "if s.free: break", "bill(fee)", true),
  )
  found = kinds([
    each("if True:", "if t.active:", "for t in t.roommates:"),
    "  for i, s in enumerate({items}):",
    "    {before}",
    "    if i == 0: fee = {first}",
    "    {later}",
    "    print(fee)",
    "  {after}",
  ])
  expect found.contains("likely_leak") == leaks
}

test "a counter marks nothing once its loop has ended" {
  expect kinds(["for i, s in enumerate(t.spaces): log(s)", "if i == 0: fee = t.fee", "bill(fee)"])
    .starts_with("fee: likely_leak")
}

test "a saved comparison with a fixed limit chooses no best" {
  expect kinds(["is_low = fee < 5", "if is_low: fee = t.fee", "bill(fee)"]) == "fee: likely_leak"
}

test "a call that checks a total's next amount chooses no best" {
  expect kinds(["if fits(total, total + t.rent): total += t.rent; fee = t.fee", "bill(fee)"])
    == "fee: likely_leak, total: running_total"
}
