import ./samples { carried, in_loop, kinds_in }

test "a read under the same condition as its assignment isn't stale" {
  condition = each("t.space", "t['space'] > 0", "t.get('space')", "t.a and t.b", "t.a or not t.b")
  expect carried(["if {condition}: fee = t.fee", "log(t)", "if {condition}: bill(fee)"]) == ""
  expect carried(["if t.a:", "  if t.b: fee = 1", "if t.b and t.a: bill(fee)"]) == ""
  expect carried(["if t.space is not None: fee = 1", "if t.space is None: continue", "bill(fee)"])
    == ""
  expect carried(["if t.a and t.b: fee = 1", "if t.a: bill(fee)"]) == "fee"
}

test "a flag that's set with a value protects it" {
  search = "for s in t.spaces: found = True; fee = s.fee"
  expect carried(["found = False", search, "if found: bill(fee)"]) == ""
  expect carried(["found = None", search, "if found is not None: bill(fee)"]) == ""
  expect carried([search, "if found: bill(fee)"]) == "found fee"
}

test "a condition that may have changed protects nothing" {
  change = each(
    "t = t.partner",
    "t.space = 1",
    "t.reload()",
    "t['space'] = 1",
    "t.space.add(1)",
    "del t.space",
  )
  expect carried(["if t.space: fee = 1", change, "if t.space: bill(fee)"]) == "fee"
  expect carried(["if t.space: fee = 1", "t.billed = True", "if t.space: bill(fee)"]) == ""
  expect carried(["if ask(): fee = 1", "if ask(): bill(fee)"]) == "fee"
}

test "a setting that's the same in every pass can't skip an assignment in only some" {
  expect carried(["if monthly: fee = t.fee", "bill(fee)"]) == ""
  expect carried(["if monthly and t.space: fee = t.fee", "bill(fee)"]) == "fee"
  expect carried(["load(t, record)", "if record.space: fee = 50", "bill(fee)"]) == "fee"
}

test "many conditions at once neither hide a value nor invent one" {
  var lines = List<Text>()
  for n in 0..40 { lines.push("if t.has{n}: fee{n} = 1") }
  for n in 0..40 {
    lines.push("if t.has{n}: bill(fee{if n == 20 { 7 } else { n }})")
  }

  expect carried(lines.map(line => line[..])) == "fee7"
}

test "an exception that one handler missed isn't caught by another for the same class" {
  (outer, expected) = each(("Oops", ""), ("Other", "fee"))
  inner = "  try: fee = fees[t]"
  expect carried(["try:", inner, "  except Oops: return", "except {outer}: bill(fee)"]) == expected
  expect carried([
    "try:",
    inner,
    "  except Oops: raise Other",
    "except Oops: return",
    "except: bill(fee)",
  ]) == "fee"
}

test "conditions that only look alike may have different answers" {
  (one, other) = each(
    ("t.cars == []", `t.cars == {}`),
    ("t.cars == [1]", "t.cars == (1,)"),
    ("t.get('space', default=1)", "t.get('space', floor=1)"),
  )
  expect carried(["if {one}: fee = 1", "if {other}: bill(fee)"]) == "fee"
}

test "taking from a queue isn't a setting" {
  expect carried(["if queue.get({each("", "timeout=1")}): fee = 50", "bill(fee)"]) == "fee"
  expect carried(["if settings.get('monthly'): fee = 50", "bill(fee)"]) == ""
}

test "a call that's named as a question keeps its answer within a pass" {
  condition = each("t.has_space()", "is_parked(t)", "self._can_park(t, day=1)")
  between = each("log(t)", "if t.has_pet(): log(t)")
  expect carried(["if {condition}: fee = 50", between, "if {condition}: bill(fee)"]) == ""

  change = each("t.space = 1", "t.lease.renew()", "t = t.partner")
  expect carried(["if {condition}: fee = 50", change, "if {condition}: bill(fee)"]) == "fee"
}

test "a script's own question depends on the globals that it reads" {
  (between, expected) = each(("pass", ""), ("parked.add(1)", "fee: likely_leak"))
  billing = in_loop(["if has_space(t): fee = 50", between, "if has_space(t): bill(fee)"])
  expect kinds_in("def has_space(t): return t in parked\n{billing}") == expected
}

test "a question isn't a setting, and nor is what it's asked of" {
  expect carried(["if {each("rows.has_next()", "is_weekend()")}: fee = 50", "bill(fee)"]) == "fee"
  expect carried(["if not rows.has_next(): break", "if rows.space: fee = 50", "bill(fee)"]) == "fee"
}

test "a condition with a set or a slice in it keeps its answer" {
  condition = each(`t.kind in {'a', 'b'}`, "t.unit[:1] == 'A'")
  expect carried(["if {condition}: fee = 50", "if {condition}: bill(fee)"]) == ""
}

test "a condition isn't a setting if the loop changes another part of its object" {
  expect carried(["self.reader.advance()", "if self.row.space: fee = 50", "bill(fee)"]) == "fee"
  expect carried(["load(t, state['row'])", "if state['row'].space: fee = 50", "bill(fee)"]) == "fee"
  expect carried(["if tenants.current.space: fee = 50", "bill(fee)"]) == "fee"
}

test "a setting is still one in a function, or if another part of its object is passed on" {
  billing = "for t in load(args.file):\n  if args.monthly: fee = t.fee\n  bill(fee)"
  expect kinds_in("args = parse()\n{each("if True", "def main()")}:\n {billing}") == ""
}

test "what's imported isn't a setting" {
  billing = in_loop(["if requests.get(url).ok: fee = 50", "bill(fee)"])
  expect kinds_in("import requests\n{billing}") == "fee: likely_leak"
}

test "a test for a missing value keeps its answer" {
  condition = each("pd.notna(t.space)", "not math.isnan(t.fee)", "hasattr(t, 'space')")
  (between, expected) = each(("log(t)", ""), ("t.space = t.fee = 1", "fee"))
  expect carried(["if {condition}: fee = t.fee", between, "if {condition}: bill(fee)"]) == expected
}

table FlagTest | code: Str            | meaning: Str {
  equals       | "found == True"      | "found"
  same         | "found is True"      | "found"
  reversed     | "True == found"      | "found"
  differs      | "found != False"     | "found"
  is_other     | "found is not False" | "found"
  not_equals   | "found != True"      | "not found"
  not_same     | "found is not True"  | "not found"
  equals_false | "found == False"     | "not found"
  same_false   | "found is False"     | "not found"
}

test "a flag that's compared with True or False means what the bare flag does" {
  flag = each(FlagTest.all)
  body = each(
    "found = False\n if t.space: fee = t.fee; found = True\n if #: bill(fee)",
    "found = True\n if t.space: found, fee = False, t.fee\n if #: bill(fee)",
    "if found: fee = t.fee\n if #: bill(fee)\n if t.late: found = False",
    "if #: fee = t.fee; found = False\n bill(fee)",
    "if #: fee = t.fee; found = True\n bill(fee)",
    "if t.late: found = True\n if #: break",
  )
  script = "found = True\nfor t in tenants:\n {body}"
  expect kinds_in(script.replace("#", flag.code)) == kinds_in(script.replace("#", flag.meaning))
}

test "a variable that's given anything else is no flag" {
  other = each("2", "'yes'", "t.cars")
  expect carried([
    "found = True",
    "if t.car: found = {other}",
    "if found == True: fee = t.fee",
    "if found: bill(fee)",
  ]) == "fee"
}

test "a setting is still one in a helper that's followed, unless other code may change it" {
  (other, call, expected) = each(
    ("", "look(t)", ""),
    ("def load(): args.read()\n", "load(); look(t)", "fee: likely_leak"),
    ("def load(): global n; n = args.read()\n", "run(load); look(t)", "fee: likely_leak"),
  )
  ending = each("pass", "for s in t.spaces: log(s)")
  look = "def look(t):\n global fee\n if args.monthly: fee = t.fee\n {ending}\n"
  expect kinds_in("{look}{other}print(args)\n" + in_loop([call, "bill(fee)"])) == expected
}
