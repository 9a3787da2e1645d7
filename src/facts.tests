import ./samples { carried }

test "a read under the same condition as its assignment isn't stale" {
  condition = each("t.space", "t['space'] > 0", "t.get('space')", "t.a and t.b", "t.a or not t.b")
  expect carried(["if {condition}: fee = t.fee", "log(t)", "if {condition}: bill(fee)"]) == ""
  expect carried(["if t.a:", "  if t.b: fee = 1", "if t.b and t.a: bill(fee)"]) == ""
  expect carried(["if t.space is not None: fee = 1", "if t.space is None: continue", "bill(fee)"])
    == ""
  expect carried(["if t.a and t.b: fee = 1", "if t.a: bill(fee)"]) == "fee"
}

test "a flag that's set with a value protects it" {
  search = "for s in t.spaces: found = True; fee = s.fee"
  expect carried(["found = False", search, "if found: bill(fee)"]) == ""
  expect carried(["found = None", search, "if found is not None: bill(fee)"]) == ""
  expect carried([search, "if found: bill(fee)"]) == "found fee"
}

test "a condition that may have changed protects nothing" {
  change = each(
    "t = t.partner",
    "t.space = 1",
    "t.reload()",
    "t['space'] = 1",
    "t.space.add(1)",
    "del t.space",
  )
  expect carried(["if t.space: fee = 1", change, "if t.space: bill(fee)"]) == "fee"
  expect carried(["if t.space: fee = 1", "t.billed = True", "if t.space: bill(fee)"]) == ""
  expect carried(["if ask(): fee = 1", "if ask(): bill(fee)"]) == "fee"
}

test "a setting that's the same in every pass can't skip an assignment in only some" {
  expect carried(["if monthly: fee = t.fee", "bill(fee)"]) == ""
  expect carried(["if monthly and t.space: fee = t.fee", "bill(fee)"]) == "fee"
  expect carried(["load(t, record)", "if record.space: fee = 50", "bill(fee)"]) == "fee"
}

test "many conditions at once neither hide a value nor invent one" {
  var lines = List<Text>()
  for n in 0..40 { lines.push("if t.has{n}: fee{n} = 1") }
  for n in 0..40 {
    lines.push("if t.has{n}: bill(fee{if n == 20 { 7 } else { n }})")
  }

  expect carried(lines.map(line => line[..])) == "fee7"
}

test "an exception that one handler missed isn't caught by another for the same class" {
  (outer, expected) = each(("Oops", ""), ("Other", "fee"))
  inner = "  try: fee = fees[t]"
  expect carried(["try:", inner, "  except Oops: return", "except {outer}: bill(fee)"]) == expected
  expect carried([
    "try:",
    inner,
    "  except Oops: raise Other",
    "except Oops: return",
    "except: bill(fee)",
  ]) == "fee"
}

test "conditions that only look alike may have different answers" {
  (one, other) = each(
    ("t.cars == []", `t.cars == {}`),
    ("t.cars == [1]", "t.cars == (1,)"),
    ("t.get('space', default=1)", "t.get('space', floor=1)"),
  )
  expect carried(["if {one}: fee = 1", "if {other}: bill(fee)"]) == "fee"
}

test "taking from a queue isn't a setting" {
  expect carried(["if queue.get({each("", "timeout=1")}): fee = 50", "bill(fee)"]) == "fee"
  expect carried(["if settings.get('monthly'): fee = 50", "bill(fee)"]) == ""
}
