import ./samples { in_loop, kinds, kinds_in }

test "a part that's set for some and billed to all is a leak" {
  part = each("self.fee", `row["fee"]`, "row[0]", `self.rows[2]["a.b"].fee`)
  charge = "if t.space: {part} = t.fee"
  expect kinds([charge, "bill({part})"]) == "{part}: likely_leak"
  expect kinds(["{part} = 0", charge, "bill({part})"]) == ""
}

test "a key is its value, and is spelled as it's assigned" {
  (assigned, billed, expected) = each(
    ("'fee'", `"fee"`, "row['fee']: likely_leak"),
    ("0x10", "16", "row[0x10]: likely_leak"),
    ("'1'", "1", ""),
    ("'fee'", "'fees'", ""),
    ("'a.b'", "'a'", ""),
  )
  expect kinds(["if t.space: row[{assigned}] = 50", "bill(row[{billed}])"]) == expected
}

test "only a literal string or whole number is a key" {
  part = each("row[k]", "row[1.5]", "row[True]", "row[b'a']", "rows[-1].fee", "get().fee")
  expect kinds(["if t.space: {part} = 50", "bill({part})"]) == ""
}

test "a part is read by any use of a holder as a whole, and by no other part" {
  (use, expected) = each(
    (
      each("write(a)", "write(**a.row)", "a.row[k]", "a.row.items()", "a.save()", "[*a.row]"),
      "a.row['fee']: likely_leak",
    ),
    (each("write(a.name)", "a.row['name'].strip()", "a.row.fee", "a.row['x'] = 1", "a.rows"), ""),
  )
  expect kinds(["if t.space: a.row['fee'] = 50", use]) == expected
}

test "what replaces a holder ends the old value of all that's in it" {
  (first, expected) = each(
    (each("a = new()", "a.b = new()", "a.b['c'] = new()", "del a.b['c']", "a.b[k] = 0"), ""),
    (each("a.bc = new()", "a.b['d'] = new()", "a[k] = 0"), "a.b['c'].fee: likely_leak"),
  )
  expect kinds([first, "if t.space: a.b['c'].fee = 50", "bill(a.b['c'].fee)"]) == expected
}

test "a part of what's new in every pass is never reported" {
  (first, holder) = each(("pass", "t"), ("row = rows[i]", "row"), ("with t as row: pass", "row"))
  change = each("if t.space: {holder}.fee = 50", "{holder}.a['fee'] += 1")
  expect kinds([first, change, "write({holder})"]) == ""
  expect kinds_in("while t:\n if t.space: t.fee = 50\n write(t)\n t = read()") == "t: previous_item"
}

test "a record's part lasts through an inner loop" {
  expect kinds(["for s in t.spaces:", "  if s.paid: t.fee = s.fee", "  t.total += t.fee"])
    == "t.fee: likely_leak, t.total: running_total"
}

test "a loop that zeroes every key isn't a reset" {
  expect kinds(["for k in row: row[k] = 0", "if t.space: row['fee'] = 50", "write(row)"])
    == "row['fee']: likely_leak"
}

test "a holder that leaks is listed without its parts" {
  expect kinds(["if t.space: a.row = new(); a.row.fee = 50", "write(a)"]) == "a.row: likely_leak"
  expect kinds([
    "if t.lot != lot: lot = t.lot; row = rows[lot]",
    "if t.space: row.fee = 50",
    "write(row)",
  ]) == "lot: previous_item, row.fee: likely_leak, row: previous_item"
}

test "a test of a part alone chooses no best, though its holder is assigned too" {
  expect kinds(["if row is None: row = new()", "if row.fee < 5: row.fee = t.fee", "bill(row.fee)"])
    == "row.fee: likely_leak, row: previous_item"
}

test "a flag in a key protects a value, until its holder may have changed" {
  (between, expected) = each(
    ("s['name'] = t.name", ""),
    (each("s.reload()", "s[k] = 1"), "fee: likely_leak"),
    ("s = load()", "fee: likely_leak, s: previous_item"),
  )
  expect kinds([
    "s['found'] = False",
    "if t.space: s['found'] = True; fee = 50",
    between,
    "if s['found']: bill(fee)",
  ]) == expected
}

test "a key that may be missing is judged as a variable that may be None" {
  (line, kind) = each(
    ("s['a'] = s.get('a', 0) + t.rent", "running_total"),
    ("if 'a' not in s: s['a'] = 0\n  s['a'] += t.rent", "running_total"),
    ("s['a'] = max(s.get('a', floor), t.rent)", "best_so_far"),
    ("if 'a' not in s or t.rent > s['a']: s['a'] = t.rent", "best_so_far"),
    ("if 'a' not in s: s['a'] = connect()", "previous_item"),
    ("if 'a' not in s: s['a'] = t.rate", "likely_leak"),
  )
  expect kinds([line, "print(s['a'])"]) == "s['a']: {kind}"
}

test "a test for a key keeps its answer" {
  expect kinds(["if 'a' in s: fee = 50", "if 'a' not in s: continue", "bill(fee)", "s['a'] = t"])
    == ""
}

test "a flag that's in a holder may be set by any code that gets the holder" {
  expect kinds(["s.ok = False", "check(s, t)", "if s.ok: fee = 50", "bill(fee)"])
    == "fee: likely_leak"
  expect kinds(["s.ok = t.ok", "if s.ok: fee = 50", "log(s)", "if s.ok: bill(fee)"]) == ""
}

test "a part that's put back to its starting value isn't reported" {
  (above, part, is_put_back) = each(
    (each("a.fee = 0", "a = types.SimpleNamespace(fee=0)"), "a.fee", true),
    (each(`a = {"fee": 0}`, "a = dict(fee=0)", "a.update(fee=0)"), "a['fee']", true),
    (`a.b = [1, {"fee": 0}]`, "a.b[1]['fee']", true),
    (
      each("a.fee = 1", "a.fee = 0; a = load()", "if b: a.fee = 0", "a = load(fee=0)"),
      "a.fee",
      false,
    ),
  )
  billing = in_loop(["if t.space: {part} = 50", "bill({part})", "{part} = 0"])
  expect kinds_in("{above}\n{billing}").is_empty() == is_put_back
}

test "a part that the loop assigns can't raise, unless the loop also removes it" {
  default = each("s['fee'] = 0", "s.update(fee=0)", "del s['fee']")
  expect kinds(["try: {default}; s['fee'] = fees[t]", "except KeyError: pass", "write(s)"]) == ""

  looking = [
    "if t.space: s['fee'] = 50",
    "try: due = s['fee']",
    "except KeyError: pass",
    "bill(due)",
  ]
  expect kinds(looking) == "s['fee']: likely_leak"
  expect kinds(["s.clear()"] + looking) == "due: likely_leak"
}

test "a field that's set up when it's missing is remembered, unless it's a record's own value" {
  (value, kind) = each(("connect()", "previous_item"), ("t.rate", "likely_leak"))
  expect kinds(["if not hasattr(s, 'a'): s.a = {value}", "print(s.a)"]) == "s.a: {kind}"
}
