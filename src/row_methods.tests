import ./samples { in_loop, kinds, kinds_in }

test "update assigns each key that it shows" {
  (update, spelled) = each(
    (each("fee=5", `{'fee': 5}`, `**{"fee": 5}`, "rates, fee=5", `{**rates, 'fee': 5}`), `"fee"`),
    (`{7: 5}`, "7"),
    ("café=5", `"café"`),
    (`{'a "b"': 5}`, `"a \"b\""`),
  )
  expect kinds(["if t.space: row.update({update})", "bill(row[{spelled}])"])
    == "row[{spelled}]: likely_leak"
  expect kinds(["row.update({update})", "if t.pet: row[{spelled}] = 1", "write(row)"]) == ""
}

test "a key's old value is ended by what removes it, or may assign it" {
  (first, expected) = each(
    (each("row.clear()", "row.pop('fee')", "row.pop(k, None)", "del row[k]", "row.update(d)"), ""),
    (each("if 'fee' in row: del row['fee']", "if not 'fee' not in row: row['fee'] = 0"), ""),
    (
      each(
        "row.pop('pet')",
        "row.update(pet=0)",
        "row.update(\{})",
        "if 'pet' in row: row.clear()",
      ),
      "row['fee']: likely_leak",
    ),
  )
  expect kinds([first, "if t.space: row['fee'] = 50", "write(row)"]) == expected
}

test "what hides its keys ends no field" {
  (first, expected) = each(("row.clear()", ""), ("row.update(d)", "row.fee: likely_leak"))
  expect kinds([first, "if t.space: row.fee = 50", "write(row)"]) == expected
}

test "get reads a key, and so does a pop whose answer is used" {
  (use, expected) = each(
    (
      each("bill(row.get('fee'))", "bill(row.get(k))", "if t.due: bill(row.pop('fee', 0))"),
      "row['fee']: likely_leak",
    ),
    (each("bill(row.get('pet'))", "if t.due: row.pop('fee')", "bill(row.pop('fee', 0))"), ""),
    (each("bill('fee' in row)", "if t.due: row.clear()", "row.update(a=1)"), ""),
  )
  expect kinds(["if t.space: row['fee'] = 50", use]) == expected
}

test "a row's method does the same in a function that's given the row as it does in the loop" {
  use = each(
    each("row.get(#)", "row.pop(#)", "bill(row.pop(#))").replace("#", each("'fee'", "'pet'", "k")),
    each("row.update(fee=0)", "row.update(pet=0)", "row.update(d)", "row.clear()", "row.items()"),
  )
  charge = "if t.space: row['fee'] = 50"
  billing = each(in_loop(["#", charge, "write(row)"]), in_loop([charge, "if t.due: #"]))
  expect kinds_in("def use(row): {use}\n" + billing.replace("#", "use(row)"))
    == kinds_in(billing.replace("#", use))
}
