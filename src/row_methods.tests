import ./samples { in_loop, kinds_in }

test "a row's method does the same in a function that's given the row as it does in the loop" {
  use = each(
    each("row.get(#)", "row.pop(#)", "bill(row.pop(#))").replace("#", each("'fee'", "'pet'", "k")),
    each("row.update(fee=0)", "row.update(pet=0)", "row.update(d)", "row.clear()", "row.items()"),
  )
  charge = "if t.space: row['fee'] = 50"
  billing = each(in_loop(["#", charge, "write(row)"]), in_loop([charge, "if t.due: #"]))
  expect kinds_in("def use(row): {use}\n" + billing.replace("#", "use(row)"))
    == kinds_in(billing.replace("#", use))
}
