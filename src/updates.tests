import ./samples { kinds }

test "a running total, however it's spelled" {
  update = each(
    "total += t.rent",
    "total -= 1",
    "total = t.rent + total",
    "total = round(total + t.rent, 2)",
    "total = max(0, total - t.paid)",
    "total = total + 1 if t.late else total",
    "total = total.add(t)",
    `total = f"{total}, {t}"`,
    "total = [*total, t]",
    "new = total + t.rent; total = new",
    "total, name = total + 1, t.name",
    "print(total := total + 1)",
  )
  expect kinds([update]) == "total: running_total"
  expect kinds(["if t.active: {update}", "print(total)"]) == "total: running_total"
}

test "choosing the larger or smaller is a best-so-far" {
  update = each(
    "top = max(top, t.rent)",
    "top = min(t, top, key=rent)",
    "top = t if t.rent > top.rent else top",
    "new = max(top, t); top = new",
    "top = max(top, float(input()))",
  )
  expect kinds(["if t.active: {update}", "print(top)"]) == "top: best_so_far"
}

test "a fallback to the old value that's spelled out is deliberate" {
  update = each("t.date or date", "t.date if t.date else date", "t.get('date', date)")
  expect kinds(["date = {update}", "print(date)"]) == "date: previous_item"
}

test "a balance that's handed on by a plain copy is a total, however it's built on" {
  sum = each(
    "closing = opening + t.due",
    "closing = round(opening * 1.01, 2)",
    "owed = opening + t.due; closing = owed - t.paid",
    "closing = opening + t.due; closing -= t.paid",
    "closing = opening; closing += t.due",
  )
  other = each("", "\n  elif t.paid: closing = opening - t.paid")
  restart = each("pass", "if t.is_first: opening = closing = 0")
  handing = each("opening = closing", "last, opening = None, closing")
  expect kinds([restart, "if t.entries: {sum}{other}", "print(opening, closing)", handing])
    == "closing: running_total, opening: running_total"
  expect kinds([
    restart,
    "if t.entries: {sum}; {handing}{other}",
    "print(opening, closing)",
    handing,
  ]) == "closing: running_total, opening: running_total"
}

test "an amount still leaks unless it's built on, and always handed on as it is" {
  (sum, handing) = each(
    ("closing = t.due", "opening = closing"),
    ("closing = rates[opening]", "opening = closing"),
    ("opening = t.opening; closing = opening + t.due", "opening = closing"),
    ("closing = opening + t.due\n  elif t.space: closing = t.fee", "opening = closing"),
    ("closing = opening + t.due", "opening = closing / 2"),
    ("closing = opening + t.due", "opening = t.balance"),
    ("closing = opening + t.due", "if t.is_checked: opening = closing"),
    ("closing = opening + t.due", "opening = closing\n  if t.is_last: opening = 0"),
  )
  expect kinds(["if t.entries: {sum}", "print(opening, closing)", handing])
    .starts_with("closing: likely_leak")
}

test "a sum that's replaced before the copy builds no balance" {
  expect kinds(["now = t.meter - last", "print(now)", "now = t.meter", "last = now"])
    == "last: previous_item"
}
