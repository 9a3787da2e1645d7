import ./samples { kinds }

test "a running total, however it's spelled" {
  update = each(
    "total += t.rent",
    "total -= 1",
    "total = t.rent + total",
    "total = round(total + t.rent, 2)",
    "total = max(0, total - t.paid)",
    "total = total + 1 if t.late else total",
    "total = total.add(t)",
    `total = f"{total}, {t}"`,
    "total = [*total, t]",
    "new = total + t.rent; total = new",
    "total, name = total + 1, t.name",
    "print(total := total + 1)",
  )
  expect kinds([update]) == "total: running_total"
  expect kinds(["if t.active: {update}", "print(total)"]) == "total: running_total"
}

test "choosing the larger or smaller is a best-so-far" {
  update = each(
    "top = max(top, t.rent)",
    "top = min(t, top, key=rent)",
    "top = t if t.rent > top.rent else top",
    "new = max(top, t); top = new",
    "top = max(top, float(input()))",
  )
  expect kinds(["if t.active: {update}", "print(top)"]) == "top: best_so_far"
}

test "a fallback to the old value that's spelled out is deliberate" {
  update = each("t.date or date", "t.date if t.date else date", "t.get('date', date)")
  expect kinds(["date = {update}", "print(date)"]) == "date: previous_item"
}
