import ./samples { kinds }

test "a value that's stored after it's read is a previous item" {
  expect kinds(["if last: print(t.meter - last.meter)", "last = t"]) == "last: previous_item"
  expect kinds(["if t.empty: continue", "print(last)", "last = t"]) == "last: previous_item"
}

test "a value that's replaced when it's beaten is a best-so-far" {
  condition =
    each("t.rent > top", "top is None or top <= t.rent", "0 < t.rent < top", "is_better", "gap > 0")
  expect kinds([
    "is_better = t.rent > top",
    "gap = t.rent - top",
    "if {condition}: top = t.rent",
    "print(top)",
  ]) == "top: best_so_far"
  expect kinds(["if t.rent <= top.rent: continue", "top = t"]) == "top: best_so_far"
}

test "what's saved along with the best is part of it" {
  expect kinds(["if t.rent > top: top = t.rent; who = t.name", "print(who)"])
    == "top: best_so_far, who: best_so_far"
  expect kinds(["if t.rent > top: who = t.name", "top = max(top, t.rent)", "print(who)"])
    == "top: best_so_far, who: best_so_far"
}

test "what's looked up when the group changes is remembered for the group" {
  expect kinds(["if t.house != house: house = t.house; rate = rates[t.house]", "bill(rate)"])
    == "house: previous_item, rate: previous_item"
  expect kinds([
    "if not last or t.house != last.house: rate = rates[t.house]",
    "bill(rate)",
    "last = t",
  ]) == "last: previous_item, rate: previous_item"
}
