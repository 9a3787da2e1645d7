import ./samples { in_loop, kinds, kinds_in, picking }

const charge = "if t.space: row.fee = 50"

test "a name for what lasts makes nothing new" {
  sharing = each(
    "row = template",
    "row = self.templates['rent']",
    "other = template; row = other",
    "row, n = template, 0",
    "row = other = template",
    "if t.vip: row = vip\n  else: row = plain",
    "row = new()\n  if t.vip: row = vip",
    "row = template\n  for n in range(3): log(n)",
  )
  expect kinds([sharing, charge, "write(row)"]) == "row.fee: likely_leak"
}

test "a name for what's new in every pass shares no old value" {
  making = each(
    "row = template.copy()",
    "row = t",
    "row = t.rows['rent']",
    "other = new(); row = other",
    "self.row = new(); row = self.row",
    "row = template; row = dict(row)",
    "if t.vip: row = t.vip\n  else: row = t.plain",
    "row = queue[0]; queue.popleft()",
  )
  expect kinds([making, charge, "write(row)"]) == ""
}

test "both names mean the same holder, wherever they're joined" {
  (above, first) = each(("row = template", "pass"), ("pass", "row = template"))
  (default, expected) =
    each(("pass", "row.fee: likely_leak"), (each("template.fee = 0", "template.clear()"), ""))
  use = each("write(template)", "bill(template.fee)", "bill(row.fee)", "a.b = row; write(a)")
  expect kinds_in("{above}\n" + in_loop([first, default, charge, use])) == expected
}

test "sharing a holder reads no part" {
  expect kinds([charge, each("other = row", "self.row = row", "a, b = row, 1")]) == ""
  expect kinds([charge, each("rows[i] = row", "a, b = row", "a = [row]", "if t.last: return row")])
    == "row.fee: likely_leak"
}

test "going back to a template at the end of the pass resets nothing" {
  expect kinds_in("row = template\n" + in_loop([charge, "write(row)", "row = template"]))
    == "row.fee: likely_leak"
  expect kinds(["row = self.row", charge, "write(row)", "self.row = row"])
    == "row.fee: likely_leak, self.row: previous_item"
}

test "a copy of a part's value isn't the part" {
  expect kinds(["self.fee = 0", "fee = self.fee", "if t.space: self.fee = 50", "bill(fee)"]) == ""
}

test "a holder is only shared on the paths that share it" {
  choice = each(
    "if t.vip: row = vip; row.fee = 0\n  else: row = plain; row.fee = 0",
    "if t.vip: row = vip; row.clear()\n  else: row = new()",
    "if t.space: row = new()\n  else: row = template",
    "if t.vip: other = vip; other.fee = 0\n  else: other = new()\n  row = other",
  )
  expect kinds([choice, charge, "write(row)"]) == ""
}

test "a name may move on into whichever holder it has" {
  moving = each(
    "row = forms\n  if t.vip: row = row.vip\n  row = row.blank",
    "if t.vip: row = vip\n  else: row = plain\n  row = row.blank",
    "if t.vip: row = vip\n  else: row = plain\n  row = row",
    "a.row = forms\n  if t.vip: a.row = a.row.vip\n  a.row = a.row.blank\n  row = a.row",
  )
  expect kinds([moving, charge, "write(row)"]) == "row.fee: likely_leak"
}

test "a holder that four ifs pick out of a tree is followed" {
  (root, expected) = each(("forms", "row.fee: likely_leak"), ("t.forms", ""))
  expect kinds([picking(root, each(0..=4)), charge, "write(row)"]) == expected
}

test "moving on into a holder shares it only on the paths that had it" {
  expect kinds([
    "if t.space: row = new()",
    "else: row = forms",
    "row = row.blank",
    charge,
    "write(row)",
  ]) == ""
  (use, expected) = each(("forms.a", ""), ("forms.a.a", "row.fee: likely_leak"))
  expect kinds(["row = forms", "if t.space: row = row.a", "row = row.a", charge, "bill({use}.fee)"])
    == expected
}

test "a total is one in whichever holder is chosen" {
  expect kinds(["if t.vip: row = vip", "else: row = plain", "row.total += t.rent"])
    == "row.total: running_total"
}

test "a walk along a list has a new holder in every pass" {
  (first, last) = each(
    ("row = node", "node = node.next"),
    ("row = node.tenant", "node = node.next"),
    ("row = node; after = node.next", "node = after"),
    ("row = node", "node, before = node.next, node"),
  )
  heading = each("while node:", "for n in range(9):")
  found = kinds_in("node = head\n{heading}\n {first}\n {charge}\n write(row)\n {last}")
  expect not found.contains("fee")
}

test "a name that leaks is listed without the parts that it shares" {
  expect kinds(["if t.space: row = template; row.fee = 50", "write(row)"]) == "row: likely_leak"
}

test "deleting a part ends it in a try, though only some paths share its holder" {
  choice = "if t.vip: row = vip\n  else: row = new()"
  expect kinds([choice, "try: del row.fee", "except AttributeError: pass", charge, "write(row)"])
    == ""
}

test "a copy ends the sharing, on the paths that make it" {
  expect kinds(["row = template", "if t.space: row = row.copy()", charge, "write(row)"]) == ""
  expect kinds(["row = template", "if t.pet: row = row.copy()", charge, "write(row)"])
    == "row.fee: likely_leak"
  expect kinds(["row = blank", "blank = blank.copy()", charge, "write(row)"]) == ""
}

test "a fee that's left in a shared holder is seen on either side of its copy" {
  billed = each("row", "template")
  copied = each("row", "template")
  expect kinds(["row = template", charge, "{copied} = {copied}.copy()", "write({billed})"])
    == "row.fee: likely_leak"
}

test "only a deep copy ends the sharing of the holders inside it" {
  (made, expected) = each(("copy", "a.row.fee: likely_leak"), ("deepcopy", ""))
  expect kinds(["a.row = blank", "a = copy.{made}(a)", "if t.space: a.row.fee = 50", "write(a)"])
    == expected
}

test "a name that's finished with a holder doesn't make its copy read it" {
  expect kinds(["row = row.copy()", "other = row", "other.fee = 0", charge, "write(other)"]) == ""
}
