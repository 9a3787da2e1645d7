import ./findings
import ./samples { in_loop, picking }
import ./syntax { Syntax }

const charge = "if t.space: row.fee = 50"

fn has_too_many_holders(source: Str) -> Bool {
  findings.find(Syntax.parse(source)).has_too_many_holders
}

fn deep() -> Text { picking("forms", 5) }

test "a fee that may be left in a stray cuts the script short" {
  use = each(
    "write(row)",
    "due = row.fee",
    "write(forms)",
    "other = row; write(other)",
    "a.row = row; write(a)",
    "row = new(); write(forms)",
    "else: write(row); break",
  )
  expect has_too_many_holders(in_loop([picking("forms", each(5, 6, 12)), charge, use]))
}

test "the fee may be assigned by another name than the stray's" {
  (sharing, holder) = each(
    ("pass", "forms.kind0.blank"),
    ("other = row.inner", "other"),
    ("a.row = row", "a.row"),
    ("forms.blank.inner = spare", "spare"),
  )
  expect has_too_many_holders(in_loop([
    deep(),
    sharing,
    "if t.space: {holder}.fee = 50",
    "write(row)",
  ]))
}

test "a stray may be an old holder that's been put in a new tree" {
  storing = each("t.blank = spare", "other = t; other.blank = spare")
  expect has_too_many_holders(in_loop([storing, picking("t", 5), charge, "write(row)"]))
}

test "an old holder may be put in a new tree through a stray" {
  expect has_too_many_holders(in_loop([
    picking("t", 5),
    "row.inner = spare",
    "if t.space: t.blank.inner.fee = 50",
    "write(t)",
  ]))
}

test "a stray may be picked above the loop, or in a helper" {
  expect has_too_many_holders("if ready:\n  {deep()}\n" + in_loop([charge, "write(forms)"]))
  expect has_too_many_holders(
    "def fill(t):\n  {deep()}\n  {charge}\n  return row\n" + in_loop(["write(fill(t))"])
  )
}

test "a reset only counts if it's sure to be made, and in the same holder" {
  lines = each(
    ["if t.new: row.clear()", charge],
    ["if t.new: row.clear(); row.fee = 50", "pass"],
    ["row.fee = 0; row = row.inner", charge],
    ["if t.new: row = new()", charge],
    ["if t.space: row = row.inner; row.fee = 50", "else: row.fee = 0"],
  )
  expect has_too_many_holders(in_loop([deep(), lines[0], lines[1], "write(row)"]))
}

test "a stray in which nothing can be left doesn't cut the script short" {
  lines = each(
    ["pass", "pass"],
    ["row.seen = True", "if t.space: row.count += 1"],
    [each("row.fee = 0", "row = row.copy()"), charge],
    ["row.clear()", charge],
    [charge, "else: row.fee = t.fee"],
    ["if t.space: t.fee = row.fee", "if t.lot: other.lot = t.lot"],
  )
  expect not has_too_many_holders(in_loop([deep(), lines[0], lines[1], "write(t, row, other)"]))
  expect not has_too_many_holders(in_loop([deep(), each("pass", "a.row = row"), charge, "log(t)"]))
}

test "nor does one that's picked out of the loop's own record" {
  expect not has_too_many_holders(in_loop([
    picking("t", 12),
    "if t.space: row.fee = usual",
    "write(row, last)",
    "last = t.name",
  ]))
}

test "an ordinary walk isn't cut short, and has no leak" {
  walk = each(
    "while node:\n   node.seen = True\n   if node.late: node.fee = 5\n   write(node)\n   node = node.next",
    "while node.next: node = node.next\n  node.next = Node(t)",
    "parent = None\n  while node:\n   parent = node\n   if t.key < node.key: node = node.left\n   else: node = node.right\n"
      + "  if t.key < parent.key: parent.left = Node(t)\n  else: parent.right = Node(t)",
    "if node.next: node = node.next\n  ".repeat(each(3, 30)) + "node.count += 1",
    "if t.key < node.key: node = node.left\n  else: node = node.right\n  ".repeat(each(3, 12))
      + "node.seen = True; node.count += 1",
  )
  outcome = findings.find(Syntax.parse(in_loop(["node = root", walk, "log(t)"])))
  expect not outcome.has_too_many_holders
  expect outcome.findings.all(each => each.kind is not :likely_leak)
}

test "a copy of a stray reads it, and is no stray" {
  expect has_too_many_holders(in_loop([deep(), charge, "row = row.copy()", "write(row)"]))
  expect not has_too_many_holders(in_loop([deep(), "row = row.copy()", charge, "write(row)"]))
}
