// A holder that's given a copy of itself keeps its parts.
import ./samples { in_loop, kinds, kinds_in }

fn copy_of(holder: Str) -> Text {
  each("#.copy()", "dict(#)", "\{**#}", "copy.copy(#)", "copy.deepcopy(#)").replace("#", holder)
}

test "a holder that's given a copy of itself is judged as if it weren't" {
  holder = each("row", "self.rows['a']")
  var lines: List<Text> = each(
    ["if t.space: #.fee = 50", "write(#)"],
    ["#.fee = 0", "if t.space: #.fee = 50", "write(#)"],
    ["if t.space: #.fee = 50", "write(#.name)"],
    ["#.a.total += t.rent", "if t.rent > #.top: #.top = t.rent"],
    ["if t.space: # = load(t)", "write(#)"],
  ).map(line => line.replace("#", holder))
  expected = kinds(lines.map(line => line[..]))
  lines.insert(each(0..=lines.size), "{holder} = {copy_of(holder)}")
  expect kinds(lines.map(line => line[..])) == expected
}

test "a holder may be given its copy by any kind of assignment" {
  line = each(
    "row: dict = row.copy()",
    "n, row = 0, row.copy()",
    "other = row = row.copy()",
    "log(row := row.copy())",
    "if t.new: row = row.copy()",
    "hand_on()",
    "row = {each("filled", "passed")}(row)",
  )
  helpers = "def hand_on(): global row; row = row.copy()\n"
    + "def filled(r): r['n'] = 1; return r.copy()\ndef passed(r): return filled(r)\n"
  expect kinds_in(helpers + in_loop([line, "if t.space: row['fee'] = 50", "bill(row['fee'])"]))
    == "row['fee']: likely_leak"
  expect kinds(["if t.space: row.fee = 50", "write(row := row.copy())"]) == "row.fee: likely_leak"
}

test "a copy assigns the keys that it writes out" {
  adding = each("dict(row, a=1, fee=#)", `{**row, "fee": #, 'a': 1}`, `dict(row, **{'fee': #})`)
  (line, expected) = each(
    ("if t.space: row = {adding.replace("#", "50")}", `row["fee"]: likely_leak`),
    ("row = {adding.replace("#", "t.fee")}", ""),
    ("row = {adding.replace("#", "row['fee'] + t.fee")}", `row["fee"]: running_total`),
  )
  expect kinds([line, "bill(row['fee'])"]) == expected

  billing = in_loop(["if t.space: row = {adding}", "bill(row['fee'])", "row = {adding}"])
  expect kinds_in("row = dict(fee=#)\n{billing}".replace("#", "0")) == ""
}

test "a copy that adds other keys makes a new holder" {
  made = each("\{**row, **t}", "\{**row, k: 1}", "dict(row, **t)", "\{'a': 0, **row}")
  expect kinds(["row = {made}", "if t.space: row['fee'] = 50", "write(row)"])
    == "row: running_total, row['fee']: previous_item"
}

test "a row may be handed on through a helper that copies it and returns it" {
  (lines, is_leak) = each(
    ("r = r.copy()\n if t.space: r[\"fee\"] = 50\n write(r)", true),
    ("if t.space: r = \{**r, 'fee': 50}\n write(r)", true),
    ("r = dict(r, fee=0)\n if t.space: r[\"fee\"] = 50\n write(r)", false),
  )
  (call, is_handed_on) = each(
    (each("row = fill(row, t)", "a.row = fill(t=t, r=a.row)"), true),
    (each("row = fill(blank, t)", "fill(row, t)"), false),
  )
  expect kinds_in("def fill(r, t):\n {lines}\n return r\n" + in_loop([call]))
    == if is_leak and is_handed_on { `r["fee"]: likely_leak` } else { "" }
}
