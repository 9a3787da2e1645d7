import ./samples { kinds }
import ./syntax { Syntax }

// What a mark is

test "a comment that contains the words is a mark" {
  comment = each(
    "# leftover: ok",
    "# leftover: ok it's filled forward",
    "# noqa  # leftover: ok",
    "## leftover: ok # noqa",
    "# leftover: okay # leftover: ok",
  )
  code = each("", "fee = 50", "fee = '#'", `fee = "it's \\"`, `fee = """a"""`)
  ending = each("\n", "\r\n", "\r")
  expect Syntax.parse("pass{ending}{code}{comment}{each("", ending)}").marked_lines == [2]
}

test "a mark is spelled just one way" {
  comment = each(
    "# leftover: okay",
    "# leftover: ok, it's meant",
    "# leftover: ok\tit's meant",
    "# leftover: OK",
    "#leftover: ok",
    "# leftover:ok",
    "# noqa leftover: ok",
  )
  expect Syntax.parse("fee = 50 {comment}\n# leftover: ok").marked_lines == [2]
}

test "text in a string isn't a mark" {
  text = each(
    `"# leftover: ok "`,
    `'\' # leftover: ok '`,
    `rb"\" # leftover: ok "`,
    `f"{fee:# leftover: ok }"`,
    "'''\n  # leftover: ok\n'''",
    "'a\\\n  # leftover: ok '",
  )
  expect Syntax.parse("note = {text}  # noqa\n").marked_lines == []
}

test "a comment between two pieces of a string is a mark" {
  expect Syntax.parse("note = ('a'  # leftover: ok\n  'b')\n").marked_lines == [1]
}

test "a mark's line is counted as Python counts it" {
  above = each("\x0c", "'\u{2028}\u{85}\x0b'", "# \x0c\x1c\u{2028}")
  expect Syntax.parse("{above}\nfee = 50  # leftover: ok").marked_lines == [2]
}

test "a mark doesn't keep an oddly written script from being read" {
  odd = each("if a:\n    b\n  \\\n\n    c", "if a:\n    b\n\\\n    c", "a·b = ℘", "a = 1 \\\n ")
  expect Syntax.parse(odd).marked_lines == []
  expect Syntax.parse("# leftover: ok\n{odd}").marked_lines == [1]
}

// What it accepts

const mark = "  # leftover: ok"

test "only the line that a leak names as its assignment accepts it" {
  var lines: List<Text> = each(
    ["if t.space: fee = 50", "elif t.pet: fee = 25{mark}", "bill(fee)"],
    ["if t.space: fee = 50", "bill(fee)", "fee = t.pet_fee", "bill(fee)"],
    ["if t.space: fee = (", "  50)", "bill(fee)"],
  )
  at = each(0..lines.size)
  lines[at].add(mark)
  expect kinds(lines.map(line => line[..]))
    == if at == 0 { "fee: accepted" } else { "fee: likely_leak" }
}

test "accepting a holder accepts the parts that are skipped along with it" {
  filling = each("row.fee = 50", "row.a = new(); row.a.fee = 50", "if t.pet: row.fee = 25")
  expect kinds([
    "if t.space:",
    "  row = new()  # leftover: ok",
    "  {filling}{each("", "  # leftover: ok")}",
    "row.total += t.rent",
    "write(row)",
  ]) == "row: accepted"
}

test "a part that leaks by a branch of its own needs its own mark" {
  (on_holder, on_part, expected) = each(
    (mark, "", "row.fee: likely_leak, row: accepted"),
    (mark, mark, "row.fee: accepted, row: accepted"),
    ("", mark, "row: likely_leak"),
  )
  expect kinds([
    "if t.lot: row = new(){on_holder}",
    "if t.space: row.fee = 50{on_part}",
    "write(row)",
  ]) == expected
}

test "a holder that's accepted along with its own holder hides no leak" {
  expect kinds([
    "if t.lot:",
    "  row = new()  # leftover: ok",
    "  row.a = new(){each("", "  # leftover: ok")}",
    "if t.space: row.a.fee = 50",
    "write(row)",
  ]) == "row.a.fee: likely_leak, row: accepted"
}

test "a part in its holder's marked branch isn't named for another branch's leak" {
  (on_part, expected) = each(("", "likely_leak"), (mark, "accepted"))
  expect kinds([
    "if t.active:",
    "  if t.lot:",
    "    row = new()  # leftover: ok",
    "    row.fee = t.base",
    "  else: row.fee = 50{on_part}",
    "write(row)",
  ]) == "row.fee: {expected}, row: accepted"
}

test "a marked branch may share a holder whose part leaks within it" {
  charge = each("if t.space: row.fee = 50", "with suppress(KeyError): row.fee = fees[t]")
  expect kinds(["if t.lot:", "  row = blank  # leftover: ok", "  {charge}", "write(row)"])
    == "row.fee: likely_leak, row: accepted"
}
