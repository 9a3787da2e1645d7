// These tests call the real Python code, in its sandbox.

test "each function and class is a scope" {
  expect Syntax.parse("class A:\n  def f(self): pass\n").scopes.size == 3
}

test "a span counts the bytes of the decoded source" {
  script = Syntax.parse(concat(["# coding: latin-1\r\n'", [0xa3], "'; fee\r\n"]))
  [_, :discard(value)] = script.scopes[0].body else panic("expected two statements")
  expect value.span.line == 2 and script.source[value.span.start..value.span.end] == "fee"
}

test "what isn't Python is refused" {
  expect Syntax.parse("x = 1\nif x\n") fails InvalidScript { line: some(2), .. }
  expect Syntax.parse(
    each("x = '\0'", "# coding: runes\n", "# coding: hex\n")
  ) fails InvalidScript { .. }
  expect Syntax.parse(concat(["\n\nx = '", [0xff], "'"])) fails InvalidScript { .. }
}

test "long chains are read" {
  expect Syntax.parse("x = a" + " + a".repeat(900)).scopes.size == 1
  expect Syntax.parse("if a: pass\n" + "elif a: pass\n".repeat(900)).scopes.size == 1
}

test "a script that's nested too deeply is refused" {
  expect Syntax.parse("x = a" + each(".b", "()").repeat(123)).scopes.size == 1
  expect Syntax.parse("x = a" + ".b".repeat(each(124, 130, 400, 5000))) fails InvalidScript {
    line: none,
    reason: "it's nested too deeply",
  }
}

test "only a limit cuts a script short" {
  (call, depth, has_too_many_calls) =
    each(("look(t)", 5, false), ("look(t)", 6, true), ("log(t)", 6, false), ("again(t)", 0, false))
  var source = "def look(t): global fee; fee = 1\ndef again(t): look(t); again(t)\nfor t in ts:\n"
  for level in 1..=depth {
    source.add("{" ".repeat(level)}try: pass\n{" ".repeat(level)}finally:\n")
  }

  expect Syntax.parse("{source}{" ".repeat(depth + 1)}{call}").has_too_many_calls
    == has_too_many_calls
}

test "a comment that contains the words is a mark" {
  comment = each(
    "# leftover: ok",
    "# leftover: ok it's filled forward",
    "# noqa  # leftover: ok",
    "## leftover: ok # noqa",
    "# leftover: okay # leftover: ok",
  )
  code = each("", "fee = 50", "fee = '#'", `fee = "it's \\"`, `fee = """a"""`)
  ending = each("\n", "\r\n", "\r")
  expect Syntax.parse("pass{ending}{code}{comment}{each("", ending)}").marked_lines == [2]
}

test "a mark is spelled just one way" {
  comment = each(
    "# leftover: okay",
    "# leftover: ok, it's meant",
    "# leftover: ok\tit's meant",
    "# leftover: OK",
    "#leftover: ok",
    "# leftover:ok",
    "# noqa leftover: ok",
  )
  expect Syntax.parse("fee = 50 {comment}\n# leftover: ok").marked_lines == [2]
}

test "text in a string isn't a mark" {
  text = each(
    `"# leftover: ok "`,
    `'\' # leftover: ok '`,
    `rb"\" # leftover: ok "`,
    `f"{fee:# leftover: ok }"`,
    "'''\n  # leftover: ok\n'''",
    "'a\\\n  # leftover: ok '",
  )
  expect Syntax.parse("note = {text}  # noqa\n").marked_lines == []
}

test "a comment between two pieces of a string is a mark" {
  expect Syntax.parse("note = ('a'  # leftover: ok\n  'b')\n").marked_lines == [1]
}

test "a mark's line is counted as Python counts it" {
  above = each("\x0c", "'\u{2028}\u{85}\x0b'", "# \x0c\x1c\u{2028}")
  expect Syntax.parse("{above}\nfee = 50  # leftover: ok").marked_lines == [2]
}

test "a mark doesn't keep an oddly written script from being read" {
  odd = each("if a:\n    b\n  \\\n\n    c", "if a:\n    b\n\\\n    c", "a·b = ℘", "a = 1 \\\n ")
  expect Syntax.parse(odd).marked_lines == []
  expect Syntax.parse("# leftover: ok\n{odd}").marked_lines == [1]
}
