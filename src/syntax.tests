// These tests call the real Python code, in its sandbox.

test "each function and class is a scope" {
  expect Syntax.parse("class A:\n  def f(self): pass\n").scopes.size == 3
}

test "a span counts the bytes of the decoded source" {
  script = Syntax.parse(concat(["# coding: latin-1\r\n'", [0xa3], "'; fee\r\n"]))
  [_, :discard(value)] = script.scopes[0].body else panic("expected two statements")
  expect value.span.line == 2 and script.source[value.span.start..value.span.end] == "fee"
}

test "what isn't Python is refused" {
  expect Syntax.parse("x = 1\nif x\n") fails InvalidScript { line: some(2), .. }
  expect Syntax.parse(
    each("x = '\0'", "# coding: runes\n", "# coding: hex\n")
  ) fails InvalidScript { .. }
  expect Syntax.parse(concat(["\n\nx = '", [0xff], "'"])) fails InvalidScript { .. }
}

test "long chains are read" {
  expect Syntax.parse("x = a" + " + a".repeat(900)).scopes.size == 1
  expect Syntax.parse("if a: pass\n" + "elif a: pass\n".repeat(900)).scopes.size == 1
}

test "a script that's nested too deeply is refused" {
  expect Syntax.parse("x = a" + each(".b", "()").repeat(123)).scopes.size == 1
  expect Syntax.parse("x = a" + ".b".repeat(each(124, 130, 400, 5000))) fails InvalidScript {
    line: none,
    reason: "it's nested too deeply",
  }
}

test "only a limit cuts a script short" {
  (call, depth, has_too_many_calls) =
    each(("look(t)", 5, false), ("look(t)", 6, true), ("log(t)", 6, false), ("again(t)", 0, false))
  var source = "def look(t): global fee; fee = 1\ndef again(t): look(t); again(t)\nfor t in ts:\n"
  for level in 1..=depth {
    source.add("{" ".repeat(level)}try: pass\n{" ".repeat(level)}finally:\n")
  }

  expect Syntax.parse("{source}{" ".repeat(depth + 1)}{call}").has_too_many_calls
    == has_too_many_calls
}
