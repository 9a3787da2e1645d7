// Assignments, reads, branches and jumps in a loop's own lines.
import ./samples { carried, in_loop, kinds_in }

test "a branch that doesn't assign lets the old value through" {
  expect carried(["if t.space: fee = 50", "bill(fee)"]) == "fee"
  expect carried(["if t.a: fee = 1", "elif t.b: fee = 2", "bill(fee)"]) == "fee"
  expect carried(["if t.a: fee = 1", "elif t.b: fee = 2", "else: fee = 0", "bill(fee)"]) == ""
  expect carried(["fee = 0", "if t.space: fee = 50", "bill(fee)"]) == ""
}

test "a branch that leaves never gets to the read" {
  leave = each("continue", "break", "return", "raise Oops", "sys.exit(1)", "assert False")
  expect carried(["if t.space: fee = 50", "else: {leave}", "bill(fee)"]) == ""
}

test "a value that doesn't get to the next pass isn't carried" {
  expect carried(["bill(fee)", "if t.space: fee = 50; break"]) == ""
  expect carried(["if t.space: fee = 50", "bill(fee)", "del fee"]) == ""
}

test "each way to bind a name is an assignment" {
  binding = each(
    "fee: int = 5",
    "a = fee = 5",
    "a, (b, *fee) = t",
    "print(fee := t.fee)",
    "import fee.rates",
    "from rates import base as fee",
    "def fee(): pass",
    "class fee: pass",
    "with t as fee: pass",
  )
  expect carried([binding, "bill(fee)"]) == ""
  expect carried(["if t.space:", "  {binding}", "bill(fee)"]) == "fee"
}

test "each way to use a name is a read" {
  use = each(
    `f"{fee:.2f}"`,
    "t.fee = fee",
    "fee.paid = 1",
    "rows[fee] = 1",
    "del rows[fee]",
    "f(a=fee)",
    "[x for x in fee]",
    "[fee for fee in fee]",
    "sorted(t, key=lambda x: x + fee)",
    "yield fee",
    "assert t, fee",
    "def f(a=fee): pass",
    "return fee",
  )
  expect carried(["if t.space: fee = 50", "if t.due:", "  {use}"]) == "fee"
}

test "a name in another scope is another variable" {
  other =
    each("[fee for fee in t.fees]", "map(lambda fee: fee, t)", "def f(fee): return fee", "fee: int")
  expect carried(["if t.space: fee = 50", other]) == ""
  expect carried(["later = lambda: fee", "fee = t.fee", "later()"]) == ""
}

test "and, or and a conditional expression may skip an assignment" {
  expect carried(["if t.space and (fee := t.fee): bill(fee)"]) == ""
  expect carried(["if not t.space or not (fee := t.fee): continue", "bill(fee)"]) == ""
  expect carried(["if t.free or (fee := t.fee): bill(fee)"]) == "fee"
  expect carried(["(fee := 1) if t.space else 0", "bill(fee)"]) == "fee"
}

test "a match assigns on every path only if it has a catch-all" {
  expect carried(["match t:", "  case [fee]: pass", "  case _: fee = 0", "bill(fee)"]) == ""
  expect carried(["match t:", "  case [fee]: pass", "  case _ if t: fee = 0", "bill(fee)"]) == "fee"
}

test "an inner loop may not run" {
  expect carried(["for s in {each("t.spaces", "range(n)", "[*t]")}: fee = s", "bill(fee)"]) == "fee"
  expect carried(["for s in {each("(a, b)", "range(3)", "range(1, 4)")}: fee = s", "bill(fee)"])
    == ""
  expect carried(["while True:", "  fee = ask()", "  if fee: break", "bill(fee)"]) == ""
  expect carried(["for s in t:", "  if s: fee = s; break", "else: fee = 0", "bill(fee)"]) == ""
}

test "an exception skips the rest of its try" {
  expect carried(["try: fee = fees[t]", "except KeyError: log(t)", "bill(fee)"]) == "fee"
  expect carried(["try: _, fee = t", "except: pass", "bill(fee)"]) == "fee"
  expect carried(["with suppress(KeyError): fee = fees[t]", "bill(fee)"]) == "fee"
  expect carried(["try:", "  for row in reader: pass", "  fee = 1", "except: pass", "bill(fee)"])
    == "fee"
  handler = each("fee = 0", "continue", "raise")
  expect carried(["try: fee = fees[t]", "except KeyError: {handler}", "bill(fee)"]) == ""
  expect carried(["try: fee = fees[t]", "except KeyError: pass", "else: bill(fee)"]) == ""
}

test "assigning a literal can't raise" {
  literal = each("0", "-1", "[]", "None")
  expect carried(["try: fee = {literal}; fee = fees[t]", "except: pass", "bill(fee)"]) == ""
}

test "a finally runs on each way out, and keeps them apart" {
  expect carried(["try: file = open(t)", "finally: file.close()"]) == "file"
  expect carried(["try:", "  if t.free: continue", "  fee = t.fee", "finally: log(t)", "bill(fee)"])
    == ""
}

test "an exception's name doesn't outlive its handler" {
  expect carried(["try: bill(t)", "except Oops as error: pass", "log(error)"]) == ""
}

test "a path that Python never takes skips nothing" {
  billing = in_loop(["if t.space: fee = 50", "else: die('no space')", "bill(fee)"])
  expect kinds_in("def die(why): sys.exit(why)\n{billing}") == ""
  expect carried(["for month in range(1, 13, 3): fee = t.fees[month]", "bill(fee)"]) == ""
  expect carried(["try: fee = t.fee", "except BaseException: fee = 0", "finally: bill(fee)"]) == ""
}

test "a script's own exit needn't end it" {
  billing = in_loop(["if t.stays: fee = 50", "else: exit(t)", "bill(fee)"])
  expect kinds_in("def exit(t): t.move_out()\n{billing}") == "fee: likely_leak"
}
