// The script's own classes, and their methods.
import ./samples { in_loop, kinds_in }

const biller = """
  class Biller:
    def start(self): self.fee = 0
    def look(self, t):
      if t.space: self.fee = t.fee
    def show(self): print(self.fee)
    def greet(self, t): print(self.name, t)

  """

test "a method is followed on a name that's only ever given an instance of its class" {
  (above, expected) = each(
    (
      each("b = Biller()", "b: Biller = Biller()", "b = Biller()\nif x: b = Biller(1)"),
      "self.fee: likely_leak",
    ),
    ("def setup(): global b; b = Biller()", "self.fee: likely_leak"),
    (each("b = make()", "b = Biller()\nif x: b = None", "b = Biller()\nb.look = log"), ""),
    (each("b = Biller()\ndef reset(): global b; b = 1", "b = Biller()\nBiller = Other"), ""),
    ("class Late(Biller): pass\nb = Late()", ""),
  )
  expect kinds_in("{biller}{above}\n" + in_loop(["b.look(t)", "b.show()"])) == expected
}

test "the script's own method reads only the parts that it might use, and any other reads all" {
  (use, expected) = each(
    (each("b.show()", "b.save()", "run(b.show)"), "self.fee: likely_leak"),
    (each("b.greet(t)", "b.start(); b.save()", "run(b.greet)"), ""),
  )
  expect kinds_in("{biller}b = Biller()\n" + in_loop(["b.look(t)", use])) == expected
}

test "a class's own clear, get, pop and update do what their lines say" {
  (name, use) = each(("clear", "()"), ("get", "(k)"), ("pop", "('fee')"), ("update", "(fee=0)"))
  row = "class Row:\n def {name}(self, fee=0): print(fee)\nrow = Row()\n"
  billing = in_loop(["row.{name}{use}", "if t.space: row['fee'] = 50", "bill(row['fee'])"])
  expect kinds_in(row + billing) == "row['fee']: likely_leak"
}

test "a method has the same exceptions as any helper" {
  (definition, call, expected) = each(
    ("def start(self): self.fee = 0", "self.start()", ""),
    ("async def start(self): self.fee = 0", "await self.start()", ""),
    ("async def start(self): self.fee = 0", "self.start()", "self.fee: likely_leak"),
    ("@timed\n def start(self): self.fee = 0", "self.start()", "self.fee: likely_leak"),
    ("def start(self): self.fee = 0; yield", "self.start()", "self.fee: likely_leak"),
    ("def start(self): self.fee = 0\n start = log", "self.start()", "self.fee: likely_leak"),
  )
  run =
    " def run(self):\n  for t in ts:\n   {call}\n   if t.space: self.fee = 50\n   bill(self.fee)"
  expect kinds_in("class Biller:\n {definition}\n{run}") == expected
}

test "a method may read or assign a global, or end the script" {
  (body, expected) = each(
    ("print(fee)", "fee: likely_leak"),
    ("raise NotImplementedError(fee)", "fee: likely_leak"),
    (each("global fee; fee = 0; print(fee)", "print(self.fee)"), ""),
  )
  billing = in_loop(["if t.space: fee = 50", "else: b.skip()", "if t.space: bill(fee)"])
  expect kinds_in("class B:\n def skip(self): {body}\nb = B()\n{billing}") == expected

  stopping = in_loop(["if t.space: fee = 50", "else: b.stop()", "bill(fee)"])
  expect kinds_in("class B:\n def stop(self): sys.exit(1)\nb = B()\n{stopping}") == ""
}

test "an instance starts with the fields that its class gives it" {
  (body, above) = each(
    (each("fee = 0", "fee: int = 0", "def __init__(self): self.n = self.fee = 0"), "b = B()"),
    ("fee = 1", "b = B(fee=0)"),
  )
  billing = in_loop(["if t.space: b.fee = 50", "bill(b.fee)", "b.fee = 0"])
  expect kinds_in("class B:\n {body}\n{above}\n{billing}") == ""
  expect kinds_in("class b:\n fee = 0\n{billing}") == ""
}

test "a method that's a question repeats its answer, unless it changes what it reads" {
  (lines, expected) = each(
    ("self.asked = True; return db.find(t)", ""),
    ("self.n += 1; return db.find(self.n)", "due: likely_leak, self.n: running_total"),
  )
  billing = in_loop(["if b.has_space(t): due = 50", "if b.has_space(t): bill(due)"])
  expect kinds_in("class B:\n def has_space(self, t): {lines}\nb = B()\n{billing}") == expected
}
