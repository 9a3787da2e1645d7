#!/usr/bin/env python3
"""Checks the built program, $PROGRAM, against the rows that random billing scripts really write.

Each keeps its fee in a field or a key, and none carries it on purpose. So the fee has to be called a leak
if one tenant's bill depends on who came before, and otherwise mustn't be reported.
"""
import copy
import random
import re
from types import SimpleNamespace

from harness import check_each, check_varied, draw_part, reports, source_and_read

SCRIPT_COUNT = 5500

# A line that's just a name in capitals stands for any one of that part's choices. @ is the row, as the lines
# around it know it.
PARTS = dict(
    SCRIPT=["SETUP\nLOOP", "SETUP\nLOOP", "def main():\n  SETUP\n  LOOP\nmain()"],
    SETUP=["blank, spare, office = {'fee': 0}, {'fee': 0}, Office()\nrow = blank\nHELPERS"],
    HELPERS=[
        "def start(r):\n  RESET r\n"
        "def look(r, t):\n  CHARGE r\n"
        "def show(r):\n  BILL r\n"
        "def both(t, r):\n  look(r, t)\n  show(r)\n  return r\n"
        "class Biller:\n"
        "  def __init__(self): self.row = {'fee': 0}\n"
        "  def start(self):\n    RESET self.row\n"
        "  def look(self, t):\n    CHARGE self.row\n"
        "  def show(self):\n    BILL self.row\n"
        "  def hand_on(self):\n    COPY self.row\n"
        "  def both(self, t):\n    own = self.row\n    look(own, t)\n    self.show()\n"
        "biller = Biller()",
    ],
    LOOP=[
        *["for t in tenants:\n  PICK\n  WORK row\n  ENDING"] * 4,
        "for t in tenants:\n  row = blank\n  START blank\n  LOOK row\n  SHOW blank",
        "for t in tenants:\n  START row\n  LOOK blank\n  SHOW row",
        *["for t in tenants:\n  PICK\n  HANDED row"] * 3,
        "def fill(r, t):\n  r = dict(r)\n  WORK r\n  return r\nfor t in tenants:\n  PICK\n  row = fill(row, t)",
        "for t in tenants:\n  HANDED office.row",
        "for t in tenants:\n  HANDED biller.row",
        "for t in tenants:\n  biller.hand_on()\n  biller.both(t)",
        "for t in tenants:\n  WORK office.row",
        "for t in tenants:\n  WORK t.row",
        *["INVOICE\nfor t in tenants:\n  CALL"] * 3,
        "for t in tenants:\n  INVOICE\n  CALL",
        "def invoice(t, r=blank):\n  LOOK r\nfor t in tenants:\n  START blank\n  invoice(t)\n  SHOW blank",
        "def invoice(t, r=office.row):\n  LOOK r\n"
        "for t in tenants:\n  START office.row\n  invoice(t)\n  SHOW office.row",
        "def invoice(t, r=blank):\n  LOOK r\ndef run():\n  for t in tenants:\n    invoice(t)\n    SHOW blank\nrun()",
        "def invoice(t, r=spare):\n  WORK r\nfor t in tenants:\n  spare = {'fee': 0}\n  invoice(t)",
        "class Clerk:\n  def invoice(self, t, r={}):\n    WORK r\n"
        "clerk = Clerk()\nfor t in tenants:\n  clerk.invoice(t)",
        "for t in tenants:\n  biller.start()\n  biller.look(t)\n  biller.show()",
        "for t in tenants:\n  START biller.row\n  biller.both(t)",
        "for t in tenants:\n  biller.look(t)\n  SHOW biller.row",
    ],
    INVOICE=[
        "def invoice(t, r={}):\n  WORK r",
        "def invoice(t, *, n=-1, r=dict(fee=0)):\n  WORK r",
        "def invoice(t, r=blank):\n  WORK r",
        "def invoice(t, r=office.row):\n  WORK r",
        "def invoice(t, r={}):\n  if t.is_vip: r = {}\n  WORK r",
        "def invoice(t, r=None):\n  if r is None: r = {}\n  WORK r",
        "def inner(t, r={}):\n  WORK r\ndef invoice(t, r=None):\n  inner(t)",
        "def invoice(t, r=None):\n  def inner(r={}):\n    WORK r\n  inner()",
    ],
    CALL=["invoice(t)", "invoice(t)", "invoice(t, r={})", "if t.is_vip: invoice(t, r={})\nelse: invoice(t)"],
    PICK=[
        "pass", "row = blank", "row = office.row", "row = t.row", "row = blank.copy()", "row = {**blank}",
        "other = blank\nrow = other", "office.row = {'fee': 0}\nrow = office.row", "row, n = spare, 0",
        "row = blank\nrow = dict(row)", "office.last = blank\nrow = office.last",
        "if t.is_vip: row = blank\nelse: row = spare",
        "if t.is_vip: row = blank\nelse: row = {'fee': 0}",
        "if t.space: row = {'fee': 0}\nelse: row = blank",
        "row = t.row\nif t.is_vip: row = spare",
        "if t.is_vip: row = blank; row['fee'] = 0\nelse: row = spare; spare['fee'] = 0",
    ],
    ENDING=["pass", "pass", "row = blank", "repr(t)"],
    WORK=["START @\nLOOK @\nSHOW @", "START @\nLOOK @\nSHOW @", "START @\nboth(t, @)"],
    HANDED=[
        "COPY @\nWORK @", "START @\nCOPY @\nLOOK @\nSHOW @", "START @\nLOOK @\nCOPY @\nSHOW @", "WORK @\nCOPY @",
        "@ = dict(@, fee=0)\nWORK @", "LOOK @\n@ = {**@, 'fee': 0}\nSHOW @",
        "START @\nif t.space: @ = {**@, 'fee': t.space}\nSHOW @",
        "START @\nif t.space: @ = dict(@, name=2, fee=t.space)\nSHOW @",
    ],
    COPY=[
        "@ = @.copy()", "@ = dict(@)", "@ = {**@}", "@ = copy.copy(@)", "@ = copy.deepcopy(@)",
        "@ = dict(@, name=1)", "@ = {**@, 'name': 1}", "@, n = @.copy(), 0", "@: dict = dict(@)",
    ],
    START=["pass", "RESET @", "start(@)", "start(r=@)"],
    LOOK=["CHARGE @", "look(@, t)"],
    SHOW=["BILL @", "show(@)"],
    RESET=[
        *["pass", "@['name'] = 1", "@.update(name=1)", "@.pop('name', None)", "if 'name' in @: del @['name']"] * 2,
        "@['fee'] = 0", "@.clear()", "@.update(fee=0)", "@.update({'fee': 0})", "@.update(DEFAULTS)",
        "@.pop('fee', None)", "if 'fee' in @: del @['fee']", "for k in ['fee']: @[k] = 0",
        "try: del @['fee']\nexcept KeyError: pass",
    ],
    CHARGE=[
        "if t.space: @['fee'] = t.space",
        'if t.space: @.update({"fee": t.space})',
        "if t.space: @.update(name=2, fee=t.space)",
        "if t.space: @['fee'] = t.space\nelse: @['fee'] = 0",
        "if t.space: @['fee'] = t.space\nelse: @.pop('fee', 0)",
    ],
    BILL=[
        "send(@.get('fee', 0))", "write(@)", "write({**@})", "write(dict(@.items()))", "send(@.pop('fee', 0))",
        "send(@['fee'] if 'fee' in @ else 0)", "repr(@.get('name'))",
    ],
)


class Office:
    def __init__(self):
        self.row = {"fee": 0}


def last_bills(code, records):
    bills = []

    def tenants():
        for space, is_vip in records:
            bills.clear()
            yield SimpleNamespace(space=space, is_vip=is_vip, row={"fee": 0})

    exec(code, dict(tenants=tenants(), send=bills.append, write=lambda row: bills.append(row.get("fee", 0)),
                    copy=copy, Office=Office, DEFAULTS={"fee": 0}))
    return bills


def has_leak(source):
    """The first tenant only sets the scene, since a pass may leave `row` naming another holder."""
    code = compile(source, "script", "exec")
    return any(40 in last_bills(code, [(0, False), (40, was_vip), (0, is_vip)])
               for was_vip in (False, True) for is_vip in (False, True))


def is_read_by_shared_copy(source, finding):
    """A copy of a row that the pass took from another name is a copy of that holder, and reads all of it."""
    read = source.splitlines()[source_and_read(finding)[1] - 1]
    return re.search(r"\brow(, n|: dict)? = .*\brow\b", read) and re.search(
        r"\brow(, n)? = (blank$|spare|other|office)", source.partition("tenants")[2], re.M)


def check(source, findings):
    line = source.partition("tenants")[0].count("\n") + 1
    kinds = set(re.findall(rf"py:\d+: (.*): `.*fee.*` in the loop at line {line}\b", "".join(findings)))
    is_leak = has_leak(source)
    if is_leak:
        assert kinds == {"likely leak"}, "a tenant is billed for another's fee, and it isn't called a leak"
    else:
        is_excused = kinds == {"likely leak"} and all(
            is_read_by_shared_copy(source, each) for each in findings if "fee" in each.partition("\n")[0])
        assert not kinds or is_excused, "every bill is right, but the fee was reported"
    assert "running total" not in "".join(findings), "nothing is added up, but a total was reported"
    return "leak" if is_leak else "clean"


def main():
    rng = random.Random(1)
    sources = [draw_part(rng, PARTS, "SCRIPT") + "\n" for _ in range(SCRIPT_COUNT)]
    verdicts = check_each(check, sources, reports("rows", sources))
    check_varied(verdicts, ["leak", "clean"], more_than=0.15 * SCRIPT_COUNT)


main()
