#!/usr/bin/env python3
"""Checks the built program, $PROGRAM, against the bills that random billing scripts really send.

None of these scripts carries its fee on purpose. So the fee has to be called a leak if one tenant's
bill depends on who came before, and otherwise mustn't be reported.
"""
import contextlib
import random
import re
from types import SimpleNamespace

from harness import check_each, check_varied, draw_part, reports

SCRIPT_COUNT = 3000

# A line that's just a name in capitals stands for any one of that part's choices.
PARTS = dict(
    SCRIPT=[
        "HELPERS\nLOOP",
        "if __name__ == '__main__':\n  HELPERS\n  LOOP",
        "def main():\n  HELPERS\n  LOOP\nmain()",
        "HELPERS\ndef main():\n  global fee\n  LOOP\nmain()",
        "fee = 0\nHELPERS\ndef main():\n  LOOP\nmain()",  # The helpers see another `fee`.
        "SETTER\nfee = 0\nfor t in tenants:\n  DEFAULT\n  CALL\n  send(fee)",
        "SETTER\nfee = 0\ndef bill(): send(fee)\ndef main():\n  OWN\n  for t in tenants:\n    CALL\n    bill()\nmain()",
    ],
    HELPERS=[
        "def amount(t): return t.rent + fee",
        "def amount(t): return fee + sum(fee for fee in t.spaces)",
        "def amount(t): return sum(fee for fee in t.spaces)",
        "def amount(t): return sum(fee for fee in [fee])",
        "def amount(t): return fee + sum(map(lambda fee: fee, t.spaces))",
        "def amount(t, fee=0): return t.rent + fee",
        "def amount(t): fee = 5; return t.rent + fee",
        "def amount(t): return [fee := 5 for _ in 'a'] and fee",
        "def parking(): return fee\ndef amount(t): return t.rent + parking()",
        "def parking(): return fee\ndef amount(t, parking=int): return t.rent + parking()",
        "def amount(t):\n  def parking(): return fee\n  return t.rent + parking()",
        "def amount(t, months=2): return months and fee + amount(t, months - 1)",
        "amount = lambda t: t.rent + fee",
    ],
    SETTER=[
        "def look(t):\n  global fee\n  SETTING",
        "def look(t):\n  global fee\n  SETTING",
        "def park(t):\n  global fee\n  SETTING\nlook = lambda t: park(t)",
        "def park(n, *, t, months=1):\n  global fee\n  SETTING\ndef look(t):\n  fee = 5\n  return park(fee, t=t)",
        "def look(t):\n  def park():\n    global fee\n    SETTING\n  return park()",
    ],
    SETTING=[
        "if t.spaces:\n  FEE",
        "fee = 0\nif t.spaces:\n  FEE",
        "if not t.spaces: return\nFEE",
        "if not t.spaces: raise SystemExit\nFEE",
        "if not t.spaces:\n  import sys\n  sys.exit()\nFEE",
        "for fee in t.spaces: return\nfee = 0",
        "for fee in t.spaces: return",
        "try: fee = t.spaces[0]\nexcept IndexError: return",
        "try:\n  if not t.spaces: return\nfinally: fee = t.rent",
        "if t.spaces: fee = 50\nelse: look(parked)",
        "if t.spaces: fee = 50\nelif t.lot > 1: look(parked)",
    ],
    OWN=["pass", "fee = 7"],
    CALL=["look(t)", "look(t=t)", "look(*[t])", "repr(look(t))", "_ = look(t)", "if look(t): pass", "look(t), look(t)"],
    LOOP=[
        *["fee, lot, rate = 0, None, 900\nfor t in tenants:\n  DEFAULT\n  CHARGE\n  ENDING"] * 8,
        "fee = 0\nfor i, t in enumerate(office.visit(tenants)):\n  DEFAULT\n  if office.parked:\n    FEE\n  ENDING",
        "fee = 0\nfor t in tenants:\n  HANDOVER\n  if office.is_open:\n    FEE\n  BILL",  # a setting
        "fee = 0\nEARLIER\nfor t in tenants:\n  DEFAULT\n  if t.spaces: fee = 50\n  fee += 5\n  send(fee)",
        "fee = 0\nfor t in tenants:\n  for month in range(2):\n    DEFAULT\n    NOTE\n    if t.spaces: fee = 50\n    BILL",
        "fee = 0\nfor t in tenants:\n  DEFAULT\n  COUNTED\n    TERMS\n  send(fee)",
    ],
    EARLIER=[
        "if not office.is_open: fee = 50",
        "if office.is_open: fee = 0\nelse: fee = 50",
        "for space in []: fee = 50",
        "for space in [1, 0]:\n  fee = 0\n  if space: fee = 50",
        "try: fee = int('0')\nexcept ValueError: fee = 50",
        "if not office.is_open:\n  fee = 50\n  raise SystemExit",
    ],
    DEFAULT=["pass", "pass", "fee = 0"],
    NOTE=["pass", "repr(t)", "repr(t.spaces[:1])", "t.spaces.sort()", "t.seen = True"],
    CHARGE=[
        "if t.spaces:\n  FEE",
        "LOAD\nif office.parked:\n  FEE",
        "LOAD\nif office.desks[0].tenant.spaces:\n  FEE",
        "HANDOVER\nif office.desks[0].tenant.spaces:\n  FEE",
        "RATE\nif t.rent != rate:\n  FEE",
        "RATE\nextra = t.rent - rate\nif extra != 0:\n  FEE",
        "STOP\nif t.spaces:\n  FEE\nelse:\n  quit('no space')",
        "MONTHS\n  fee = t.rent",
        "try: fee = t.spaces[0]\nexcept BaseException: fee = 0\nfinally: send(fee)",
    ],
    LOAD=["office.desk.tenant = t", "office.desk.load(t)", "office.desks[0].load(t)"],
    HANDOVER=["Desk.load(office.desks[0], t)", "Desk.load(*office.desks, t)", "Desk.load(*[office.desks[0], t])"],
    RATE=["if t.lot != lot: lot = t.lot; rate = 900 * lot", "if not t.spaces: rate = t.rent"],
    STOP=[
        "from sys import exit as quit",
        "def quit(why): pass",
        "def quit(why): raise SystemExit(why)",
        "def quit(why):\n  import sys\n  sys.exit(why)",
        "def stop(): raise SystemExit\ndef quit(why): stop()",
        "def quit(why):\n  if why: return\n  raise SystemExit",
        "def quit(why):\n  if not why: raise SystemExit",
        "def quit(why):\n  yield\n  raise SystemExit",
        "def quit(why):\n  if not why: return\n  quit('')",
        "@(lambda _: len)\ndef quit(why): raise SystemExit",
    ],
    MONTHS=[
        "for month in range(1, 13, 3):",
        "for month in range(12, -1, -1):",
        "for month in range(0, len(t.spaces), 1):",
        "for month in {1, 7}:",
        "for month in {*t.spaces}:",
        "for n, month in enumerate(['May', 'June'], start=1):",
        "for n, month in enumerate(t.spaces, 1):",
        "for month in reversed(range(12)):",
    ],
    COUNTED=[
        "for n, space in enumerate(t.spaces):",
        "for n, space in list(enumerate(t.spaces)):",
        "for n in range(len(t.spaces)):\n  space = t.spaces[n]",
    ],
    TERMS=[
        "if n == 0: fee = space\nelse: fee += space",
        "if n == 0: fee = 50\nelse: fee += 25",
        "if n > 0: fee += space\nelse: fee = space",
        "if n == 0: fee = t.rent\nfee += space",
        "if n == 0: fee = space\nelif space > fee: fee = space",
        "if n != 0: fee = max(fee, space)\nelse: fee = space",
    ],
    FEE=[
        "fee = 50",
        "fee = sum(t.spaces)",
        "fee = 0\nfee += sum(t.spaces)",
        "fee = 0\nfor space in t.spaces: fee += space",
        "fee = 0\nfor space in t.spaces: fee = max(fee, space)",
        "fee = 0\nfor space in t.spaces:\n  if space > fee: fee = space",
        "fee = 99\nfor space in t.spaces:\n  is_cheaper = space < fee\n  if is_cheaper: fee = space",
        "fee = 0\nif sum(t.spaces) - fee > 0: fee = sum(t.spaces)",
    ],
    ENDING=["BILL", "TIDY\nsend(fee)"],
    TIDY=[
        "fee = round(fee, 2)",
        "fee = float(fee)",
        "fee = min(fee, 75)",
        "fee = max(0, round(abs(fee)))",
        "if t.rent: fee = int(fee)",
        "capped = min(75, fee)\nfee = capped",
    ],
    BILL=["send(t.rent + fee)", "send(amount(t))", "send(*map(amount, [t]))"],
)

TENANTS = [SimpleNamespace(lot=1, rent=900 + len(spaces), spaces=spaces) for spaces in ([], [40], [30, 60])]


class Desk:
    def load(self, tenant):
        self.tenant = tenant


class Office:
    """Holds the current tenant, who can be reached by several names."""
    is_open = True

    def __init__(self):
        self.desk = Desk()
        self.desks = [self.desk]

    @property
    def parked(self):
        return self.desk.tenant.spaces

    def visit(self, tenants):
        for self.desk.tenant in tenants:
            yield self.desk.tenant


def last_bill(code, tenants):
    """Returns None if the script stops early."""
    bills = []
    with contextlib.suppress(SystemExit):
        exec(code, dict(__name__="__main__", tenants=tenants, send=bills.append, office=Office(), Desk=Desk,
                        parked=TENANTS[1]))
        return bills[-1]


def has_leak(source):
    code = compile(source, "script", "exec")
    return any(len({last_bill(code, [before, tenant]) for before in TENANTS} - {None}) > 1 for tenant in TENANTS)


def check(source, findings):
    line = source.partition("tenants")[0].count("\n") + 1
    kinds = re.findall(rf"py:\d+: (.*): `fee` in the loop at line {line}\b", "".join(findings))
    is_leak = has_leak(source)
    if is_leak:
        assert kinds == ["likely leak"], "a tenant is billed for another's fee, and it isn't called a leak"
    else:
        assert not kinds, "every bill is right, but the fee was reported"
    return "leak" if is_leak else "clean"


def main():
    rng = random.Random(1)
    sources = [draw_part(rng, PARTS, "SCRIPT") + "\n" for _ in range(SCRIPT_COUNT)]
    verdicts = check_each(check, sources, reports("bills", sources))
    check_varied(verdicts, ["leak", "clean"], more_than=0.2 * SCRIPT_COUNT)


main()
