#!/usr/bin/env python3
"""Checks that the built program, $PROGRAM, finds the same leaks and totals in a random loop when its zero is named.

The other scripts check what it says with the zero written out.
"""
import itertools
import random
import re
import textwrap

from harness import check_each, check_varied, reports
from loops import STATEMENTS, VARIABLES, draw, lines, move

SCRIPT_COUNT = 2000
ZEROS = ["0", "0", "0.0", "''", "None", "False", "[]", "Decimal('0.00')", "Money(0, 'USD')", "timedelta()"]
MORE_STATEMENTS = [
    *["total = ZERO", "fee = ZERO", "total += t.rent", "fee += t.fee"] * 2,
    "total = Decimal(ZERO)", "total, top = ZERO, ZERO", "total = max(total, ZERO)", "top = ZERO", "restart(ZERO)",
    "restart()", "if i == ZERO: total = t.opening", "if total < ZERO: total = ZERO", "if t.new: sums.rent = ZERO",
    "sums.rent += t.rent",
]
RESTART = "def restart(start=ZERO):\n  global total\n  total = start"

# Each has one line that names the zero, so that the others keep their numbers if it's left out.
NAMINGS = [
    "ZERO = @", "ZERO: Final = @", "NIL = ZERO = @", "ZERO, ONE = @, 1", "NIL = @; ZERO = NIL", "if ready: ZERO = @",
    "def set_up(): global ZERO; ZERO = @",
]


def pair(rng):
    helpers, zero, naming = [], rng.choice(ZEROS), rng.choice(NAMINGS)
    body = draw(rng, itertools.count(1), STATEMENTS + MORE_STATEMENTS)
    body = move(rng, body, helpers, "global") if rng.random() < 0.4 else body
    start = VARIABLES.replace(",", " =") + " = " + rng.choice(["ZERO", "ask()"])
    loop = [start, "for i, t in enumerate(tenants):", *("  " + line for line in lines(body))]
    text = "\n".join([RESTART, *itertools.chain(*helpers), *loop])
    in_main = f"def main():\n  global {VARIABLES}\n"
    source = rng.choice([f"NAMING\n{text}", f"NAMING\n{in_main}{textwrap.indent(text, '  ')}"] + (
        [] if "global" in naming else [in_main + textwrap.indent(f"NAMING\n{text}", "  ")])) + "\n"
    return source.replace("NAMING", "pass").replace("ZERO", zero), source.replace("NAMING", naming.replace("@", zero))


def verdicts(findings):
    return sorted(re.findall(r"(?:likely leak|running total): .*? line \d+", "".join(findings)))


def main():
    rng = random.Random(1)
    written, named = zip(*(pair(rng) for _ in range(SCRIPT_COUNT)))
    found = reports("written", written)
    originals = dict(zip(named, zip(written, map(verdicts, found))))

    def check(source, findings):
        (original, expected), said = originals[source], verdicts(findings)
        turned = [each for each in said if each.replace("likely leak", "running total") in expected and "leak" in each]
        assert not turned, f"naming the zero turned a total into a leak: {turned}"

        # Unlike its name, a call or a list may raise, is no fixed limit, and is new for each helper that gets it.
        if not re.search(r"(try:.*|max\(total, |restart\()(\[]|Decimal\('|Money|timedelta)", original, re.S):
            assert said == expected, f"naming the zero changed the report from {expected}"

    check_each(check, named, reports("named", named))
    check_varied(found, ["likely leak", "running total"], more_than=100)


main()
