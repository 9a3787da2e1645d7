#!/usr/bin/env python3
"""Checks that the built program, $PROGRAM, says the same of a random loop when it's written as a comprehension.

The other scripts check what it says of the loop. Each line ends with a comment that numbers it, so the two
reports can be compared word for word.
"""
import itertools
import random
import re
import textwrap

from harness import EVERY_OUTCOME, check_each, check_varied, reports
from loops import CONDITIONS, VARIABLES, call, draw, renumbered

SCRIPT_COUNT = 2000
BRACKETS = [("[", "]"), ("{", "}"), ("{next(ids):", "}"), ("sum(", ")")]
ELEMENTS = ["bill(t, fee)", "(total := total + t.rent)", "t.space and (fee := 50), bill(fee)", "(last := t.lot)"]

# Where the loop may stand, and then the comprehension. `keep` is a helper that's followed.
PLACES = [
    ("@", "bills = @"),
    ("@", "keep(@)"),
    ("@", "if @: pass"),
    ("@", "for each in @: pass"),
    ("try:\n  @\nexcept Oops: pass", "try:\n  bills = @\nexcept Oops: pass"),
    (f"def main():\n  global {VARIABLES}\n  @", f"def main():\n  global {VARIABLES}\n  return @"),
    ("for month in months: #900\n  @", "for month in months: #900\n  send(@)"),
]
START = [VARIABLES.replace(",", " =") + " = False", "def keep(bills): global kept; kept = 1"]


def pair(rng):
    numbers, helpers = itertools.count(1), []

    def helper_call():
        heading = call(rng, draw(rng, numbers), helpers, "global")[0].text
        return re.search(r"helper.*\)", heading)[0]

    def filters():
        for _ in range(rng.choice([0, 0, 1, 2])):
            yield f"if {helper_call() if rng.random() < 0.4 else rng.choice(CONDITIONS)}"

    clauses = ["for i, t in enumerate(tenants)", *filters()]
    if rng.random() < 0.3:
        clauses += [rng.choice(["for lease in t.leases", "for half in (1, 2)"]), *filters()]
    clauses = [(clause, next(numbers)) for clause in clauses]
    element = f"({helper_call() if rng.random() < 0.8 else rng.choice(ELEMENTS)}) #{next(numbers)}"

    opening, closing = rng.choice(BRACKETS)
    written = [opening, element, *(f"{clause} #{number}" for clause, number in clauses), closing]
    spelled = [*(f"{clause}: #{number}" for clause, number in clauses), f"item = [\n{element}\n]"]
    spelled = [textwrap.indent(line, "  " * depth) for depth, line in enumerate(spelled)]

    def script(place, lines):
        indent = re.search(r"^( *).*@", place, re.M)[1]
        code = place.replace("@", "\n".join(lines).replace("\n", "\n" + indent))
        return "\n".join([*START, *itertools.chain(*helpers), code]) + "\n"

    return [*map(script, rng.choice(PLACES), [spelled, written])]


def in_numbers(source, findings):
    """Rewrites findings in terms that are the same for both ways of writing a loop."""
    for text in renumbered(source, findings):
        # A comprehension's own names end with it, but a loop's can last into the loop around it.
        if not re.match(r".*: `(i|t|lease|half)` in the loop at line 900", text):
            yield text.replace(": #", " #")


def main():
    rng = random.Random(1)
    spelled, written = zip(*(pair(rng) for _ in range(SCRIPT_COUNT)))
    found = reports("spelled", spelled)
    expected = {source: sorted(in_numbers(*original)) for source, *original in zip(written, spelled, found)}

    def check(source, findings):
        assert sorted(in_numbers(source, findings)) == expected[source], (
            "writing the loop as a comprehension changed the report, which was:\n" + "".join(expected[source]))

    check_each(check, written, reports("written", written))
    check_varied(found, EVERY_OUTCOME, more_than=10)


main()
