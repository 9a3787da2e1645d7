#!/usr/bin/env python3
"""Checks that the built program, $PROGRAM, says the same of a random loop when its variables move into holders."""
import ast
import itertools
import random
import re

from harness import check_each, reports
from loops import STATEMENTS, VARIABLES, draw, script

SCRIPT_COUNT = 3000
MORE_STATEMENTS = [
    "top = max(top, t.rent)", "fee = last", "last = fee", "fee = False", "total = False", "found = None",
    "total.append(t)", "total[t.lot] += 1", "total = []", "del fee", "fee, top = top, t.rent", "log(found)",
    "if fee is None: fee = connect()", "if better(t, top): top = t", "if not found: fee = t.fee; found = True",
]
SPELLINGS = ["@_holder.@", '@_holder["@"]', "@_holder.rows[0].@", "self.@", "state['@']", 'self.row["@"]']
VARIABLE = re.compile(rf"(?<![.\w])({VARIABLES.replace(', ', '|')})\b")


def into_holders(text, spellings):
    return VARIABLE.sub(lambda found: spellings[found[1]].replace("@", found[1]), text)


def pair(rng):
    source = script(draw(rng, itertools.count(1), STATEMENTS + MORE_STATEMENTS), [], rng.choice(["global", "nonlocal"]))

    # One that the loop doesn't assign is a setting, but wouldn't be in a holder that the loop changes.
    assigned = {node.id for node in ast.walk(next(each for each in ast.walk(ast.parse(source)) if isinstance(each, ast.For)))
                if isinstance(node, ast.Name) and isinstance(node.ctx, ast.Store)}
    if "del fee" in source and "try:" in source:  # Python raises a KeyError for a key that's been deleted.
        assigned.discard("fee")
    spellings = {name: rng.choice(SPELLINGS) if name in assigned else "@" for name in VARIABLES.split(", ")}
    return source, spellings


def verdicts(findings):
    return [re.sub(r"^\S+py:", "", finding.partition("\n")[0]) for finding in findings]


def main():
    rng = random.Random(1)
    written, spellings = zip(*(pair(rng) for _ in range(SCRIPT_COUNT)))
    moved = [*map(into_holders, written, spellings)]
    found = reports("written", written)
    expected = {source: [re.sub("`.*`", lambda name: into_holders(name[0], spelled), each) for each in verdicts(findings)]
                for source, spelled, findings in zip(moved, spellings, found)}

    def check(source, findings):
        assert verdicts(findings) == expected[source], f"moving variables changed the report: {expected[source]}"

    check_each(check, moved, reports("moved", moved))
    for outcome in ["likely leak", "running total", "best-so-far", "previous item", "^$"]:
        count = sum(bool(re.search(outcome, "".join(findings))) for findings in found)
        assert count > 10, f"only {count} reports match {outcome}, so the scripts aren't varied enough"


main()
