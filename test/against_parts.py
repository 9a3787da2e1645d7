#!/usr/bin/env python3
"""Checks that the built program, $PROGRAM, says the same of a random loop when its variables move into holders.

Some of the loops have helpers, which get the holder as a global, as an argument or as `self`.
"""
import ast
import itertools
import random
import re
import textwrap

from harness import EVERY_OUTCOME, check_each, check_varied, reports
from loops import STATEMENTS, VARIABLES, draw, lines, move, renumbered, script

SCRIPT_COUNT = 3000
MORE_STATEMENTS = [
    "top = max(top, t.rent)", "fee = last", "last = fee", "fee = False", "total = False", "found = None",
    "total.append(t)", "total[t.lot] += 1", "total = []", "del fee", "fee, top = top, t.rent", "log(found)",
    "if fee is None: fee = connect()", "if better(t, top): top = t", "if not found: fee = t.fee; found = True",
]
SPELLINGS = ["@_holder.@", '@_holder["@"]', "@_holder.rows[0].@", "state.@", "state['@']", 'state.row["@"]']
VARIABLE = re.compile(rf"(?<![.\w])({VARIABLES.replace(', ', '|')})\b")


def assigned_in(body):
    loop = ast.parse("for t in ts:\n" + "".join(f"  {line}\n" for line in lines(body)))
    return {node.id for node in ast.walk(loop) if isinstance(node, ast.Name) and isinstance(node.ctx, ast.Store)}


def into_holders(text, spellings):
    def kept(declaration):
        names = [name for name in VARIABLES.split(", ") if name not in spellings]
        return f"{declaration[1]} {', '.join(names)}" if names else "pass"

    text = re.sub(r"(global|nonlocal) .*", kept, text)
    return VARIABLE.sub(lambda found: spellings.get(found[1], "@").replace("@", found[1]), text)


def as_argument(source):
    return re.sub(r"(helper\d+)\(", r"\1(state, ", source)


def as_self(source):
    start, rest = source.split("\n", 1)
    helpers, loop = re.split(r"^(?=for)", rest, flags=re.M)
    methods = re.sub(r"(?<!def )helper", "self.helper", helpers).replace("state", "self")
    methods = textwrap.indent(re.sub(r"(def \w+\()", r"\1self, ", methods), "  ")
    return f"class Biller:\n  pass\n{methods}state = Biller()\n{start}\n{loop.replace('helper', 'state.helper')}"


def pair(rng):
    body, helpers = draw(rng, itertools.count(1), STATEMENTS + MORE_STATEMENTS), []
    source = script(move(rng, body, helpers, "global") if rng.random() < 0.6 else body, helpers, "global")

    # One that the loop doesn't assign is a setting, but wouldn't be in a holder that the loop changes.
    assigned = assigned_in(body) | {"moved"}
    if "del fee" in source and "try:" in source:  # Python raises a KeyError for a key that's been deleted.
        assigned.discard("fee")
    rewrite, choices = rng.choice([(str, SPELLINGS), (as_argument, SPELLINGS[3:]), (as_self, SPELLINGS[3:])])
    spellings = {name: rng.choice(choices) for name in VARIABLES.split(", ") if name in assigned}
    return source, rewrite(into_holders(source, spellings))


def verdicts(source, findings):
    """The heading of each finding, with the variable's first name and the numbers that its lines end with."""
    for finding in renumbered(source, findings):
        yield re.sub(r"`.*?(\w+)\W*`", r"`\1`", finding.partition("\n")[0])


def main():
    rng = random.Random(1)
    written, moved = zip(*(pair(rng) for _ in range(SCRIPT_COUNT)))
    found = reports("written", written)
    expected = {source: sorted(verdicts(*original)) for source, *original in zip(moved, written, found)}

    def check(source, findings):
        assert sorted(verdicts(source, findings)) == expected[source], f"the report was {expected[source]}"

    check_each(check, moved, reports("moved", moved))
    check_varied(found, EVERY_OUTCOME, more_than=10)


main()
