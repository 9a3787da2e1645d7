#!/usr/bin/env python3
"""Checks the built program, $PROGRAM, against the bills of random scripts that pick their row out of a tree.

If one tenant's bill depends on who came before, the fee has to be called a leak or the script cut short.
Otherwise it has to pass, but for one shape that `verdict` names. Only a script with more than four choices
may be cut short.
"""
import collections
import random
import re
import textwrap
from types import SimpleNamespace

from harness import check_each, check_varied, reports_and_errors

SCRIPT_COUNT = 600
CUT_SHORT = "too many shared holders to follow"

ROOTS = ["forms", "forms", "office.forms", "t.forms", "tree()"]
CHOICES = ["if t.picks[#]: @ = @['a#']", "if t.picks[#]: @ = @['a#']\nelse: @ = @['b#']"]
HANDOVERS = ["row = @['blank']", "@ = @['blank']\nrow = @", "row = @", "row = @['blank'].copy()"]
RESETS = ["pass", "pass", "pass", "row['name'] = 1", "row['fee'] = 0", "row.clear()", "if t.space: row['fee'] = 0"]
CHARGES = [
    "if t.space: row['fee'] = t.space",
    "if t.space: row.update(fee=t.space)",
    "look(row, t)",
    "if t.space: row['fee'] = t.space\nelse: row['fee'] = 0",
]
BILLS = ["write(row)", "send(row.get('fee', 0))", "other = row\nwrite(other)", "show(row)"]
HELPERS = "def look(r, t):\n  if t.space: r['fee'] = t.space\ndef show(r):\n  send(r.get('fee', 0))\n"


def draw(rng, depth):
    choices = [rng.choice(CHOICES).replace("#", str(level)) for level in range(depth)]
    lines = [f"@ = {rng.choice(ROOTS)}", *choices, *map(rng.choice, [HANDOVERS, RESETS, CHARGES, BILLS])]
    body = "\n".join(lines).replace("@", rng.choice(["row", "node", "office.node"]))
    return f"{HELPERS}for t in tenants:\n{textwrap.indent(body, '  ')}\n"


def tree():
    return collections.defaultdict(tree)


def has_leak(source, depth):
    """Two tenants make the same choices, and only the first has a space."""
    bills = []
    tenants = [SimpleNamespace(space=space, picks=[True] * depth, forms=tree()) for space in (40, 0)]
    exec(source, dict(tenants=tenants, tree=tree, forms=tree(), office=SimpleNamespace(forms=tree()),
                      send=bills.append, write=lambda row: bills.append(row.get("fee", 0))))
    return bills[-1] == 40


def verdict(source, findings, errors, depth):
    is_called_leak = any("likely leak: " in finding for finding in findings)
    assert errors in ([], [CUT_SHORT]) and (depth > 4 or not errors), f"it says {errors}"
    if not has_leak(source, depth):
        # Past the limit, it can't tell that what's picked in a field of the office isn't the office's own.
        is_doubtful = re.search(r"office\.node = (t\.forms|tree\(\))", source)
        assert not is_called_leak and (is_doubtful or not errors), "every bill is right, but the script fails"
        return "clean"
    assert is_called_leak or errors, "a tenant is billed for another's fee, and the script passes"
    return "cut short" if errors else "leak"


def main():
    rng = random.Random(1)
    depths = [rng.randrange(10) for _ in range(SCRIPT_COUNT)]
    sources = [draw(rng, depth) for depth in depths]
    verdicts = check_each(verdict, sources, *reports_and_errors("trees", sources), depths)
    check_varied(verdicts, ["clean", "cut short", "leak"], more_than=SCRIPT_COUNT / 20)


main()
