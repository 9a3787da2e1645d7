#!/usr/bin/env python3
"""Checks the built program, $PROGRAM, against the bills of random loops that have marks on some lines.

A value that's billed to the next tenant is meant if its line has a mark, or if it's put in a row that a marked
line has just made. A script has to pass if all such values are meant. Otherwise it has to be given a leak, at the
line of one that isn't.
"""
import itertools
import random
import re
from types import SimpleNamespace

from harness import check_each, every_combination, reports

SCRIPT_COUNT = 2000
MAX_CONDITIONS = 4
MARK = "  # leftover: ok"

# Each value is the tenant and the line that made it. The statements for a script come from one of these lists.
STATEMENTS = [
    ["fee = t, @"],
    ["row.fee = t, @"],
    ["row = load(t, @)", "row.fee = t, @", "row.fee = t, @"],
]


def draw(rng):
    statements, numbers = rng.choice(STATEMENTS), itertools.count()

    def block(depth):
        for _ in range(rng.randint(1, 2)):
            if rng.random() >= [0.9, 0.25, 0][depth]:
                statement = rng.choice(statements)
                yield statement + (MARK if rng.random() < (0.9 if "load" in statement else 0.5) else "")
                continue
            for heading in rng.choice([["if"], ["if"], ["if", "elif"], ["if", "else:"]]):
                yield heading if heading == "else:" else f"{heading} t.has({next(numbers)}):"
                yield from ("  " + line for line in block(depth + 1))

    lines = ["for t in tenants:", *("  " + line for line in [*block(0), "bill(fee, row)"])]
    if next(numbers) > MAX_CONDITIONS:
        return draw(rng)
    return "".join(line.replace("@", str(number)) + "\n" for number, line in enumerate(lines, 1))


def carried_lines(source):
    """The lines whose values the second tenant can be billed, and those of them that weren't meant."""
    marked = {number for number, line in enumerate(source.splitlines(), 1) if line.endswith(MARK)}
    code, carried, unmeant = compile(source, "script", "exec"), set(), set()
    for answers in every_combination():
        first, second = (SimpleNamespace(name=name, has=lambda _: answers.next()) for name in "ab")
        names = dict(tenants=[first, second], fee=None, row=SimpleNamespace(made=None, fee=None),
                     bill=lambda *_: None, load=lambda *made: SimpleNamespace(made=made, fee=None))
        exec(code, names)
        row = names["row"]
        lines = {line for tenant, line in filter(None, [names["fee"], row.made, row.fee]) if tenant is first}
        carried |= lines
        if not (row.made and row.made[0] is first and row.made[1] in marked):
            unmeant |= lines - marked
    return carried, unmeant


def check(source, findings):
    carried, unmeant = carried_lines(source)
    said = [re.match(r"\S+py:(\d+): (.*): `(.*)`", finding).groups() for finding in findings]
    leaks = {int(line) for line, kind, _ in said if kind == "likely leak"}
    assert len({name for _, _, name in said}) == len(said), "a variable was reported twice"
    assert {int(line) for line, _, _ in said} <= carried, "a line was named whose value is never carried"
    assert bool(said) == bool(carried), "a value is carried, and nothing was listed"
    assert leaks or not unmeant, f"a mark hid the leak from lines {unmeant}"
    assert leaks <= unmeant, "a value that was meant is called a leak"


def main():
    rng = random.Random(1)
    sources = [draw(rng) for _ in range(SCRIPT_COUNT)]
    found = reports("marks", sources)
    check_each(check, sources, found)
    for outcome in ["likely leak", r"\A(?!.*likely leak).*accepted", "accepted.*likely leak"]:
        count = sum(bool(re.search(outcome, "".join(findings), re.S)) for findings in found)
        assert count > 50, f"only {count} reports match {outcome}, so the scripts aren't varied enough"


main()
