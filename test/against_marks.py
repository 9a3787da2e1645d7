#!/usr/bin/env python3
"""Checks the built program, $PROGRAM, against the bills of random loops that have marks on some lines.

A value that's billed to the next tenant is meant if its line has a mark, or if it's put in a row that a marked
line has just made. A script has to pass if all such values are meant. Otherwise it has to be given a leak, at the
line of one that isn't.
"""
import itertools
import random
import re
from collections import namedtuple
from types import SimpleNamespace

from harness import check_each, check_varied, every_combination, reports

SCRIPT_COUNT = 2000
MAX_CONDITIONS = 4
MARK = "  # leftover: ok"

# Each value is the tenant and the line that made it. The statements for a script come from one of these lists.
STATEMENTS = [
    ["fee = t, @"],
    ["row.fee = t, @"],
    *[["row = load(t, @)", "row.fee = t, @", "row.fee = t, @"]] * 2,
]


def draw(rng):
    statements, numbers = rng.choice(STATEMENTS), itertools.count()

    def block(depth):
        for _ in range(rng.randint(1, 2)):
            if rng.random() >= [0.9, 0.25, 0][depth]:
                statement = rng.choice(statements)
                yield statement + (MARK if rng.random() < (0.9 if "load" in statement else 0.5) else "")
                continue
            for heading in rng.choice([["if"], ["if"], ["if", "elif"], ["if", "else:"]]):
                yield heading if heading == "else:" else f"{heading} t.has({next(numbers)}):"
                yield from ("  " + line for line in block(depth + 1))

    lines = ["for t in tenants:", *("  " + line for line in [*block(0), "bill(t, fee, row)"])]
    if next(numbers) > MAX_CONDITIONS:
        return draw(rng)
    return "".join(line.replace("@", str(number)) + "\n" for number, line in enumerate(lines, 1))


# A line whose value is used for the next tenant. If that's only a row whose field is set, it isn't billed.
Carry = namedtuple("Carry", "line is_meant is_billed")


class Row:
    def __init__(self, use, made=None):
        vars(self).update(use=use, made=made, fee=None)

    def __setattr__(self, name, value):
        self.use(value[0], self.made)
        vars(self)[name] = value


def carries(source):
    marked = {number for number, line in enumerate(source.splitlines(), 1) if line.endswith(MARK)}
    code, found = compile(source, "script", "exec"), set()

    def use(tenant, made, *fees):
        is_row_meant = made and made[0] is not tenant and made[1] in marked
        found.update(Carry(line, is_row_meant or line in marked, bool(fees))
                     for owner, line in filter(None, [made, *fees]) if owner is not tenant)

    for answers in every_combination():
        tenants = [SimpleNamespace(has=lambda _: answers.next()) for _ in range(2)]
        exec(code, dict(tenants=tenants, fee=None, row=Row(use), load=lambda *made: Row(use, made),
                        bill=lambda tenant, fee, row: use(tenant, row.made, fee, row.fee)))
    return found


def check(source, findings):
    carried = carries(source)
    said = [re.match(r"\S+py:(\d+): (.*): `(.*)`", finding).groups() for finding in findings]
    leaks = {int(line) for line, kind, _ in said if kind == "likely leak"}
    wrongly_billed = {each.line for each in carried if each.is_billed and not each.is_meant}
    assert len({name for _, _, name in said}) == len(said), "a variable was reported twice"
    assert bool(said) == bool(carried), "something is listed exactly if a value is carried"
    assert leaks or not wrongly_billed, f"a mark hid the leak from lines {wrongly_billed}"
    assert not any(source.splitlines()[line - 1].endswith(MARK) for line in leaks), "a marked line is called a leak"

    # A row that's used before it's replaced gives more branches to skip, whatever line its value came from.
    if all(each.is_billed for each in carried):
        assert leaks <= wrongly_billed, "a value that was meant is called a leak"


def main():
    rng = random.Random(1)
    sources = [draw(rng) for _ in range(SCRIPT_COUNT)]
    found = reports("marks", sources)
    check_each(check, sources, found)
    check_varied(found, ["likely leak", r"\A(?!.*likely leak).*accepted", "accepted.*likely leak"], more_than=50)


main()
