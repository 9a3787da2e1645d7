#!/usr/bin/env python3
"""Checks that the built program, $PROGRAM, says the same of a random loop when its lines move into helpers.

The other scripts check what it says of a loop that has no helpers. Each line ends with a comment that
numbers it, and keeps that when it moves, so the two reports can be compared word for word.
"""
import itertools
import random
import re

from harness import EVERY_OUTCOME, check_each, check_varied, reports
from loops import call, draw, lines, move, renumbered, script

SCRIPT_COUNT = 3000


def pair(rng):
    keyword, helpers = rng.choice(["global", "nonlocal"]), []
    body = draw(rng, itertools.count(1))
    if rng.random() < 0.8 or any("for" in line.split() for line in lines(body[:1])):
        moved = move(rng, body, helpers, keyword)
    else:  # The same helper is called twice. A loop in it would only be told of once.
        again = call(rng, body[:1], helpers, keyword)
        body, moved = [*body, body[0]], [again, *move(rng, body[1:], helpers, keyword), again]
    return script(body, [], keyword), script(moved, helpers, keyword)


def in_numbers(source, findings):
    """Rewrites findings in terms that moving a line doesn't change."""
    for text in renumbered(source, findings):
        text = re.sub(r"\b(tenant|renter)\b", "t", text)
        text = re.sub(rf"  value from  {text.partition(':')[0]}:.*\n", "", text)

        # Once the first pass has its value, any way to its end will do.
        text = re.sub(r"(?<=is assigned\n)(    .*\n)+(?=  next pass)", "", text)

        # A helper's own loop can't see what its caller starts a variable from, and so whether it's put back.
        if not re.search(r"previous item: .* at line [1-9]", text):
            yield text


def check(source, findings, written, written_findings):
    expected = sorted(in_numbers(written, written_findings))
    assert sorted(in_numbers(source, findings)) == expected, (
        "moving lines into helpers changed the report, which was:\n" + "".join(expected))


def main():
    rng = random.Random(1)
    written, moved = zip(*(pair(rng) for _ in range(SCRIPT_COUNT)))
    found = reports("written", written)
    check_each(check, moved, reports("moved", moved), written, found)
    check_varied(found, EVERY_OUTCOME, more_than=10)


main()
