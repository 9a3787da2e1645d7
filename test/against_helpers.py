#!/usr/bin/env python3
"""Checks that the built program, $PROGRAM, says the same of a random loop when its lines move into helpers.

The other scripts check what it says of a loop that has no helpers. Each line ends with a comment that
numbers it, and keeps that when it moves, so the two reports can be compared word for word.
"""
import itertools
import random
import re
from collections import namedtuple

from harness import check_each, reports

SCRIPT_COUNT = 3000
VARIABLES = "fee, total, top, last, found, s, moved"
CONDITIONS = [
    *["t.space", "not t.space", "t.pet", "t.space and t.pet", "t.pet or t.late", "t.has_car()"] * 2,
    "found", "found == False", "t.rent > top", "t.lot != last", "i == 0", "office.monthly",
]
STATEMENTS = [
    *["fee = t.fee", "fee = 50", "bill(t, fee)", "bill(fee, total)"] * 4,
    "fee = 0", "fee += 25", "total += t.rent", "total += fee", "total = 0", "top = t.rent", "last = t.lot",
    "found = True", "found = False", "t.reload()", "t.space = 1", "continue",
]

# A statement is a list of clauses, such as its `if` and its `else`. A body is a list of statements.
Clause = namedtuple("Clause", "text body", defaults=[()])


def draw(rng, numbers, depth=0):
    def clause(text):
        return Clause(f"{text} #{next(numbers)}", draw(rng, numbers, depth + 1) if text.endswith(":") else ())

    def headings():
        if rng.random() >= [0.6, 0.2, 0][depth]:
            return [rng.choice(STATEMENTS)]
        test = f"if {rng.choice(CONDITIONS)}:"
        return rng.choice([*[[test]] * 6, [test, "else:"], [test, f"elif {rng.choice(CONDITIONS)}:"],
                           ["for s in t.spaces:"], ["try:", "except Oops:"], ["try:", "finally:"]])

    return [[*map(clause, headings())] for _ in range(rng.randint(2, 4) if depth == 0 else rng.randint(1, 2))]


def lines(body):
    for clause in itertools.chain(*body):
        yield clause.text
        yield from ("  " + line for line in lines(clause.body))


def returning(body):
    """Turns each `continue` that would leave a body into a `return True`."""
    return [[each if each.text.startswith("for") else
             Clause(each.text.replace("continue", "return True"), returning(each.body)) for each in statement]
            for statement in body]


def move(rng, body, helpers, keyword):
    """Returns the body with some runs of statements, at any depth, replaced by calls to new helpers."""
    body = [[Clause(each.text, each.body and move(rng, each.body, helpers, keyword)) for each in statement]
            for statement in body]
    while rng.random() < 0.45:
        start, end = sorted(rng.sample(range(len(body) + 1), 2))
        body[start:end] = [call(rng, body[start:end], helpers, keyword)]
    return body


def call(rng, body, helpers, keyword):
    name, inside = f"helper{len(helpers)}", returning(body)
    parameter, argument = rng.choice([("t", "t"), ("tenant", "t"), ("renter", "renter=t")])
    helpers.append([f"def {name}(i, {parameter}):", f"  {keyword} {VARIABLES}", "  moved = 1",
                    *("  " + re.sub(r"\bt\b", parameter, line) for line in lines(inside))])
    if [*lines(inside)] == [*lines(body)]:
        return [Clause(f"{name}(i, {argument})")]
    return [Clause(f"if {name}(i, {argument}):", [[Clause("continue")]])]


def script(body, helpers, keyword):
    start = VARIABLES.replace(",", " =") + " = False"
    loop = ["for i, t in enumerate(tenants): #0", *("  " + each for each in lines(body))]
    text = [start, *itertools.chain(*helpers), *loop]
    return "\n".join(text if keyword == "global" else ["def main():", *("  " + each for each in text)]) + "\n"


def pair(rng):
    keyword, helpers = rng.choice(["global", "nonlocal"]), []
    body = draw(rng, itertools.count(1))
    if rng.random() < 0.8 or any("for" in line.split() for line in lines(body[:1])):
        moved = move(rng, body, helpers, keyword)
    else:  # The same helper is called twice. A loop in it would only be told of once.
        again = call(rng, body[:1], helpers, keyword)
        body, moved = [*body, body[0]], [again, *move(rng, body[1:], helpers, keyword), again]
    return script(body, [], keyword), script(moved, helpers, keyword)


def in_numbers(source, findings):
    """Rewrites findings in terms that moving a line doesn't change."""
    numbers = dict(enumerate((line.partition("#")[2] or "?" for line in source.splitlines()), 1))
    for finding in findings:
        text = re.sub(r"(^\S+py:|line )(\d+)", lambda found: f"line {numbers[int(found[2])]}", finding)
        text = re.sub(r"\b(tenant|renter)\b", "t", text)
        text = re.sub(rf"  value from  {text.partition(':')[0]}:.*\n", "", text)

        # Once the first pass has its value, any way to its end will do.
        text = re.sub(r"(?<=is assigned\n)(    .*\n)+(?=  next pass)", "", text)

        # A helper's own loop can't see what its caller starts a variable from, and so whether it's put back.
        if not re.search(r"previous item: .* at line [1-9]", text):
            yield text


def check(source, findings, written):
    expected = sorted(in_numbers(*written))
    assert sorted(in_numbers(source, findings)) == expected, (
        "moving lines into helpers changed the report, which was:\n" + "".join(expected))


def main():
    rng = random.Random(1)
    written, moved = zip(*(pair(rng) for _ in range(SCRIPT_COUNT)))
    found = reports("written", written)
    originals = dict(zip(moved, zip(written, found)))
    check_each(lambda source, findings: check(source, findings, originals[source]), moved, reports("moved", moved))
    for outcome in ["likely leak", "running total", "best-so-far", "previous item", "^$"]:
        count = sum(bool(re.search(outcome, "".join(findings))) for findings in found)
        assert count > 10, f"only {count} reports match {outcome}, so the scripts aren't varied enough"


main()
