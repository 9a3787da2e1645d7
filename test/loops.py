"""Draws random loops, and moves their lines into helpers."""
import itertools
import re
from collections import namedtuple

VARIABLES = "fee, total, top, last, found, s, moved"
CONDITIONS = [
    *["t.space", "not t.space", "t.pet", "t.space and t.pet", "t.pet or t.late", "t.has_car()"] * 2,
    "found", "found == False", "t.rent > top", "t.lot != last", "i == 0", "office.monthly",
]
STATEMENTS = [
    *["fee = t.fee", "fee = 50", "bill(t, fee)", "bill(fee, total)"] * 4,
    "fee = 0", "fee += 25", "total += t.rent", "total += fee", "total = 0", "top = t.rent", "last = t.lot",
    "found = True", "found = False", "t.reload()", "t.space = 1", "continue",
]

# A statement is a list of clauses, such as its `if` and its `else`. A body is a list of statements.
Clause = namedtuple("Clause", "text body", defaults=[()])


def draw(rng, numbers, statements=STATEMENTS, depth=0):
    def clause(text):
        numbered = f"{text} #{next(numbers)}"
        return Clause(numbered, draw(rng, numbers, statements, depth + 1) if text.endswith(":") else ())

    def headings():
        if rng.random() >= [0.6, 0.2, 0][depth]:
            return [rng.choice(statements)]
        test = f"if {rng.choice(CONDITIONS)}:"
        return rng.choice([*[[test]] * 6, [test, "else:"], [test, f"elif {rng.choice(CONDITIONS)}:"],
                           ["for s in t.spaces:"], ["try:", "except Oops:"], ["try:", "finally:"]])

    return [[*map(clause, headings())] for _ in range(rng.randint(2, 4) if depth == 0 else rng.randint(1, 2))]


def lines(body):
    for clause in itertools.chain(*body):
        yield clause.text
        yield from ("  " + line for line in lines(clause.body))


def returning(body):
    """Turns each `continue` that would leave a body into a `return True`."""
    return [[each if each.text.startswith("for") else
             Clause(each.text.replace("continue", "return True"), returning(each.body)) for each in statement]
            for statement in body]


def move(rng, body, helpers, keyword):
    """Returns the body with some runs of statements, at any depth, replaced by calls to new helpers."""
    body = [[Clause(each.text, each.body and move(rng, each.body, helpers, keyword)) for each in statement]
            for statement in body]
    while rng.random() < 0.45:
        start, end = sorted(rng.sample(range(len(body) + 1), 2))
        body[start:end] = [call(rng, body[start:end], helpers, keyword)]
    return body


def call(rng, body, helpers, keyword):
    name, inside = f"helper{len(helpers)}", returning(body)
    parameter, argument = rng.choice([("t", "t"), ("tenant", "t"), ("renter", "renter=t")])
    helpers.append([f"def {name}(i, {parameter}):", f"  {keyword} {VARIABLES}", "  moved = 1",
                    *("  " + re.sub(r"\bt\b", parameter, line) for line in lines(inside))])
    if [*lines(inside)] == [*lines(body)]:
        return [Clause(f"{name}(i, {argument})")]
    return [Clause(f"if {name}(i, {argument}):", [[Clause("continue")]])]


def script(body, helpers, keyword):
    start = VARIABLES.replace(",", " =") + " = False"
    loop = ["for i, t in enumerate(tenants): #0", *("  " + each for each in lines(body))]
    text = [start, *itertools.chain(*helpers), *loop]
    return "\n".join(text if keyword == "global" else ["def main():", *("  " + each for each in text)]) + "\n"


def renumbered(source, findings):
    """Gives each line in some findings the number that its comment has, which it keeps wherever it's moved."""
    numbers = dict(enumerate((line.partition("#")[2] or "?" for line in source.splitlines()), 1))
    return [re.sub(r"(^\S+py:|line )(\d+)", lambda found: f"line {numbers[int(found[2])]}", finding)
            for finding in findings]
