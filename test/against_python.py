#!/usr/bin/env python3
"""Checks the built program, $PROGRAM, against what Python itself does with random loops.

Each loop is run for two passes, with every combination of answers to its conditions. The values
record where they were assigned, so a read can tell when it sees one from the pass before.
"""
import random
import re

from harness import NO_FINDINGS, check_each, check_varied, every_combination, reports, source_and_read

SCRIPT_COUNT = 1500
MAX_QUESTIONS = 5  # in a script, to keep the combinations few
QUESTION = re.compile(r"(ask|items|risky)\((\d+)\)")


def block(rng, depth, assignments):
    """Returns lines of Python, in which @ stands for the line's number."""
    def inner():
        return ["  " + line for line in block(rng, depth + 1, assignments)]

    def maybe(heading):
        return [heading, *inner()] if rng.random() < 0.4 else []

    lines = []
    for _ in range(rng.randint(2, 3) if depth == 0 else rng.randint(1, 2)):
        if rng.random() >= [0.6, 0.25, 0][depth]:
            lines.append(rng.choice([*assignments * 4, *["use(fee, @)"] * 5, "continue", "break", "return"]))
            continue
        match rng.choice(["if", "if", "for", "except", "finally"]):
            case "if":
                lines += [rng.choice(["if ask(@):", "if not ask(@):"]), *inner(), *maybe("else:")]
            case "for":
                lines += ["for _ in items(@):", *inner(), *maybe("else:")]
            case "except":
                lines += ["try:", "  risky(@)", *inner(), "except Oops:", *inner(), *maybe("else:")]
            case "finally":
                lines += ["try:", "  risky(@)", *inner(), "finally:", *inner()]
    return lines


def script(rng, assignments):
    while True:
        lines = ["def run(fee):", "  for t in passes():", *("    " + line for line in block(rng, 0, assignments))]
        source = "".join(line.replace("@", str(number)) + "\n" for number, line in enumerate(lines, 1))
        if len(QUESTION.findall(source)) <= MAX_QUESTIONS and source.count("items") <= 1:
            return source


def as_checked(source):
    """The program takes any call to be able to raise. `use` can't, so the program sees a bare read."""
    return re.sub(r"use\(fee, \d+\)", "fee", source)


class Oops(Exception):
    pass


class Other(Exception):
    """No script catches this."""


class Run:
    def __init__(self, code, answers):
        self.answers = answers
        self.events = []  # for each pass, its (line, outcome) pairs
        self.stale = []  # (assignment's line, read's line, first pass's events, second pass's until the read)
        names = dict(Oops=Oops, ask=self.ask, items=self.items, risky=self.risky, use=self.use,
                     passes=self.passes, value=self.value)
        exec(code, names)
        try:
            names["run"]((0, 0))
        except (Oops, Other):
            pass

    def passes(self):
        for _ in range(2):
            self.events.append([])
            yield

    def choose(self, line, if_yes, if_no):
        answer = self.answers.next()
        self.events[-1].append((line, if_yes if answer else if_no))
        return answer

    def risky(self, line):
        if self.choose(line, "raises an exception", "doesn't raise an exception"):
            raise Oops if self.choose(line, "Oops", "another exception") else Other

    def ask(self, line):
        self.risky(line)
        return self.choose(line, "is true", "is false")

    def items(self, line):
        self.risky(line)
        for _ in range(2):
            self.risky(line)
            if not self.choose(line, "gives an item", "has no items left"):
                return
            yield
        self.risky(line)
        self.events[-1].append((line, "has no items left"))

    def value(self, line):
        return (len(self.events), line)

    def use(self, fee, line):
        if fee[0] == 1 and len(self.events) == 1:
            self.events[-1].append((line, f"reads line {fee[1]}'s value"))
        if fee[0] == 1 and len(self.events) == 2:
            self.stale.append((fee[1], line, *map(tuple, self.events)))


def stale_reads(source):
    code = compile(re.sub(r"fee = (\d+)", r"fee = value(\1)", source), "script", "exec")
    return {read for answers in every_combination() for read in Run(code, answers).stale}


def follows(events, story):
    """Whether a pass took the branches that its story tells of, in that order."""
    told = re.findall(rf"`{QUESTION.pattern}` ([^,\n]+)", story)
    rest = iter(events)
    return all((int(line), outcome) in rest for _, line, outcome in told)


def check(source, findings):
    stale = stale_reads(source)
    outer = [finding for finding in findings if re.search(r"loop at line 2\b", finding)]
    has_leak = any("likely leak" in finding for finding in findings)  # It may be told for an inner loop.
    assert stale or not outer, "a variable that's always assigned first was reported"
    assert outer or has_leak or not stale, "a carried value was missed"

    # The harm: a line below an assignment uses one record's fee, and then the same fee for the next.
    if any(assignment < read and (read, f"reads line {assignment}'s value") in before
           for assignment, read, before, _ in stale):
        assert has_leak, "a leak was called deliberate"
    assert not re.search("running total|best-so-far", "".join(findings)), "nothing here adds or compares"
    for finding in outer:
        assignment, read = source_and_read(finding)
        first, _, second = finding.partition("next pass")
        assert any(lines == [assignment, read] and follows(before, first) and follows(after, second)
                   for *lines, before, after in stale), "no run goes as the report says"
        named = re.findall(r"(?:py:|assignment +(?:on )?line )(\d+)", finding)
        assert len(set(named)) == 1, "the assignment that's named isn't the one that the branch skips"


def main():
    rng = random.Random(1)
    sources = [script(rng, ["fee = @"]) for _ in range(SCRIPT_COUNT)]
    found = reports("fees", [*map(as_checked, sources)])
    check_each(check, sources, found)
    check_varied(found, ["likely leak", NO_FINDINGS], more_than=100)

    totals = [script(rng, ["fee += t.rent", "fee = fee + 1"]) for _ in range(SCRIPT_COUNT)]
    for source, findings in zip(totals, reports("totals", [*map(as_checked, totals)])):
        assert all("running total" in finding for finding in findings), (source, findings)


main()
