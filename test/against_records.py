#!/usr/bin/env python3
"""Checks the built program, $PROGRAM, against Python's runs of random loops over two records.

These loops have several variables, and repeat, combine and change their conditions. A record makes
up each answer when it's first asked, and keeps it until it's changed. Every combination is run.
"""
import ast
import collections
import itertools
import random
import re
from functools import partialmethod
from types import SimpleNamespace

from harness import NO_FINDINGS, check_each, check_varied, every_combination, reports, source_and_read

MAX_LINES = 12
MAX_QUESTIONS = 3  # different ones in a script, to keep the combinations few
KINDS = {"running total", "remembered previous item", "best-so-far", "likely leak"}
VARIABLES = ["fee", "due", "monthly", "found", "spot"]

# The ways to ask about something, and the statements that may change the answer.
TOPICS = [
    (["t.pet", "t.late"], ["t.pet = ask()", "t.reload()", "t = t.partner", "t.billed = True"]),
    (["t.lease.late"], ["t.lease = ask()", "t.lease.reload()", "del t.lease.late", "t.lease.seen = True"]),
    (["t['car']", "t['van']"], ["t['car'] = t['van'] = ask()", "log(t)"]),
    (["t.get('bike')", "t.get('boat')"], ["t.reload()"]),
    (["t.space is None", "t.space is not None"], ["t.space = ask()"]),
    (["t.kind == 1", "t.kind != 1", "t.kind == '1'"], ["t.kind += 1"]),
    (["t.cars == []", "t.cars == ()", "t.cars != {}"], ["t.cars = ask()"]),
    (["t.has_space()", "t.has_space(roof=True)", "t.has_space(heat=True)"], ["t.billed = True", "t.reload()", "log(t)"]),
    (["is_late(t)"], ["t.lease = ask()", "t = t.partner"]),
    (["t.unit[:1] == 'A'", "t.unit[1:] == 'A'", "t.unit == {1, 2}"], ["t.unit = ask()"]),
    (["queue.get()"], ["pass"]),
    (["t.id in vips", "t.id not in vips"], ["vips.reload()"]),
    (["t.days > 5", "t.days <= 5", "5 > t.days"], ["t.days = ask()"]),
    (["t.a + t.b > 0", "t.a - t.b > 0"], ["t.b = ask()"]),
    (["monthly"], ["monthly = ask()", "pass"]),
    (["config.tax"], ["config.reload()", "pass"]),
    (["current.pet"], ["pass"]),
    (["found"], ["found = True", "found = False"]),
    (["spot is None", "spot is not None"], ["spot = None", "spot = 0"]),
]
SETS = ["fee = t.fee", "fee = t.fee", "fee = 50", "due = t.rent", "due = t.rent + fee"]
ADDITIONS = ["fee += 25", "fee += t.fee", "fee = t.fee + fee", "due += fee"]
ZERO = "fee = 0"
USES = ["bill(fee)", "bill(fee)", "bill(due)"]


def script(rng, topics, statements):
    questions = [question for asked, _ in topics for question in asked]
    questions = rng.sample(questions, min(len(questions), MAX_QUESTIONS))
    changes = [change for _, changed in topics for change in changed]

    def condition(depth):
        if rng.random() < [0.3, 0.15, 0][depth]:
            text = f"({condition(depth + 1)} {rng.choice(['and', 'or'])} {condition(depth + 1)})"
        else:
            text = rng.choice(questions)
        return f"not {text}" if rng.random() < 0.25 else text

    def block(depth, usual):
        def inner(heading):
            return [heading, *("  " + line for line in block(depth + 1, usual))]

        lines = []
        for _ in range(rng.randint(1, 2)):
            if rng.random() < [0.75, 0.15, 0][depth]:
                lines += inner(f"if {condition(0)}:")
                lines += inner(f"elif {condition(0)}:") if rng.random() < 0.2 else []
                lines += inner("else:") if rng.random() < 0.2 else []
            else:
                [choices] = rng.choices([usual, statements + USES, changes, ["continue", "break"]], [12, 2, 4, 1])
                lines.append(rng.choice(choices))
        return lines

    while True:
        body = block(0, statements) + block(0, USES)
        if len(body) <= MAX_LINES:
            return "for t in tenants:\n" + "".join(f"  {line}\n" for line in ["load(current)", *body])


class Watch(ast.NodeTransformer):
    """Rewrites a script to tell its Run of each read, assignment and decision."""

    @staticmethod
    def call(method, node, *arguments):
        arguments = (each if isinstance(each, ast.AST) else ast.Constant(each) for each in (node.lineno, *arguments))
        return ast.Call(ast.Attribute(ast.Name("run", ast.Load()), method, ast.Load()), list(arguments), [])

    def visit_Name(self, node):
        return self.call("read", node, node.id) if node.id in VARIABLES else node

    def visit_Assign(self, node):
        name = ast.unparse(node.targets[0])
        if name not in VARIABLES:
            return node
        is_update = any(isinstance(each, ast.Name) and each.id == name for each in ast.walk(node.value))
        return ast.Expr(self.call("assign", node, name, self.visit(node.value), is_update))

    def visit_AugAssign(self, node):
        old = ast.copy_location(ast.parse(ast.unparse(node.target), mode="eval").body, node)
        return self.visit(ast.copy_location(ast.Assign([node.target], ast.BinOp(old, node.op, node.value)), node))

    def visit_If(self, node):
        return ast.If(self.condition(node.test), [*map(self.visit, node.body)], [*map(self.visit, node.orelse)])

    def condition(self, node):
        match node:
            case ast.BoolOp():
                return ast.BoolOp(node.op, [*map(self.condition, node.values)])
            case ast.UnaryOp():
                return ast.UnaryOp(node.op, self.condition(node.operand))
        return self.call("decide", node, ast.unparse(node), self.visit(node))


class Unknown:
    """A record, or any value in one. Different questions about it have unrelated answers."""
    serials = itertools.count()

    def __init__(self, answers, record=None):
        record = self if record is None else record
        vars(self).update(answers=answers, record=record, known={}, serial=next(self.serials), version=0)

    def __repr__(self):
        return f"<{self.serial}>"

    def answer(self, *question):
        if (key := repr(question)) not in self.known:
            self.known[key] = self.answers.next()
        return self.known[key]

    def part(self, *name):
        if (key := repr(name)) not in self.known:
            is_none = name[0] == "space" and self.answers.next()
            self.known[key] = None if is_none else Unknown(self.answers, self.record)
        return self.known[key]

    def forget(self, name, _value=None):
        self.known.pop(repr((name,)), None)
        self.note_change()

    def reload(self, *_):
        self.known.clear()
        self.note_change()

    def note_change(self):
        vars(self.record)["version"] += 1

    def query(self, *question, **options):
        """A method's answer may depend on anything in the record."""
        return self.answer(*question, options, self.record.version)

    has_space, is_late = partialmethod(query, "space"), partialmethod(query, "late")
    __getattr__ = __getitem__ = get = part
    __setattr__ = __delattr__ = forget
    __setitem__ = reload  # An item may be an attribute too, as it is in a spreadsheet's row.
    __add__ = __radd__ = partialmethod(part, "+")
    __sub__ = partialmethod(part, "-")
    __bool__, __contains__ = partialmethod(answer, "is true"), partialmethod(answer, "in")
    __eq__, __gt__ = partialmethod(answer, "=="), partialmethod(answer, ">")
    __lt__, __le__ = partialmethod(answer, "<"), partialmethod(answer, "<=")


# A read in the second pass of a value from the first. `source` is a line that went into the value.
# That `is_built_up` if it still includes what the variable had before the loop.
Stale = collections.namedtuple("Stale", "variable source read is_built_up first second")


class Run:
    def __init__(self, code, answers):
        self.answers = answers
        self.events = []  # for each pass, what happened, in the report's words
        self.values = {}
        self.origins = {}  # for each variable, the pass and the line of each assignment that went into its value
        self.stale = []
        exec(code, dict(run=self, tenants=self.tenants(), load=Unknown.reload, ask=self.ask, bill=self.ask,
                        log=self.ask, config=self.ask(), current=self.ask(), vips=self.ask(),
                        is_late=Unknown.is_late, queue=SimpleNamespace(get=self.ask)))

    def ask(self, *_):
        return Unknown(self.answers)

    def tenants(self):
        for _ in range(2):
            self.events.append(["line 1: `tenants` gives an item"])
            yield self.ask()

    def decide(self, line, condition, value):
        answer = bool(value)
        self.events[-1].append(f"line {line}: `{condition}` is {str(answer).lower()}")
        return answer

    def assign(self, line, variable, value, is_update):
        earlier = self.origins.get(variable, [(0, 0)]) if is_update else []
        self.values[variable], self.origins[variable] = value, [*earlier, (len(self.events), line)]
        self.events[-1].append(f"line {line}: `{variable}` is assigned")

    def read(self, line, variable):
        if variable not in self.values:
            self.values[variable] = None if variable == "spot" and self.answers.next() else self.ask()
        origins = self.origins.get(variable, [])
        if len(self.events) == 2 and all(made_in < 2 for made_in, _ in origins):
            self.stale += [Stale(variable, source, line, (0, 0) in origins, *map(tuple, self.events))
                           for made_in, source in origins if made_in == 1]
        self.events[-1] += [f"line {line}: `{variable}` is read from line {source}" for _, source in origins]
        return self.values[variable]


def follows(events, story):
    rest = iter(events)
    return all(event in rest for event in re.findall(r"^    (line \d+: `.*` (?!is read)[^,\n]+)", story, re.M))


def is_billed_twice(stale):
    """The harm: a line uses an amount that was set for one record, and then uses it for the next."""
    return f"line {stale.read}: `{stale.variable}` is read from line {stale.source}" in stale.first


def is_set_up_once(stale):
    """Whether the first pass flipped a flag that the assignment is under, as in `if first:`."""
    def flags(events):
        told = (re.fullmatch(r"line (\d+): `found` is (true|false)", event) for event in events)
        return {(int(each[1]), each[2] == "true") for each in told if each and int(each[1]) < stale.source}

    return any(stale.read < line or (line, not answer) in flags(stale.second) for line, answer in flags(stale.first))


def allowed_kinds(source, variable, stale):
    """What the rules let a variable be called. None stands for not reporting it."""
    if not stale:
        return {None}
    lines = dict(enumerate((line.strip() for line in source.splitlines()), 1))
    assignments = {line for line in lines.values() if re.match(rf"{variable} \+?= ", line)}
    is_always_zeroed = all(lines[each.source] == ZERO for each in stale)
    if assignments <= {*ADDITIONS, ZERO} and any(lines[each.read] in assignments for each in stale):
        if any(each.is_built_up for each in stale):
            return {"running total"}
        return {None} if is_always_zeroed else {"running total", "remembered previous item"}

    flag_goes_one_way = len(set(re.findall(r"found = \w+", source))) == 1
    repeated = [each for each in stale if not (flag_goes_one_way and is_set_up_once(each))]
    if any(lines[each.source] in SETS and is_billed_twice(each) for each in repeated):
        return {"likely leak"}
    is_only_started = not repeated and assignments & {*ADDITIONS}
    return {None, *KINDS} if is_always_zeroed or is_only_started else KINDS


def check_variable(stale, allowed, findings):
    kind = findings[0].split(": ")[1] if findings else None
    assert kind in allowed, f"a variable was called {kind}, and not one of {allowed}"
    assert len(findings) <= 1, "a variable was reported twice"
    for finding in findings:
        lines, (first, _, second) = source_and_read(finding), finding.partition("next pass")
        assert any((each.source, each.read) == lines and follows(each.first, first) and follows(each.second, second)
                   for each in stale), "no run goes as the report says"


def check(source, findings):
    code = compile(ast.fix_missing_locations(Watch().visit(ast.parse(source))), "script", "exec")
    stale = {each for answers in every_combination() for each in Run(code, answers).stale}
    for variable in VARIABLES:
        own = [each for each in stale if each.variable == variable]
        said = [each for each in findings if f"`{variable}` in the loop" in each]
        check_variable(own, allowed_kinds(source, variable, own), said)


def compare(folder, script_count, statements, outcomes):
    rng = random.Random(1)
    sources = [script(rng, rng.sample(TOPICS, rng.randint(1, 2)), statements) for _ in range(script_count)]
    found = reports(folder, sources)
    check_each(check, sources, found)
    check_varied(found, outcomes, more_than=100)


compare("conditions", 3000, SETS, ["likely leak", NO_FINDINGS])
compare("totals", 500, [*ADDITIONS, ZERO], ["running total"])
compare("mixed", 1500, SETS + ADDITIONS, ["likely leak", "running total"])
