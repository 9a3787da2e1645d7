"""Translates Python's statements and expressions into those of syntax.stet."""
import ast
import functools
import itertools
import re

from callees import named_by
from calls import receiver_of
from defaults import define_with_defaults
from effects import followed_helper, read_by
from entries import entries_of, own_copy
from exits import never_returns
from following import CallSite, follow, helper_return
from frames import FINALLY_COPIES
from holders import literal
from possible_zeros import PossibleZeros
from starts import starts_of_class, starts_of_value
from stet import Arm, Clause, Expr, Form, Handler, Jump, LoopBlocks, PossibleZero, Span, Statement
from touches import Usages
from trees import expressions_in, moved


def as_key(node, key):
    """A helper's `row[k]` doesn't show its key, even if a literal is written in the place of `k`."""
    is_hidden = isinstance(node, ast.Name) and isinstance(key.form, Form.constant)
    return Expr(key.span, Form.passed_key(key)) if is_hidden else key


def operator_name(*operators):
    return " ".join(type(operator).__name__ for operator in operators)


def captures(pattern):
    names = (getattr(node, "name", None) or getattr(node, "rest", None) for node in ast.walk(pattern))
    return [name for name in names if name]


def names_assigned_by(target):
    return [each.id for each in ast.walk(target) if isinstance(each, ast.Name) and isinstance(each.ctx, ast.Store)]


def always_matches(pattern):
    match pattern:
        case ast.MatchAs():
            return pattern.pattern is None or always_matches(pattern.pattern)
        case ast.MatchOr():
            return any(map(always_matches, pattern.patterns))
    return False


def suppresses_exceptions(manager):
    match manager:
        case ast.Call(func=ast.Name(id="suppress") | ast.Attribute(attr="suppress")):
            return True
    return False


def catches_all(handler):
    match handler.type:
        case None | ast.Name(id="BaseException"):
            return True
    return False


class Lines:
    """A script's lines. They're in bytes, since ast counts columns so."""

    def __init__(self, source):
        self.texts = source.encode().split(b"\n")
        self.starts = list(itertools.accumulate((len(line) + 1 for line in self.texts), initial=0))

    def of_for(self, before, target):
        """The line of a comprehension's `for`, which ast doesn't give. It's between these two nodes."""
        for line in range(before.end_lineno, target.lineno):
            start = before.end_col_offset if line == before.end_lineno else 0
            if re.match(rb"[^#]*(async|for)", self.texts[line - 1][start:]):
                return line
        return target.lineno


class Translation:
    """What all of a script's Translators share."""

    def __init__(self, source, module):
        self.lines, self.usages, self.possible_zeros = Lines(source), Usages(), PossibleZeros(module)
        self.calls = []  # for each followed call, a function that translates the helper for it
        self.read_by = functools.cache(read_by)


class InnerNames:
    """The names that belong to the lambdas and comprehensions around an expression, and not to its scope."""

    def __init__(self, of_lambdas, of_comprehensions):
        self.of_lambdas = of_lambdas  # Nothing is known of their values.
        self.of_comprehensions = of_comprehensions  # each with the variable that stands for it

    def has(self, name):
        return name in self.of_lambdas or name in self.of_comprehensions

    def with_lambda(self, names):
        visible = {name: variable for name, variable in self.of_comprehensions.items() if name not in names}
        return InnerNames(self.of_lambdas | names, visible)

    def with_comprehension(self, variables):
        return InnerNames(self.of_lambdas - variables.keys(), self.of_comprehensions | variables)


NO_INNER_NAMES = InnerNames(set(), {})


class Translator:
    """Translates the lines of one Frame."""

    def __init__(self, script, frame):
        self.script, self.frame, self.scope, self.lines = script, frame, frame.scope, script.lines

    def for_frame(self, frame):
        return Translator(self.script, frame)

    def span(self, node):
        start = self.lines.starts[node.lineno - 1] + node.col_offset
        end = self.lines.starts[node.end_lineno - 1] + node.end_col_offset
        return Span(node.lineno, start, end, self.frame.number)

    def opaque(self, node, parts=()):
        return Expr(self.span(node), Form.opaque(list(parts)))

    def name(self, name):
        return self.frame.name_of(self.scope.owner(name), name)

    def variable(self, node, owner, name):
        return Expr(self.span(node), self.variable_form(node, owner, name))

    def variable_form(self, node, owner, name):
        call = self.frame.call_of(owner)
        if call and name in call.stand_ins:
            return moved(call.stand_ins[name].form, self.span(node))
        form = Form.variable(self.frame.name_of(owner, name))
        if outline := self.script.possible_zeros.outlines.get((owner, name)):
            self.frame.top.possible_zeros[form.name] = PossibleZero(Expr(self.span(node), form), outline)
        return form

    def target(self, node, name):
        return Expr(self.span(node), Form.variable(self.name(name)))

    def binding(self, node, name, parts=()):
        return Statement.assign([self.target(node, name)], self.opaque(node, parts))

    def expr(self, node, inner=NO_INNER_NAMES):
        return Expr(self.span(node), self.form(node, inner))

    def exprs(self, nodes, inner=NO_INNER_NAMES):
        return [self.expr(node, inner) for node in nodes]

    def form(self, node, inner):
        match node:
            case ast.Name():
                if node.id in inner.of_lambdas:
                    return Form.opaque([])
                if node.id in inner.of_comprehensions:
                    return Form.variable(inner.of_comprehensions[node.id])
                if not self.frame.caller and not self.scope.last_loop_line:
                    return Form.variable(node.id)
                return self.variable_form(node, self.scope.owner(node.id), node.id)
            case ast.Constant():
                return Form.constant(literal(node.value), bool(node.value))
            case ast.Attribute():
                return Form.attribute(self.expr(node.value, inner), node.attr)
            case ast.NamedExpr():
                return self.walrus(node, inner)
            case ast.Call():
                return self.call(node, inner)
            case ast.Await() if followed_helper(self.scope, node.value):
                return self.call(node.value, inner)
            case ast.BinOp():
                return self.arithmetic(node, inner)
            case ast.ListComp() | ast.SetComp() | ast.DictComp() | ast.GeneratorExp():
                return self.comprehension(node, inner)
            case ast.Lambda():
                return Form.opaque(self.exprs(expressions_in(node.args), inner))

        parts = self.exprs(expressions_in(node), inner)
        match node:
            case ast.Subscript():
                return Form.item(parts[0], as_key(node.slice, parts[1]))
            case ast.Compare():
                if isinstance(node.ops[0], (ast.In, ast.NotIn)):
                    parts[0] = as_key(node.left, parts[0])
                return Form.comparison(operator_name(*node.ops), parts)
            case ast.UnaryOp(op=ast.Not()):
                return Form.negation(*parts)
            case ast.UnaryOp():
                return Form.operation(operator_name(node.op), parts)
            case ast.BoolOp():
                return Form.all_of(parts) if isinstance(node.op, ast.And) else Form.any_of(parts)
            case ast.IfExp():
                return Form.choice(*parts)
            case ast.List() | ast.Tuple() | ast.Dict(keys=[]):
                return Form.collection(type(node).__name__, parts)
            case ast.Set():
                return Form.operation("Set", parts)
            case ast.Slice():
                return Form.operation(" ".join(name for name, bound in ast.iter_fields(node) if bound), parts)
            case ast.Starred():
                return Form.starred(*parts)
        return Form.opaque(parts)

    def walrus(self, node, inner):
        if inner.has(node.target.id):
            return Form.opaque([self.expr(node.value, inner)])
        target = self.target(node.target, node.target.id)
        copy = own_copy(self, target, node.value, inner)
        form = Form.walrus(target.form.name, copy or self.expr(node.value, inner))

        # The copy reads nothing, but whatever is given its value does.
        return Form.opaque([Expr(self.span(node), form), target]) if copy else form

    def arithmetic(self, node, inner):
        """Flattens `a + b - c`, which ast nests one level for each operator."""
        links = []
        while isinstance(node, ast.BinOp):
            links.append(node)
            node = node.left
        links.reverse()
        operands = self.exprs([node, *(link.right for link in links)], inner)
        return Form.operation(operator_name(*(link.op for link in links)), operands)

    def call(self, node, inner):
        function, *arguments = (self.call_part(part, inner) for part in expressions_in(node))
        method = receiver_of(node) and not named_by(self.scope, node.func) and node.func.attr
        if method in ("get", "pop") and node.args:
            arguments[0] = as_key(node.args[0], arguments[0])
        site = CallSite(self, node, inner, function, arguments)
        if helper := self.frame.helper_for(node, inner):
            return follow(site, helper)
        if method == "update":
            return Form.update(site.written(), list(entries_of([*node.args, *node.keywords], arguments)))
        return site.written().form

    def call_part(self, node, inner):
        """A lambda that's passed to a call, as a sort's key is, is taken to run during that call."""
        if not isinstance(node, ast.Lambda):
            return self.expr(node, inner)
        own = {each.arg for each in ast.walk(node.args) if isinstance(each, ast.arg)}
        own |= {each.target.id for each in ast.walk(node.body) if isinstance(each, ast.NamedExpr)}
        return self.opaque(node, [self.expr(node, inner), self.expr(node.body, inner.with_lambda(own))])

    def comprehension(self, node, inner):
        tag = f"{self.frame.number}@{node.lineno}:{node.col_offset}"
        own = [{name: f"{name} {tag}" for name in names_assigned_by(each.target)} for each in node.generators]
        inside = inner.with_comprehension({name: variable for names in own for name, variable in names.items()})
        results = [node.key, node.value] if isinstance(node, ast.DictComp) else [node.elt]
        clauses, before = [], results[-1]
        with self.frame.in_loop():
            for each, names in zip(node.generators, own):
                items = self.expr(each.iter, inside if clauses else inner)
                line = self.lines.of_for(before, each.target)
                clauses.append(Clause.repeats(line, self.expr(each.target, inside), items, [*names.values()]))
                clauses += map(Clause.filters, self.exprs(each.ifs, inside))
                before = [each.iter, *each.ifs][-1]
            return Form.comprehension(clauses, self.exprs(results, inside))

    def own_lines(self):
        body = self.scope.node.body
        return self.block(body) if isinstance(body, list) else [Statement.evaluate(self.expr(body))]

    def block(self, nodes):
        return [statement for node in nodes for statement in self.statements(node)]

    def statements(self, node):
        match node:
            case ast.Assign():
                return self.assignment(node.targets, node.value)
            case ast.AnnAssign():
                return self.assignment([node.target], node.value) if node.value else []
            case ast.AugAssign():
                update = Form.operation(operator_name(node.op), self.exprs([node.target, node.value]))
                return [Statement.assign([self.expr(node.target)], Expr(self.span(node), update))]
            case ast.Delete():
                return [Statement.delete(self.exprs(node.targets))]
            case ast.FunctionDef() | ast.AsyncFunctionDef():
                return define_with_defaults(self, node)
            case ast.ClassDef():
                binding = self.binding(node, node.name, self.exprs(expressions_in(node)))
                starts = starts_of_class(self, binding.targets[0], node) if self.frame.is_above_a_loop(node) else []
                return [binding, *starts]
            case ast.Import() | ast.ImportFrom():
                return [self.binding(node, alias.asname or alias.name.partition(".")[0]) for alias in node.names]
            case ast.If():
                return [self.conditional(node)]
            case ast.Match():
                arms = [self.case(case) for case in node.cases]
                return [Statement.evaluate(self.expr(node.subject)), Statement.conditional(arms, [])]
            case ast.For() | ast.AsyncFor():
                with self.frame.in_loop():
                    return [Statement.for_loop(self.expr(node.target), self.expr(node.iter), self.loop_blocks(node))]
            case ast.While():
                with self.frame.in_loop():
                    return [Statement.while_loop(self.expr(node.test), self.loop_blocks(node))]
            case ast.Try() | ast.TryStar():
                return self.attempt(node)
            case ast.With() | ast.AsyncWith():
                return self.managed(node)
            case ast.Expr() if never_returns(self.scope, node.value):
                return [Statement.evaluate(self.expr(node.value)), Statement.jump(Jump.exits)]
            case ast.Expr():
                return [Statement.discard(self.expr(node.value))]
            case ast.Return() if self.frame.caller:
                return [helper_return(self, node, node.value)]
            case ast.Assert():
                message = [Statement.evaluate(self.expr(node.msg))] if node.msg else []
                return [Statement.conditional([Arm(self.expr(node.test), [])], [*message, Statement.jump(Jump.raises)])]

        evaluated = [Statement.evaluate(part) for part in self.exprs(expressions_in(node))]
        jumps = {ast.Break: Jump.breaks, ast.Continue: Jump.continues, ast.Return: Jump.returns, ast.Raise: Jump.raises}
        return [*evaluated, Statement.jump(jumps[type(node)])] if type(node) in jumps else evaluated

    def whole_value(self, target, node):
        """If it's a followed call, the helper's own `return` assigns to the target."""
        self.frame.targets[node.value if isinstance(node, ast.Await) else node] = target
        return self.value_for(target, node)

    def value_for(self, target, node):
        match target.form, node:
            case Form.collection(_, targets), ast.Tuple(items) | ast.List(items) if (
                    len(targets) == len(items) and not any(isinstance(each, ast.Starred) for each in items)):
                values = [*map(self.value_for, targets, items)]
                return Expr(self.span(node), Form.collection(type(node).__name__, values))
        return own_copy(self, target, node, NO_INNER_NAMES) or self.expr(node)

    def assignment(self, target_nodes, node):
        targets = self.exprs(target_nodes)
        if len(targets) == 1:
            value = self.whole_value(targets[0], node)
        else:
            for target in targets:
                if copy := own_copy(self, target, node, NO_INNER_NAMES):  # The other targets then share it.
                    others = [each for each in targets if each is not target]
                    return [Statement.assign([target], copy), Statement.assign(others, target)]
            value = self.expr(node)
        statements = [Statement.assign(targets, value)]
        if self.frame.is_above_a_loop(node):
            statements += (each for target in targets for each in starts_of_value(self, target, node, value))
        return statements

    def conditional(self, node):
        """Flattens a chain of elifs, which ast nests one level for each."""
        arms, rest = [], [node]
        while len(rest) == 1 and isinstance(rest[0], ast.If):
            arms.append(Arm(self.expr(rest[0].test), self.block(rest[0].body)))
            rest = rest[0].orelse
        return Statement.conditional(arms, self.block(rest))

    def case(self, case):
        span = self.span(case.pattern)
        condition = Expr(span, Form.pattern([*map(self.name, captures(case.pattern))], always_matches(case.pattern)))
        if case.guard:
            condition = Expr(span, Form.all_of([condition, self.expr(case.guard)]))
        return Arm(condition, self.block(case.body))

    def loop_blocks(self, node):
        return LoopBlocks(node.lineno, self.block(node.body), self.block(node.orelse))

    def attempt(self, node):
        body = self.block(node.body)
        if node.handlers:
            body = [Statement.try_except(body, [self.handler(each) for each in node.handlers], self.block(node.orelse))]
        if not node.finalbody:
            return body
        self.frame.copies *= FINALLY_COPIES
        cleanup = self.block(node.finalbody)
        self.frame.copies //= FINALLY_COPIES
        return [Statement.try_finally(body, cleanup)]

    def handler(self, node):
        body = self.block(node.body)
        if node.name:  # Python deletes the name, however the handler ends.
            binding = self.binding(node, node.name)
            body = [binding, Statement.try_finally(body, [Statement.delete(binding.targets)])]
        return Handler(self.expr(node.type) if node.type else self.opaque(node), catches_all(node), body)

    def managed(self, node):
        body = self.block(node.body)
        for item in reversed(node.items):
            manager = item.context_expr
            if suppresses_exceptions(manager):
                body = [Statement.try_except(body, [Handler(self.opaque(manager), False, [])], [])]
            targets = self.exprs([item.optional_vars] if item.optional_vars else [])
            body = [Statement.assign(targets, self.opaque(manager, [self.expr(manager)])), *body]
        return body
