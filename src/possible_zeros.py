"""Finds the names that are assigned only once, outside any loop, and so may stand for a zero."""
import ast
from collections import Counter

from calls import arguments_of, name_in
from holders import literal
from scopes import INNER_SCOPES, LOOPS
from stet import Expr, Form, Span

NOWHERE = Span(0, 0, 0, 0)


def pairs(target, value):
    match target, value:
        case ast.Name(), _:
            yield target.id, value
        case ast.Tuple(targets) | ast.List(targets), ast.Tuple(values) | ast.List(values):
            if len(targets) == len(values) and not any(isinstance(each, ast.Starred) for each in values):
                for each in zip(targets, values):
                    yield from pairs(*each)


def assignments_outside_loops(scope):
    """Yields each name and its value's node, in the order that they're written. A bare annotation has none."""
    waiting = scope.own_nodes()[::-1]
    while waiting:
        match node := waiting.pop():
            case ast.Assign(targets, value):
                yield from (each for target in targets for each in pairs(target, value))
            case ast.AnnAssign(target, value=value):
                yield from pairs(target, value)
            case _ if not isinstance(node, (ast.expr, *LOOPS, *INNER_SCOPES)):
                waiting += reversed([*ast.iter_child_nodes(node)])


class PossibleZeros:
    def __init__(self, module):
        counts = Counter()
        for scope in module.walk():
            for name, count in scope.bound.items():
                counts[scope.owner(name), name] += count

        self.outlines = {}  # for each variable
        for scope in module.walk():
            for name, node in assignments_outside_loops(scope):
                variable = scope.owner(name), name
                if not node:
                    counts[variable] -= 1
                elif counts[variable] == 1 and (outline := self.outline(scope, node)):
                    self.outlines[variable] = outline

    def outline(self, scope, node):
        """As much of a value as shows whether it's a zero, if it may be one."""
        match node:
            case ast.Name():
                return self.outlines.get((scope.owner(node.id), node.id))
            case ast.Constant():
                form = Form.constant(literal(node.value), bool(node.value))
            case ast.List(elts=[]) | ast.Tuple(elts=[]) | ast.Dict(keys=[]):
                form = Form.collection(type(node).__name__, [])
            case ast.Call(func=ast.Name() | ast.Attribute()):
                form = Form.call(Expr(NOWHERE, Form.variable(name_in(node.func))),
                                 [self.literal_in(scope, each) for each in arguments_of(node)],
                                 [each.arg or "**" for each in node.keywords], None)
            case _:
                return None
        return Expr(NOWHERE, form)

    def literal_in(self, scope, argument):
        outline = isinstance(argument, (ast.Name, ast.Constant)) and self.outline(scope, argument)
        return outline if outline and isinstance(outline.form, Form.constant) else Expr(NOWHERE, Form.opaque([]))
