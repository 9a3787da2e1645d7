"""Small operations on the two trees: Python's ast, and the Exprs of syntax.stet."""
import ast

from holders import literal
from stet import Expr, Form, Span

# What's in the fields of an Expr or a Statement, apart from lists, records and cases that have more in them.
LEAVES = (Span, str, int, type(None))


def expressions_in(node):
    """Yields the outermost expressions below a node, apart from those in its statements."""
    for child in ast.iter_child_nodes(node):
        if isinstance(child, ast.expr):
            yield child
        elif not isinstance(child, ast.stmt):
            yield from expressions_in(child)


def constant(span, value):
    return Expr(span, Form.constant(literal(value), bool(value)))


def moved(value, span):
    """Copies an Expr or a Form, with all of its parts at another place in the script."""
    if isinstance(value, list):
        return [moved(each, span) for each in value]
    if isinstance(value, LEAVES):
        return span if isinstance(value, Span) else value
    return type(value)(*(moved(getattr(value, field), span) for field in value.__match_args__))


def is_same(one, other):
    return moved(one, one.span) == moved(other, one.span)


def check_depth(value, room):
    """Raises RecursionError if records and cases are nested more deeply than there's room for."""
    if isinstance(value, list):
        for each in value:
            if not isinstance(each, LEAVES):
                check_depth(each, room)
    elif room == 0:
        raise RecursionError
    else:
        for field in value.__match_args__:
            if not isinstance(inside := getattr(value, field), LEAVES):
                check_depth(inside, room - 1)
