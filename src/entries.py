"""Translates the keys that `update` assigns, and those that a holder's copy of itself adds."""
import ast

from holders import copy_in, key_spelling, keys_given_by
from stet import Entry, Expr, Form
from trees import constant, is_same


def entries_of(nodes, arguments):
    """What the arguments of `update` assign, in order."""
    for node, argument in zip(nodes, arguments):
        display = node.value if isinstance(node, ast.keyword) else node
        is_display = isinstance(display, ast.Dict) and display.keys and not getattr(node, "arg", None)
        values = argument.form.parts[-len(display.keys):] if is_display else [argument]  # The keys come first.
        for key, value in zip(keys_given_by(node), values):
            if key is None:
                yield Entry.hidden
            else:
                yield Entry.shown(constant(value.span, key), key_spelling(key), value)


def own_copy(translator, target, node, inner):
    """Translates a value, if it's a copy of the holder that it's assigned to."""
    made = copy_in(node)
    if not made or not is_same(translator.expr(made.source, inner), target):
        return None
    values = (each.value if isinstance(each, ast.keyword) else each for each in made.additions)
    entries = entries_of(made.additions, translator.exprs(values, inner))
    return Expr(translator.span(node), Form.own_copy(made.is_deep, list(entries)))
