"""Gives a new holder the parts that it's written with, as in `{"fee": 0}` or `Namespace(fee=0)`."""
import ast
import itertools

from classes import class_fields, instance_fields
from holders import shown_keys
from stet import Expr, Form, Statement
from trees import constant


def starts_of_value(translator, holder, node, value):
    """The `starts` statements for a holder that's given a value, which is that node's translation."""
    scope, fields, keys = translator.scope, [], []
    match node, value.form:
        case ast.Dict(), Form.opaque(parts):
            keys = zip(shown_keys(node), node.values, parts[-len(node.values):])
        case ast.List(), Form.collection(_, items) if not any(isinstance(each, ast.Starred) for each in node.elts):
            keys = zip(itertools.count(), node.elts, items)
        case ast.Call(func=ast.Name(id=name) | ast.Attribute(attr=name)), Form.call(_, arguments):
            named = [(each.arg, each.value, given) for each, given in zip(node.keywords, arguments[len(node.args):])]
            fields, keys = named if name[0].isupper() else [], named if name == "dict" else []
            if isinstance(node.func, ast.Name) and (made := scope.own_classes.named(scope, name)):
                fields = literal_fields(translator, instance_fields(made, node)) + named
    return starts_of_parts(translator, holder, fields, keys)


def starts_of_class(translator, holder, node):
    return starts_of_parts(translator, holder, literal_fields(translator, class_fields(node)), [])


def literal_fields(translator, fields):
    """A name in a class would mean something else here, so only a literal's value is kept."""
    def is_literal(node):
        return not any(isinstance(each, ast.Name) for each in ast.walk(node))

    return [(field, node, translator.expr(node) if is_literal(node) else translator.opaque(node))
            for field, node in fields]


def starts_of_parts(translator, holder, fields, keys):
    """Each field or key comes with its value's node, and that value."""
    for is_field, (link, node, value) in [*((True, each) for each in fields), *((False, each) for each in keys)]:
        is_assigned = link in translator.scope.assigned_links
        if link is None or not (is_assigned or isinstance(node, (ast.Dict, ast.List, ast.Call))):
            continue
        form = Form.attribute(holder, link) if is_field else Form.item(holder, constant(holder.span, link))
        part = Expr(holder.span, form)
        if is_assigned:
            yield Statement.starts(part, value)
        yield from starts_of_value(translator, part, node, value)
