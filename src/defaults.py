"""Keeps a helper's defaults. Each is worked out where its function is defined, and is the same holder at every call."""
import ast

from calls import defaults_of, name_in
from holders import place_of
from starts import starts_of_value
from stet import Expr, Form, PossibleZero, Statement
from trees import expressions_in


def default_in(function, parameter):
    return Expr(function.span, Form.default(function, parameter))


def define_with_defaults(translator, node):
    """The statements for a `def`, which bind its name and then set up its defaults."""
    defaults = defaults_of(node) if translator.frame.is_above_a_loop(node) else {}
    shared = [each for each in defaults if place_of(each)]
    values = {each: translator.expr(each) for each in expressions_in(node)}
    statements = [translator.binding(node, node.name, [values[each] for each in values if each not in shared])]
    for default, parameter in defaults.items():
        holder = default_in(translator.target(default, node.name), parameter)
        if default in shared:
            statements.append(Statement.assign([holder], values[default]))
        statements += starts_of_value(translator, holder, default, values[default])
    return statements


def default_at_call(translator, call, helper, node, parameter):
    """What a call that leaves a parameter out gives it. The node is that parameter's default."""
    if isinstance(node, ast.Constant):
        return translator.expr(node)

    # The `def` shares such a holder too, but only a loop in its own scope can see that.
    if isinstance(node, ast.Name) and not (owner := helper.parent.owner(node.id)).is_rebound(node.id):
        return translator.variable(node, owner, node.id)
    function = translator.variable(node, helper.parent, name_in(call.func))
    holder = default_in(function, parameter)
    if outline := translator.script.possible_zeros.outline(helper.parent, node):
        translator.frame.top.possible_zeros[function.form.name, parameter] = PossibleZero(holder, outline)
    return holder
