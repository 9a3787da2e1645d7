"""Follows a call into its helper, whose lines are translated again for each such call."""
import ast

from arguments import pass_arguments
from calls import arguments_of
from effects import assigned_outside
from reads import reads_during
from stet import Call, Expr, Form, Statement
from touches import handed_on
from trees import constant


class CallSite:
    """A call whose function and arguments have been translated."""

    def __init__(self, translator, node, inner, function, arguments):
        self.translator, self.node, self.inner, self.span = translator, node, inner, translator.span(node)
        self.function, self.arguments = function, arguments

        # The Expr for the node of each of those, and for what's in front of the dot of any that has one.
        values = dict(zip([node.func, *arguments_of(node)], [function, *arguments]))
        owners = {each.value: value.form.owner for each, value in values.items() if isinstance(each, ast.Attribute)}
        self.values = values | owners

    def written(self, is_followed=False):
        """The call as it stands, without its helper's lines."""
        reads = reads_during(self, is_followed)
        during = Expr(self.span, Form.reads(reads)) if reads else None
        keywords = [each.arg or "**" for each in self.node.keywords]
        return Expr(self.span, Form.call(self.function, self.arguments, keywords, during))


def follow(site, helper):
    """The Form of a call to a helper. Its lines are translated later, so a long chain of calls needs no recursion."""
    frame, calls = site.translator.frame, site.translator.script.calls
    if like := frame.repeated_call(helper):
        return Form.repeated(like, site.written())

    written = site.written(is_followed=True)
    callee = site.translator.for_frame(frame.enter(helper, site.node, len(calls) + 1))
    passing, handed = pass_arguments(site, callee)
    assigned = sorted(frame.name_of(*variable) for variable in assigned_outside(helper))
    calls.append(lambda: Call(passing + helper_lines(callee), handed, assigned))
    return Form.followed(callee.frame.number, written)


def helper_lines(callee):
    """Its locals begin with no value, and it returns None if it gets to its end."""
    scope, node = callee.scope, callee.scope.node
    if isinstance(node, ast.Lambda):
        return [helper_return(callee, node, node.body)]
    own = [callee.target(node, name) for name in scope.bound
           if scope.owner(name) is scope and name not in scope.parameters]
    return [Statement.delete(own), *callee.block(node.body), helper_return(callee, node)]


def helper_return(callee, node, value=None):
    if not value:
        return Statement.gives(constant(callee.span(node), None))
    if handed_on(callee.scope) in callee.frame.stand_ins:
        return Statement.gives(Expr(callee.span(value), Form.own_copy(False, [])))
    target = callee.frame.target
    return Statement.gives(callee.whole_value(target, value) if target else callee.expr(value))
