"""Works out what a function's lines may do with each variable's fields and keys."""
import ast
import math
from collections import namedtuple

from callees import loans
from calls import arguments_of, receiver_of
from classes import FUNCTIONS
from holders import copies_itself, copy_in, is_key, key_link, place_of, updated_keys
from scopes import remembered
from stet import How, Usage

# Something that's done with a variable's part. If that's handed `to` another variable, there's no `how`.
Touch = namedtuple("Touch", "path how to call")


@remembered
def touches_in(scope):
    return Touches(scope).by_variable


class Touches:
    """What one scope's own lines do with each variable and its parts, in no particular order."""

    def __init__(self, scope):
        self.scope, self.by_variable = scope, {}
        self.renewals = dict(renewals(scope))
        waiting = scope.own_nodes()
        while waiting:
            waiting += self.visit(waiting.pop())

    def add(self, node, how, *links, to=None, call=None):
        name, path = place_of(node)
        if (name.lineno, name.col_offset) <= self.renewals.get(name.id, (math.inf,)):
            variable = self.scope.owner(name.id), name.id
            self.by_variable.setdefault(variable, []).append(Touch([*path, *links], how, to, call))

    def visit(self, node):
        """Notes what a node does, and returns the nodes in it that are still to be visited."""
        match node:
            case ast.Name(ctx=ast.Load()):
                self.add(node, How.uses)
            case ast.Attribute() | ast.Subscript() if place_of(node):
                self.add(node, How.uses if isinstance(node.ctx, ast.Load) else How.assigns)
            case ast.Subscript(ctx=ast.Store() | ast.Del()) if place_of(node.value):
                self.add(node.value, How.empties)
                return [node.slice]
            case ast.AugAssign() if place_of(node.target):
                self.add(node.target, How.uses)
                return [node.target, node.value]
            case ast.Assign(targets=[target]) if copies_itself(node) and target.id == handed_on(self.scope):
                for key in updated_keys(copy_in(node.value).additions):
                    self.add(target, How.assigns, key_link(key))
                return [node.value]
            case ast.Assign(targets=[ast.Name() as target]) | ast.AnnAssign(target=ast.Name() as target) if (
                    place_of(node.value) and self.scope.owner(target.id) is self.scope):
                self.add(node.value, None, to=(self.scope, target.id))
            case ast.Compare(ops=[ast.In() | ast.NotIn()], comparators=[holder]) if (
                    is_key(node.left) and place_of(holder)):
                self.add(holder, How.reaches)
            case ast.Expr(value=ast.Call()):
                return self.call(node.value, is_used=False)
            case ast.Call():
                return self.call(node, is_used=True)
            case _:
                return self.scope.nodes_in(node)
        return []

    def call(self, call, is_used):
        lent = loans(self.scope, call)
        for argument, parameters in lent.items():
            self.add(argument, How.reaches)
            for parameter in parameters:
                self.add(argument, None, to=parameter, call=call)
        rest = [each for each in arguments_of(call) if each not in lent]
        if receiver_of(call) in lent:
            return rest
        if not receiver_of(call) or not place_of(call.func):
            return [call.func, *rest]
        self.row_method(call.func.value, call, is_used)
        return rest

    def row_method(self, holder, call, is_used):
        """Notes what a method that isn't the script's own may do with its holder.

        row_methods.stet knows the same methods, and has to be changed along with this. They're two because this is
        needed first, to decide which calls are followed, and is for all of a function's calls at once. That one
        says what's sure to happen at one call, and in what order, once its arguments stand for the parameters.
        """
        match call.func.attr, call.args:
            case "get", [key, *_] if is_key(key):
                self.add(holder, How.uses, key_link(key.value))
            case "pop", [key, *_]:
                links = [key_link(key.value)] if is_key(key) else []
                self.add(holder, How.assigns if links else How.empties, *links)
                if is_used:
                    self.add(holder, How.uses, *links)
            case "clear", []:
                self.add(holder, How.empties)
            case "update", _:
                for key in updated_keys([*call.args, *call.keywords]):
                    self.add(holder, *[How.empties] if key is None else [How.assigns, key_link(key)])
            case _:
                self.add(holder, How.changes)


@remembered
def handed_on(scope):
    """The parameter that a function always returns, if it only ever assigns that copies of itself."""
    match scope.node:
        case ast.FunctionDef(body=[*_, ast.Return(ast.Name(name))]) if name in scope.parameters:
            nodes = list(ast.walk(scope.node))
            copies = sum(copies_itself(each) and each.targets[0].id == name for each in nodes)
            answers = {getattr(each.value, "id", None) for each in nodes if isinstance(each, ast.Return)}
            return name if 0 < copies == scope.bound[name] - 1 and answers == {name} else None
    return None


def renewals(scope):
    """Where a line such as `row = dict(row)` ends a parameter's hold on its argument, last of all first."""
    for node in reversed(scope.node.body) if isinstance(scope.node, FUNCTIONS) else []:
        match node:
            case ast.Assign(targets=[ast.Name(id=name)]) if name in scope.parameters and not place_of(node.value):
                if name != handed_on(scope):
                    yield name, (node.end_lineno, node.end_col_offset)


class Usages:
    """Numbers the ways in which the script's functions use what they're lent, for `Script.usages`."""

    def __init__(self):
        self.numbers, self.wanted = {}, []

    def number(self, uses):
        """Each of the uses is a scope, and a variable that it may name."""
        uses = tuple(uses)
        if uses not in self.numbers:
            self.numbers[uses] = len(self.wanted)
            self.wanted.append(uses)
        return self.numbers[uses]

    def of_locals(self, variables):
        return self.number((scope, variable) for variable in variables for scope in variable[0].walk())

    def of_outer(self, variable, readers):
        return self.number((scope, variable) for scope in readers)

    def table(self):
        return [[Usage(touch.path, How.passes(self.of_locals([touch.to])) if touch.to else touch.how)
                 for scope, variable in uses for touch in touches_in(scope).get(variable, [])]
                for uses in self.wanted]  # Each may add more to the list.
