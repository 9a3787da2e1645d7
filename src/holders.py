"""Works out what the script's lines do with fields and keys."""
import ast
import math
from collections import namedtuple

from calls import arguments_of, receiver_of
from classes import FUNCTIONS
from stet import How, Link, Usage

# Something that's done with a variable's part. If that's handed `to` another variable, there's no `how`.
Touch = namedtuple("Touch", "path how to call")

# A copy of the holder in `source`. Its `additions` are written as the arguments of `update` are.
Copy = namedtuple("Copy", "source is_deep additions")


def literal(value):
    """Python refuses to write a very long number in decimal."""
    is_huge = isinstance(value, int) and value.bit_length() > 64
    return hex(value) if is_huge else ascii(value)


def is_key(node):
    return isinstance(node, ast.Constant) and type(node.value) in (str, int)


def key_spelling(key):
    """How a part is spelled after its holder, if `update` assigns it."""
    if isinstance(key, int):
        return f"[{literal(key)}]"
    characters = ("\\" + each if each in '\\"' else each if each.isprintable() else ascii(each)[1:-1] for each in key)
    return f'["{"".join(characters)}"]'


def shown_keys(display):
    """For each value in a dict's display, its key if that's a literal, and otherwise None."""
    return [key.value if is_key(key) else None for key in display.keys]


def place_of(node):
    """For a plain name or a part, that's the name and the links after it."""
    path = []
    while isinstance(node, ast.Attribute) or (isinstance(node, ast.Subscript) and is_key(node.slice)):
        path.append(Link.field(node.attr) if isinstance(node, ast.Attribute) else key_link(node.slice.value))
        node = node.value
    return (node, path[::-1]) if isinstance(node, ast.Name) else None


def key_link(key):
    return Link.key(literal(key))


class Touches:
    """What one scope's own lines do with each variable and its parts, in no particular order."""

    def __init__(self, scope):
        self.scope, self.by_variable = scope, {}
        self.renewals = dict(renewals(scope))
        waiting = scope.own_nodes()
        while waiting:
            waiting += self.visit(waiting.pop())

    def add(self, node, how, *links, to=None, call=None):
        name, path = place_of(node)
        if (name.lineno, name.col_offset) <= self.renewals.get(name.id, (math.inf,)):
            variable = self.scope.owner(name.id), name.id
            self.by_variable.setdefault(variable, []).append(Touch([*path, *links], how, to, call))

    def visit(self, node):
        """Notes what a node does, and returns the nodes in it that are still to be visited."""
        match node:
            case ast.Name(ctx=ast.Load()):
                self.add(node, How.uses)
            case ast.Attribute() | ast.Subscript() if place_of(node):
                self.add(node, How.uses if isinstance(node.ctx, ast.Load) else How.assigns)
            case ast.Subscript(ctx=ast.Store() | ast.Del()) if place_of(node.value):
                self.add(node.value, How.empties)
                return [node.slice]
            case ast.AugAssign() if place_of(node.target):
                self.add(node.target, How.uses)
                return [node.target, node.value]
            case ast.Assign(targets=[target]) if copies_itself(node) and target.id == self.scope.handed_on:
                for key in updated_keys(copy_in(node.value).additions):
                    self.add(target, How.assigns, key_link(key))
                return [node.value]
            case ast.Assign(targets=[ast.Name() as target]) | ast.AnnAssign(target=ast.Name() as target) if (
                    place_of(node.value) and self.scope.owner(target.id) is self.scope):
                self.add(node.value, None, to=(self.scope, target.id))
            case ast.Compare(ops=[ast.In() | ast.NotIn()], comparators=[holder]) if (
                    is_key(node.left) and place_of(holder)):
                self.add(holder, How.reaches)
            case ast.Expr(value=ast.Call()):
                return self.call(node.value, is_used=False)
            case ast.Call():
                return self.call(node, is_used=True)
            case _:
                return self.scope.nodes_in(node)
        return []

    def call(self, call, is_used):
        lent = self.scope.loans(call)
        for argument, parameters in lent.items():
            self.add(argument, How.reaches)
            for parameter in parameters:
                self.add(argument, None, to=parameter, call=call)
        rest = [each for each in arguments_of(call) if each not in lent]
        if receiver_of(call) in lent:
            return rest
        if not receiver_of(call) or not place_of(call.func):
            return [call.func, *rest]

        holder = call.func.value
        match call.func.attr, call.args:
            case "get", [key, *_] if is_key(key):
                self.add(holder, How.uses, key_link(key.value))
            case "pop", [key, *_]:
                links = [key_link(key.value)] if is_key(key) else []
                self.add(holder, How.assigns if links else How.empties, *links)
                if is_used:
                    self.add(holder, How.uses, *links)
            case "clear", []:
                self.add(holder, How.empties)
            case "update", _:
                for key in updated_keys([*call.args, *call.keywords]):
                    self.add(holder, *[How.empties] if key is None else [How.assigns, key_link(key)])
            case _:
                self.add(holder, How.changes)
        return rest


def copy_in(node):
    """The Copy that an expression makes, if it's of a place and writes out any keys that it adds."""
    match node:
        case ast.Call(func=ast.Attribute(ast.Name("copy"), "copy" | "deepcopy"), args=[source], keywords=[]):
            made = Copy(source, node.func.attr == "deepcopy", [])
        case ast.Call(func=ast.Attribute(source, "copy"), args=[], keywords=[]):
            made = Copy(source, False, [])
        case ast.Call(func=ast.Name("dict"), args=[source]):
            made = Copy(source, False, node.keywords)
        case ast.Dict(keys=[None, *keys], values=[source, *values]):
            made = Copy(source, False, [ast.copy_location(ast.Dict(keys, values), node)])
        case _:
            return None
    return made if place_of(made.source) and None not in updated_keys(made.additions) else None


def copies_itself(node):
    """Whether a node is a line such as `row = dict(row)`."""
    match node:
        case ast.Assign(targets=[ast.Name(id=name)]) if made := copy_in(node.value):
            return getattr(made.source, "id", None) == name
    return False


def updated_keys(arguments):
    return [key for argument in arguments for key in keys_given_by(argument)]


def keys_given_by(argument):
    """The keys that one of `update`'s arguments assigns, with None for any that it doesn't show."""
    if isinstance(argument, ast.keyword):
        return [argument.arg] if argument.arg else keys_given_by(argument.value)
    return shown_keys(argument) if isinstance(argument, ast.Dict) else [None]


def renewals(scope):
    """Where a line such as `row = dict(row)` ends a parameter's hold on its argument, last of all first."""
    for node in reversed(scope.node.body) if isinstance(scope.node, FUNCTIONS) else []:
        match node:
            case ast.Assign(targets=[ast.Name(id=name)]) if name in scope.parameters and not place_of(node.value):
                if name != scope.handed_on:
                    yield name, (node.end_lineno, node.end_col_offset)


class Usages:
    """Numbers the ways in which the script's functions use what they're lent, for `Script.usages`."""

    def __init__(self):
        self.numbers, self.wanted = {}, []

    def number(self, uses):
        """Each of the uses is a scope, and a variable that it may name."""
        uses = tuple(uses)
        if uses not in self.numbers:
            self.numbers[uses] = len(self.wanted)
            self.wanted.append(uses)
        return self.numbers[uses]

    def of_locals(self, variables):
        return self.number((scope, variable) for variable in variables for scope in variable[0].walk())

    def of_outer(self, variable, readers):
        return self.number((scope, variable) for scope in readers)

    def table(self):
        return [[Usage(touch.path, How.passes(self.of_locals([touch.to])) if touch.to else touch.how)
                 for scope, variable in uses for touch in scope.touches.get(variable, [])]
                for uses in self.wanted]  # Each may add more to the list.
