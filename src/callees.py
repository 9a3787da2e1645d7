"""Works out which of the script's own functions a name stands for, or a call runs."""
import ast

from calls import arguments_of, match_arguments, name_in, receiver_of
from classes import has_decorator, self_of
from holders import place_of
from scopes import remembered


def helpers_named(scope, name):
    """The script's own functions that a name may stand for in a scope."""
    owner = scope.owner(name)
    return [owner.children[node] for node in owner.functions.get(name, [])]


def named_by(scope, node):
    """The script's own functions or methods that an expression may stand for."""
    match node:
        case ast.Name():
            return helpers_named(scope, node.id)
        case ast.Attribute(value=ast.Name()):
            return scope.own_classes.methods(scope, node)
    return []


def passed_by(scope, node):
    """The same as `named_by`, apart from a property, which is used as a field is."""
    return [each for each in named_by(scope, node) if isinstance(node, ast.Name) or not has_decorator(
        each.node, "property", "cached_property")]


def borrowers(scope, call):
    """The script's own functions that a call may run, if it can run nothing else."""
    helpers = named_by(scope, call.func)
    return helpers if helpers and len(helpers) == helpers[0].parent.bound[name_in(call.func)] else []


def loans(scope, call):
    """For each place that a call plainly passes to the script's own functions, the parameters that get it."""
    matches = [(helper, match_arguments(helper.node, call)[0]) for helper in borrowers(scope, call)]
    lent = {argument: [(helper, given[argument]) for helper, given in matches]
            for _, first in matches[:1] for argument in first
            if place_of(argument) and all(argument in given for _, given in matches)}
    if matches and receiver_of(call) and all(has_decorator(helper.node, "staticmethod") for helper, _ in matches):
        lent[receiver_of(call)] = []

    # A method that's passed on, as in `rows.apply(self.amount)`, takes its object along.
    for argument in arguments_of(call):
        if isinstance(argument, ast.Attribute) and (methods := passed_by(scope, argument)):
            lent[argument.value] = [(method, self_of(method)) for method in methods if self_of(method)]
    return lent


@remembered
def sure_calls(scope):
    """For each of a scope's calls that's sure to run a function's lines, there and then, that function."""
    found = {}
    for call in scope.calls:
        match named_by(scope, call.func):
            case [helper] if helper.parent.is_bound_once(name_in(call.func)):
                is_deferred = helper.is_generator or (
                    isinstance(helper.node, ast.AsyncFunctionDef) and call not in scope.awaited)
                if not is_deferred and not getattr(helper.node, "decorator_list", []):
                    found[call] = helper
    return found


@remembered
def callees(scope):
    return set(sure_calls(scope).values())


def with_callees(scope, among=None):
    """A scope, and the functions that it calls, either itself or through further helpers."""
    found, waiting = {scope: None}, [scope]
    while waiting:
        for callee in callees(waiting.pop()):
            if callee not in found and (among is None or callee in among):
                found[callee] = None
                waiting.append(callee)
    return found.keys()
