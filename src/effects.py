"""Works out what a function may assign or read, with its helpers, and so whether a call to it is followed."""
import ast
from collections import namedtuple

from callees import callees, helpers_named, passed_by, sure_calls, with_callees
from calls import match_arguments
from holders import place_of
from scopes import remembered
from stet import How
from touches import touches_in

# What a function assigns a part of. A default that a call leaves out is in no variable, but lasts as a global does.
Holders = namedtuple("Holders", "variables has_default")


def followed_helper(scope, call):
    helper = sure_calls(scope).get(call)
    return helper if helper and is_followed(helper) else None


@remembered
def is_followed(function):
    """Whether it assigns an outer variable, or a part of a holder that's an outer one or is passed to it."""
    signature, holders = function.node.args, assigned_holders(function)
    passed = function.variables(each.arg for each in [*signature.posonlyargs, *signature.args, *signature.kwonlyargs])
    return (holders.has_default or any(each in passed or function.is_inside(each[0]) for each in holders.variables)
            or bool(function.module.assigned_from_inside and assigned_outside(function)))


@remembered
def assigned_outside(function):
    """The variables that it or its helpers assign with `global` or `nonlocal`."""
    return {variable for scope in with_callees(function) for variable in scope.declared_assignments}


def assigned_holders(function):
    """The Holders that it or its helpers assign a part of."""
    return holder_solver(function.module).solve(function)


@remembered
def holder_solver(_module):
    return HolderSolver()


class HolderSolver:
    """Helpers may call each other, so each starts with no holders, and is looked at again when a callee gains one."""

    def __init__(self):
        self.found = {}  # the Holders of each function that's been asked about, and of its helpers

    def solve(self, function):
        if function not in self.found:
            waiting = dict.fromkeys(scope for scope in with_callees(function) if scope not in self.found)
            callers = {scope: [scope] for scope in waiting}
            for scope in waiting:
                self.found[scope] = Holders(set(), False)
                for callee in callees(scope) & waiting.keys():
                    callers[callee].append(scope)
            while waiting:
                scope, _ = waiting.popitem()
                if (holders := Holders(self.variables(scope), self.has_default(scope))) != self.found[scope]:
                    self.found[scope] = holders
                    waiting |= dict.fromkeys(callers[scope])
        return self.found[function]

    def variables(self, function):
        def assigns(touch):
            if not touch.to:
                return touch.how in (How.assigns, How.empties)
            receiver = sure_calls(function).get(touch.call) if touch.call else function
            return bool(receiver) and touch.to in self.found[receiver].variables

        outer = {each for callee in callees(function) for each in self.found[callee].variables
                 if callee.is_inside(each[0])}
        return outer | {variable for scope in function.inline_scopes()
                        for variable, touches in touches_in(scope).items() if any(map(assigns, touches))}

    def has_default(self, function):
        return any(self.found[callee].has_default or self.assigns_default(callee, call)
                   for call, callee in sure_calls(function).items())

    def assigns_default(self, callee, call):
        variables = self.found[callee].variables
        return bool(variables) and any((callee, parameter) in variables and not isinstance(default, ast.Constant)
                                       for default, parameter in match_arguments(callee.node, call)[1].items())


@remembered
def may_change_objects(function):
    """Whether it or its helpers may change an object in a way that `assigned_holders` doesn't tell."""
    return any(map(changes_objects_itself, with_callees(function)))


@remembered
def changes_objects_itself(function):
    def changes(node):
        if isinstance(node, ast.Call):
            return isinstance(node.func, ast.Attribute)
        if not isinstance(node, (ast.Attribute, ast.Subscript)) or isinstance(node.ctx, ast.Load):
            return False
        name, _ = place_of(node) or (None, None)
        return not name or (function.owner(name.id) is function and name.id not in function.parameters)

    return any(map(changes, ast.walk(function.node)))


@remembered
def variables_used(scope):
    """The variables that a scope names, or that the helpers do which it's followed into."""
    bodies = [each for each in with_callees(scope) if each is scope or is_followed(each)]
    return {variable for body in bodies for each in body.inline_scopes()
            for variable in each.variables(each.read + each.bound)}


def read_by(helpers, are_followed):
    """The outer variables that some functions read, themselves or through the helpers that they name, and where."""
    read, assigned = {}, set()
    waiting, seen = list(helpers), set()
    while waiting:
        if (helper := waiting.pop()) in seen:
            continue
        seen.add(helper)
        inside = dict.fromkeys(helper.walk())
        for scope in inside:
            assigned |= scope.declared_assignments
            waiting += named_methods(scope)
            for name in scope.read:
                owner = scope.owner(name)
                if owner not in inside:
                    if (owner, name) not in read:
                        waiting += helpers_named(owner, name)
                    read.setdefault((owner, name), []).append(scope)

    # What a helper assigns as well may be read only after that. If it's followed, the graph will show.
    return {each: read[each] for each in sorted(read, key=lambda variable: variable[1])
            if are_followed or each not in assigned}


@remembered
def named_methods(scope):
    return [method for attribute in scope.attributes for method in passed_by(scope, attribute)]
