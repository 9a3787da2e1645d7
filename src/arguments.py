"""Gives a followed helper its parameters.

Where it can, it writes the argument in the parameter's place, so that `tenant.space` in the helper is known to be
`t.space` in the loop. That argument is then the parameter's stand-in.
"""
import ast

from calls import arguments_of, match_arguments, receiver_of
from defaults import default_at_call
from effects import assigned_holders, assigned_outside, followed_helper, may_change_objects, variables_used
from reads import reads_if_run
from stet import Form, Statement
from touches import handed_on
from trees import is_same

# What an argument can be made of, if it's to be a stand-in.
SIMPLE = (ast.Name, ast.Constant, ast.Attribute, ast.Subscript, ast.Compare, ast.cmpop, ast.Load)


def pass_arguments(site, callee):
    """Returns the statements that give a helper its parameters, and the values that it has by another name."""
    caller, call = site.translator, site.node
    given, defaults = match_arguments(callee.scope.node, call)
    statements, handed = [], []
    for default, parameter in defaults.items():
        value = default_at_call(caller, call, callee.scope, default, parameter)
        if callee.scope.is_bound_once(parameter):
            callee.frame.stand_ins[parameter] = value
        else:
            statements.append(Statement.assign([callee.target(default, parameter)], value))

    for argument, parameter in given.items():
        value = site.values[argument]
        if isinstance(argument, ast.Lambda):
            callee.frame.callbacks[parameter], value = [value], caller.expr(argument, site.inner)
        elif reads := reads_if_run(site, argument):
            callee.frame.callbacks[parameter] = reads

        if keeps_argument(callee.frame, parameter, value) and can_stand_in(caller.frame, argument, call):
            callee.frame.stand_ins[parameter] = value
            if not isinstance(value.form, (Form.variable, Form.constant)):
                callee.frame.compound.add(parameter)
            statements.append(Statement.discard(value))
        else:
            statements.append(Statement.assign([callee.target(argument, parameter)], value))
            handed.append(value)

    # Any other parameter may get any of the other arguments, and never keeps its value from the last call.
    others = [callee.target(call, name) for name in callee.scope.parameters if name not in (given | defaults).values()]
    if rest := [part for each in arguments_of(call) if each not in given
                for part in [site.values[each], *reads_if_run(site, each)]]:
        statements.append(Statement.assign(others, caller.opaque(call, rest)))
    else:
        statements.append(Statement.delete(others))
    return statements, handed + rest


def keeps_argument(frame, parameter, value):
    """Whether a helper never assigns a parameter, or only hands it on by a copy, as in `row = fill(row)`."""
    is_handed_on = frame.target and parameter == handed_on(frame.scope) and is_same(value, frame.target)
    return is_handed_on or frame.scope.is_bound_once(parameter)


def can_stand_in(frame, argument, call):
    """Whether an argument is sure to mean the same all through a call as it did at the start."""
    parts = list(ast.walk(argument))
    if not all(isinstance(part, SIMPLE) for part in parts):
        return False
    names = {part.id for part in parts if isinstance(part, ast.Name)}
    variables = frame.scope.variables(names)
    helpers = [helper for inner in ast.walk(call) if (helper := followed_helper(frame.scope, inner))]
    if any(variables & assigned_outside(helper) for helper in helpers):
        return False
    if isinstance(argument, (ast.Name, ast.Constant)):
        return True

    # A helper that can get at `t` may change `t.space`. And parts of parts could grow without end.
    if variables & holders_changed_beside(frame.scope, argument, call):
        return False
    given = {each.id for each in [receiver_of(call), *arguments_of(call)] if isinstance(each, ast.Name)}
    return not (any(map(frame.is_compound, variables)) or any(
        (names & given or variables & variables_used(helper)) and may_change_objects(helper) for helper in helpers))


def holders_changed_beside(scope, argument, call):
    """The variables that a call may assign a part of, other than through one of its arguments."""
    found = set()
    for inner in ast.walk(call):
        if helper := followed_helper(scope, inner):
            assigned = assigned_holders(helper).variables
            found |= assigned
            for other, parameter in match_arguments(helper.node, inner)[0].items():
                if other is not argument and (helper, parameter) in assigned:
                    found |= scope.variables(each.id for each in ast.walk(other) if isinstance(each, ast.Name))
    return found
