"""Works out which names other code can get at, so that a condition on one isn't taken for a setting."""
import ast
from collections import Counter

from callees import sure_calls, with_callees
from calls import name_in, receiver_of
from effects import followed_helper, is_followed


def shared_names(module):
    """The names of what other code may change behind a loop's back, since that can get at it too."""
    imported, users, hosts = set(), {}, find_hosts(module)
    for scope in module.walk():
        imported |= scope.imported
        body = body_of(scope)
        body = hosts.get(body, body)
        for name in scope.read.keys() | scope.globals | scope.nonlocals:
            users.setdefault((scope.owner(name), name), set()).add(body)
    return sorted(imported | {name for (_, name), bodies in users.items() if len(bodies) > 1})


def body_of(scope):
    """The module, class or function that a scope is, or that it's an expression in."""
    is_inline = isinstance(scope.node, ast.expr) and not any(
        scope.node in nodes for nodes in scope.parent.functions.values())
    return body_of(scope.parent) if is_inline else scope


def find_hosts(module):
    """For each helper that's followed, and only ever runs as a part of one other body's lines, that body."""
    calls = [(scope, call) for scope in module.walk() if scope.calls and body_of(scope) is scope
             for call in scope.calls]
    followed = set()
    for scope, call in calls:
        helper = call.lineno <= scope.last_loop_line and followed_helper(scope, call)
        if helper and helper not in followed:
            followed.update(with_callees(helper))
    if not followed:
        return {}

    uses, callers = Counter(), {}
    for scope in module.walk():
        uses.update({(scope.owner(name), name): count for name, count in scope.read.items()})
        uses.update((None, each.attr) for each in scope.attributes)
    for scope, call in calls:
        if (helper := sure_calls(scope).get(call)) in followed and is_followed(helper):
            name = (None if receiver_of(call) else helper.parent, name_in(call.func))
            callers.setdefault((helper, name), []).append(scope)
    guests = {helper for (helper, name), scopes in callers.items() if len(scopes) == uses[name]}

    hosts = {}
    for host in {scope for scopes in callers.values() for scope in scopes} - guests:
        for guest in with_callees(host, among=guests) - {host}:
            hosts[guest] = guest if guest in hosts else host
    return hosts
