"""Works out which scope each name belongs to, and so what a call to one of the script's own functions does."""
import ast
from collections import Counter
from functools import cached_property

from calls import arguments_of, match_arguments, name_in, receiver_of
from classes import FUNCTIONS, Classes, has_decorator, self_of
from holders import Touches, copies_itself, copy_in, place_of, updated_keys
from stet import How

COMPREHENSIONS = (ast.ListComp, ast.SetComp, ast.DictComp, ast.GeneratorExp)
LOOPS = (ast.For, ast.AsyncFor, ast.While, *COMPREHENSIONS)
INNER_SCOPES = (*FUNCTIONS, *COMPREHENSIONS, ast.Lambda, ast.ClassDef)


def split(node):
    """Returns the parts of a scope that run in the one around it, such as its defaults, and then the rest."""
    children = list(ast.iter_child_nodes(node))
    if isinstance(node, COMPREHENSIONS):
        first = node.generators[0]
        return [first.iter], [first.target, *first.ifs, *(each for each in children if each is not first)]
    if isinstance(node, ast.Lambda):
        return [node.args], [node.body]
    return [each for each in children if not isinstance(each, ast.stmt)], list(node.body)


class Scope:
    """A module, class, function, lambda or comprehension. A variable is its own scope and its name."""

    def __init__(self, node, parent=None):
        self.node, self.parent = node, parent
        self.module = parent.module if parent else self
        self.read, self.bound = Counter(), Counter()
        self.globals, self.nonlocals, self.imported = set(), set(), set()
        self.may_return = False  # whether it has a `return` or a `yield`
        self.is_generator = False
        self.calls, self.awaited = set(), set()  # of `f` or `name.f`, including those in its comprehensions
        self.attributes = []  # those of a plain name
        self.last_loop_line = 0
        self.children = {}  # the scopes directly inside this one, by their nodes
        self.solved_holders = None  # what `assigned_holders` has worked out
        self.functions = {}  # for each name, the nodes of the functions that it's given
        self.classes = {}  # for each name, the node of a class that it's given
        self.makers = {}  # for each name, the name that's called by each assignment such as `biller = Biller()`
        self.own_classes = parent.own_classes if parent else Classes(self)
        self.assigned_links = parent.assigned_links if parent else set()  # each field and key, in the whole script

        if isinstance(node, (*FUNCTIONS, ast.Lambda)):
            self.parameters = [each.arg for each in ast.iter_child_nodes(node.args) if isinstance(each, ast.arg)]
            self.bound.update(self.parameters)
        waiting = self.own_nodes()
        while waiting:
            inner = waiting.pop()
            self.note(inner)
            if isinstance(inner, INNER_SCOPES):
                self.children[inner] = Scope(inner, self)
            waiting += self.nodes_in(inner)

    def own_nodes(self):
        return split(self.node)[1]

    @staticmethod
    def nodes_in(node):
        """Those that are directly inside a node, and run in the same scope."""
        return split(node)[0] if isinstance(node, INNER_SCOPES) else ast.iter_child_nodes(node)

    def note(self, node):
        match node:
            case ast.Name(id=name):
                (self.read if isinstance(node.ctx, ast.Load) else self.bound)[name] += 1
            case ast.Load() | ast.Constant():  # Most nodes are these, so they skip the other cases.
                pass
            case ast.Attribute():
                if isinstance(node.value, ast.Name):
                    self.attributes.append(node)
                if isinstance(node.ctx, ast.Store):
                    self.assigned_links.add(node.attr)
            case ast.Subscript(ctx=ast.Store(), slice=ast.Constant(value=key)):
                self.assigned_links.add(key)
            case ast.FunctionDef(name=name) | ast.AsyncFunctionDef(name=name):
                self.bound[name] += 1
                self.functions.setdefault(name, []).append(node)
            case ast.Assign(targets=[ast.Name(id=name)], value=ast.Lambda()):
                self.functions.setdefault(name, []).append(node.value)
            case ast.Assign(value=ast.Call(func=ast.Name())) | ast.AnnAssign(value=ast.Call(func=ast.Name())):
                for target in node.targets if isinstance(node, ast.Assign) else [node.target]:
                    if isinstance(target, ast.Name):
                        self.makers.setdefault(target.id, []).append(node.value.func.id)
            case ast.ClassDef(name=name):
                self.bound[name] += 1
                self.classes[name] = node
            case ast.alias():
                name = node.asname or node.name.partition(".")[0]
                self.bound[name] += 1
                self.imported.add(name)
            case ast.Return():
                self.may_return = True
            case ast.Yield() | ast.YieldFrom():
                self.may_return = self.is_generator = True
            case ast.Call() | ast.Await() if isinstance(self.node, COMPREHENSIONS):
                self.parent.note(node)
            case ast.Call():
                if isinstance(receiver_of(node) or node.func, ast.Name):
                    self.calls.add(node)
                if receiver_of(node) and node.func.attr == "update":
                    self.assigned_links.update(updated_keys([*node.args, *node.keywords]))
                elif made := copy_in(node):
                    self.assigned_links.update(updated_keys(made.additions))
            case ast.Dict() if made := copy_in(node):
                self.assigned_links.update(updated_keys(made.additions))
            case ast.Await():
                self.awaited.add(node.value)
            case _ if isinstance(node, LOOPS):
                self.last_loop_line = max(self.last_loop_line, node.end_lineno)
            case ast.Global():
                self.globals.update(node.names)
            case ast.Nonlocal():
                self.nonlocals.update(node.names)
            case ast.NamedExpr() if isinstance(self.node, COMPREHENSIONS):  # It assigns in the scope around.
                self.nonlocals.add(node.target.id)
                self.parent.note(node)
                self.parent.note(node.target)
            case ast.AST(name=str(name)) | ast.MatchMapping(rest=str(name)):  # a handler or a capture
                self.bound[name] += 1

    def walk(self):
        yield self
        for child in self.children.values():
            yield from child.walk()

    def is_checked(self):
        """A comprehension is checked as a part of the scope around it, and a lambda can have no other loop."""
        return bool(self.last_loop_line) if isinstance(self.node, ast.Lambda) else not isinstance(self.node, ast.expr)

    def owner(self, name):
        scope = self
        while scope.parent and name not in scope.globals:
            is_visible = scope is self or not isinstance(scope.node, ast.ClassDef)
            if is_visible and name in scope.bound and name not in scope.nonlocals:
                return scope
            scope = scope.parent
        return self.module

    def helpers(self, name):
        """The script's own functions that a name may stand for here."""
        owner = self.owner(name)
        return [owner.children[node] for node in owner.functions.get(name, [])]

    def named_by(self, node):
        """The script's own functions or methods that an expression may stand for."""
        match node:
            case ast.Name():
                return self.helpers(node.id)
            case ast.Attribute(value=ast.Name()):
                return self.own_classes.methods(self, node)
        return []

    def borrowers(self, call):
        """The script's own functions that a call may run, if it can run nothing else."""
        helpers = self.named_by(call.func)
        return helpers if helpers and len(helpers) == helpers[0].parent.bound[name_in(call.func)] else []

    def loans(self, call):
        """For each place that a call plainly passes to the script's own functions, the parameters that get it."""
        matches = [(helper, match_arguments(helper.node, call)[0]) for helper in self.borrowers(call)]
        lent = {argument: [(helper, given[argument]) for helper, given in matches]
                for _, first in matches[:1] for argument in first
                if place_of(argument) and all(argument in given for _, given in matches)}
        if matches and receiver_of(call) and all(has_decorator(helper.node, "staticmethod") for helper, _ in matches):
            lent[receiver_of(call)] = []

        # A method that's passed on, as in `rows.apply(self.amount)`, takes its object along.
        for argument in arguments_of(call):
            if isinstance(argument, ast.Attribute) and (methods := self.passed_by(argument)):
                lent[argument.value] = [(method, self_of(method)) for method in methods if self_of(method)]
        return lent

    def passed_by(self, node):
        """The same as `named_by`, apart from a property, which is used as a field is."""
        return [each for each in self.named_by(node) if isinstance(node, ast.Name) or not has_decorator(
            each.node, "property", "cached_property")]

    @cached_property
    def touches(self):
        return Touches(self).by_variable

    def variables(self, names):
        return {(self.owner(name), name) for name in names}

    @cached_property
    def declared_assignments(self):
        """The variables that this scope assigns with `global` or `nonlocal`."""
        if not self.parent or isinstance(self.node, COMPREHENSIONS):
            return set()
        return self.variables(self.bound.keys() & (self.globals | self.nonlocals))

    @cached_property
    def assigned_from_inside(self):
        return {variable for scope in self.walk() for variable in scope.declared_assignments}

    def is_bound_once(self, name):
        return self.bound[name] == 1 and (self, name) not in self.module.assigned_from_inside

    def is_rebound(self, name):
        return self.bound[name] > 1 or (self, name) in self.module.assigned_from_inside

    @cached_property
    def handed_on(self):
        """The parameter that a function always returns, if it only ever assigns that copies of itself."""
        match self.node:
            case ast.FunctionDef(body=[*_, ast.Return(ast.Name(name))]) if name in self.parameters:
                nodes = list(ast.walk(self.node))
                copies = sum(copies_itself(each) and each.targets[0].id == name for each in nodes)
                answers = {getattr(each.value, "id", None) for each in nodes if isinstance(each, ast.Return)}
                return name if 0 < copies == self.bound[name] - 1 and answers == {name} else None
        return None

    def callee(self, call):
        """The function whose lines a call is sure to run, there and then."""
        if call not in self.calls:
            return None
        match self.named_by(call.func):
            case [helper] if helper.parent.is_bound_once(name_in(call.func)):
                is_deferred = helper.is_generator or (
                    isinstance(helper.node, ast.AsyncFunctionDef) and call not in self.awaited)
                return None if is_deferred or getattr(helper.node, "decorator_list", []) else helper
        return None

    @cached_property
    def callees(self):
        return {helper for helper in map(self.callee, self.calls) if helper}

    def with_callees(self, among=None):
        """This scope, and the functions that it calls, either itself or through further helpers."""
        found, waiting = {self: None}, [self]
        while waiting:
            new = [callee for callee in waiting.pop().callees
                   if callee not in found and (among is None or callee in among)]
            found |= dict.fromkeys(new)
            waiting += new
        return found.keys()

    @cached_property
    def assigned_outside(self):
        return {variable for scope in self.with_callees() for variable in scope.declared_assignments}

    def is_inside(self, other):
        return bool(self.parent) and (self.parent is other or self.parent.is_inside(other))

    def inline_scopes(self):
        """This scope, and the comprehensions that run as a part of its lines."""
        yield self
        for child in self.children.values():
            if isinstance(child.node, COMPREHENSIONS):
                yield from child.inline_scopes()

    def assigned_holders(self):
        """The variables that a function assigns a part of, either itself or through further helpers."""
        if self.solved_holders is None:
            waiting = dict.fromkeys(scope for scope in self.with_callees() if scope.solved_holders is None)
            callers = {scope: [scope] for scope in waiting}
            for scope in waiting:
                scope.solved_holders = set()
                for callee in scope.callees & waiting.keys():
                    callers[callee].append(scope)
            while waiting:
                scope, _ = waiting.popitem()
                if (found := scope.holders_found_so_far()) != scope.solved_holders:
                    scope.solved_holders = found
                    waiting |= dict.fromkeys(callers[scope])
        return self.solved_holders

    def holders_found_so_far(self):
        def assigns(touch):
            if not touch.to:
                return touch.how in (How.assigns, How.empties)
            receiver = self.callee(touch.call) if touch.call else self
            return bool(receiver) and touch.to in receiver.solved_holders

        found = {each for callee in self.callees for each in callee.solved_holders if callee.is_inside(each[0])}
        if any(map(self.assigns_default, self.calls)):
            found.add((self.module, "<default>"))
        return found | {variable for scope in self.inline_scopes()
                        for variable, touches in scope.touches.items() if any(map(assigns, touches))}

    def assigns_default(self, call):
        """Whether a call has been found to assign a part of a default, which lasts as a global does."""
        callee = self.callee(call)
        return callee and callee.solved_holders and any(
            (callee, parameter) in callee.solved_holders and not isinstance(default, ast.Constant)
            for default, parameter in match_arguments(callee.node, call)[1].items())

    @cached_property
    def is_followed(self):
        """Whether it assigns an outer variable, or a part of a holder that's an outer one or is passed to it."""
        signature = self.node.args
        passed = self.variables(each.arg for each in [*signature.posonlyargs, *signature.args, *signature.kwonlyargs])
        return (any(each in passed or self.is_inside(each[0]) for each in self.assigned_holders())
                or bool(self.module.assigned_from_inside and self.assigned_outside))

    def followed_helper(self, call):
        helper = self.callee(call)
        return helper if helper and helper.is_followed else None

    @cached_property
    def used(self):
        """The variables that this scope names, or that the helpers do which it's followed into."""
        scopes = [scope for scope in self.with_callees() if scope is self or scope.is_followed]
        return {variable for body in scopes for scope in body.inline_scopes()
                for variable in scope.variables(scope.read + scope.bound)}

    @cached_property
    def may_change_objects(self):
        """Whether it or its helpers may change an object in a way that `assigned_holders` doesn't tell."""
        return any(scope.changes_objects_itself for scope in self.with_callees())

    @cached_property
    def changes_objects_itself(self):
        def changes(node):
            if isinstance(node, ast.Call):
                return isinstance(node.func, ast.Attribute)
            if not isinstance(node, (ast.Attribute, ast.Subscript)) or isinstance(node.ctx, ast.Load):
                return False
            name, _ = place_of(node) or (None, None)
            return not name or (self.owner(name.id) is self and name.id not in self.parameters)

        return any(map(changes, ast.walk(self.node)))

    @cached_property
    def size(self):
        return 1 + sum(isinstance(node, ast.stmt) for node in ast.walk(self.node))

    @cached_property
    def named_methods(self):
        return [method for attribute in self.attributes for method in self.passed_by(attribute)]

    def read_by(self, helpers, is_followed):
        """The variables that a function reads, either itself or through the helpers that it names, and where."""
        read, assigned = {}, set()
        waiting, seen = list(helpers), set()
        while waiting:
            if (helper := waiting.pop()) in seen:
                continue
            seen.add(helper)
            inside = dict.fromkeys(helper.walk())
            for scope in inside:
                assigned |= scope.declared_assignments
                waiting += scope.named_methods
                for name in scope.read:
                    owner = scope.owner(name)
                    if owner not in inside:
                        if (owner, name) not in read:
                            waiting += owner.helpers(name)
                        read.setdefault((owner, name), []).append(scope)

        # What a helper assigns as well may be read only after that. If it's followed, the graph will show.
        return {each: read[each] for each in sorted(read, key=lambda variable: variable[1])
                if is_followed or each not in assigned}
