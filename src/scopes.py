"""Works out which scope each name belongs to, and notes what each scope's own lines have in them."""
import ast
from collections import Counter
from functools import cached_property, wraps

from calls import receiver_of
from classes import FUNCTIONS, Classes
from holders import copy_in, updated_keys

COMPREHENSIONS = (ast.ListComp, ast.SetComp, ast.DictComp, ast.GeneratorExp)
LOOPS = (ast.For, ast.AsyncFor, ast.While, *COMPREHENSIONS)
INNER_SCOPES = (*FUNCTIONS, *COMPREHENSIONS, ast.Lambda, ast.ClassDef)


def split(node):
    """Returns the parts of a scope that run in the one around it, such as its defaults, and then the rest."""
    children = list(ast.iter_child_nodes(node))
    if isinstance(node, COMPREHENSIONS):
        first = node.generators[0]
        return [first.iter], [first.target, *first.ifs, *(each for each in children if each is not first)]
    if isinstance(node, ast.Lambda):
        return [node.args], [node.body]
    return [each for each in children if not isinstance(each, ast.stmt)], list(node.body)


def remembered(work_out):
    """Caches a function of a Scope in that Scope. `functools.cache` would keep every script that's been checked."""
    @wraps(work_out)
    def answer(scope):
        if work_out not in scope.answers:
            scope.answers[work_out] = work_out(scope)
        return scope.answers[work_out]

    return answer


class Scope:
    """A module, class, function, lambda or comprehension. A variable is its own scope and its name."""

    def __init__(self, node, parent=None):
        self.node, self.parent = node, parent
        self.module = parent.module if parent else self
        self.read, self.bound = Counter(), Counter()
        self.globals, self.nonlocals, self.imported = set(), set(), set()
        self.may_return = False  # whether it has a `return` or a `yield`
        self.is_generator = False
        self.calls, self.awaited = set(), set()  # of `f` or `name.f`, including those in its comprehensions
        self.attributes = []  # those of a plain name
        self.last_loop_line = 0
        self.children = {}  # the scopes directly inside this one, by their nodes
        self.functions = {}  # for each name, the nodes of the functions that it's given
        self.classes = {}  # for each name, the node of a class that it's given
        self.makers = {}  # for each name, the name that's called by each assignment such as `biller = Biller()`
        self.own_classes = parent.own_classes if parent else Classes(self)
        self.assigned_links = parent.assigned_links if parent else set()  # each field and key, in the whole script
        self.answers = {}  # for each function that's `remembered`

        if isinstance(node, (*FUNCTIONS, ast.Lambda)):
            self.parameters = [each.arg for each in ast.iter_child_nodes(node.args) if isinstance(each, ast.arg)]
            self.bound.update(self.parameters)
        waiting = self.own_nodes()
        while waiting:
            inner = waiting.pop()
            self.note(inner)
            if isinstance(inner, INNER_SCOPES):
                self.children[inner] = Scope(inner, self)
            waiting += self.nodes_in(inner)

    def own_nodes(self):
        return split(self.node)[1]

    @staticmethod
    def nodes_in(node):
        """Those that are directly inside a node, and run in the same scope."""
        return split(node)[0] if isinstance(node, INNER_SCOPES) else ast.iter_child_nodes(node)

    def note(self, node):
        match node:
            case ast.Name(id=name):
                (self.read if isinstance(node.ctx, ast.Load) else self.bound)[name] += 1
            case ast.Load() | ast.Constant():  # Most nodes are these, so they skip the other cases.
                pass
            case ast.Attribute():
                if isinstance(node.value, ast.Name):
                    self.attributes.append(node)
                if isinstance(node.ctx, ast.Store):
                    self.assigned_links.add(node.attr)
            case ast.Subscript(ctx=ast.Store(), slice=ast.Constant(value=key)):
                self.assigned_links.add(key)
            case ast.FunctionDef(name=name) | ast.AsyncFunctionDef(name=name):
                self.bound[name] += 1
                self.functions.setdefault(name, []).append(node)
            case ast.Assign(targets=[ast.Name(id=name)], value=ast.Lambda()):
                self.functions.setdefault(name, []).append(node.value)
            case ast.Assign(value=ast.Call(func=ast.Name())) | ast.AnnAssign(value=ast.Call(func=ast.Name())):
                for target in node.targets if isinstance(node, ast.Assign) else [node.target]:
                    if isinstance(target, ast.Name):
                        self.makers.setdefault(target.id, []).append(node.value.func.id)
            case ast.ClassDef(name=name):
                self.bound[name] += 1
                self.classes[name] = node
            case ast.alias():
                name = node.asname or node.name.partition(".")[0]
                self.bound[name] += 1
                self.imported.add(name)
            case ast.Return():
                self.may_return = True
            case ast.Yield() | ast.YieldFrom():
                self.may_return = self.is_generator = True
            case ast.Call() | ast.Await() if isinstance(self.node, COMPREHENSIONS):
                self.parent.note(node)
            case ast.Call():
                if isinstance(receiver_of(node) or node.func, ast.Name):
                    self.calls.add(node)
                if receiver_of(node) and node.func.attr == "update":
                    self.assigned_links.update(updated_keys([*node.args, *node.keywords]))
                elif made := copy_in(node):
                    self.assigned_links.update(updated_keys(made.additions))
            case ast.Dict() if made := copy_in(node):
                self.assigned_links.update(updated_keys(made.additions))
            case ast.Await():
                self.awaited.add(node.value)
            case _ if isinstance(node, LOOPS):
                self.last_loop_line = max(self.last_loop_line, node.end_lineno)
            case ast.Global():
                self.globals.update(node.names)
            case ast.Nonlocal():
                self.nonlocals.update(node.names)
            case ast.NamedExpr() if isinstance(self.node, COMPREHENSIONS):  # It assigns in the scope around.
                self.nonlocals.add(node.target.id)
                self.parent.note(node)
                self.parent.note(node.target)
            case ast.AST(name=str(name)) | ast.MatchMapping(rest=str(name)):  # a handler or a capture
                self.bound[name] += 1

    def walk(self):
        yield self
        for child in self.children.values():
            yield from child.walk()

    def is_checked(self):
        """A comprehension is checked as a part of the scope around it, and a lambda can have no other loop."""
        return bool(self.last_loop_line) if isinstance(self.node, ast.Lambda) else not isinstance(self.node, ast.expr)

    def owner(self, name):
        scope = self
        while scope.parent and name not in scope.globals:
            is_visible = scope is self or not isinstance(scope.node, ast.ClassDef)
            if is_visible and name in scope.bound and name not in scope.nonlocals:
                return scope
            scope = scope.parent
        return self.module

    def variables(self, names):
        return {(self.owner(name), name) for name in names}

    @cached_property
    def declared_assignments(self):
        """The variables that this scope assigns with `global` or `nonlocal`."""
        if not self.parent or isinstance(self.node, COMPREHENSIONS):
            return set()
        return self.variables(self.bound.keys() & (self.globals | self.nonlocals))

    @cached_property
    def assigned_from_inside(self):
        return {variable for scope in self.walk() for variable in scope.declared_assignments}

    def is_bound_once(self, name):
        return self.bound[name] == 1 and (self, name) not in self.module.assigned_from_inside

    def is_rebound(self, name):
        return self.bound[name] > 1 or (self, name) in self.module.assigned_from_inside

    def is_inside(self, other):
        return bool(self.parent) and (self.parent is other or self.parent.is_inside(other))

    def inline_scopes(self):
        """This scope, and the comprehensions that run as a part of its lines."""
        yield self
        for child in self.children.values():
            if isinstance(child.node, COMPREHENSIONS):
                yield from child.inline_scopes()

    @cached_property
    def size(self):
        return 1 + sum(isinstance(node, ast.stmt) for node in ast.walk(self.node))
