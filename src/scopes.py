"""Works out which scope each name belongs to, and so what a call to one of the script's own functions does."""
import ast

FUNCTIONS = (ast.FunctionDef, ast.AsyncFunctionDef)
COMPREHENSIONS = (ast.ListComp, ast.SetComp, ast.DictComp, ast.GeneratorExp)
INNER_SCOPES = (*FUNCTIONS, *COMPREHENSIONS, ast.Lambda, ast.ClassDef)
EXITS = {("sys", "exit"), ("os", "_exit"), ("os", "abort")}


def split(node):
    """Returns the parts of a scope that run in the one around it, such as its defaults, and then the rest."""
    children = list(ast.iter_child_nodes(node))
    if isinstance(node, COMPREHENSIONS):
        first = node.generators[0]
        return [first.iter], [first.target, *first.ifs, *(each for each in children if each is not first)]
    if isinstance(node, ast.Lambda):
        return [node.args], [node.body]
    return [each for each in children if not isinstance(each, ast.stmt)], list(node.body)


class Scope:
    """A module, class, function, lambda or comprehension. A variable is its own scope and its name."""

    def __init__(self, node, parent=None):
        self.node, self.parent = node, parent
        self.read, self.bound, self.globals, self.nonlocals = set(), set(), set(), set()
        self.imported = set()
        self.may_return = False  # whether it has a `return` or a `yield`
        self.children = {}  # the scopes directly inside this one, by their nodes
        self.functions = {}  # for each name, the nodes of the functions that it's given

        if isinstance(node, (*FUNCTIONS, ast.Lambda)):
            self.bound = {each.arg for each in ast.iter_child_nodes(node.args) if isinstance(each, ast.arg)}
        _, waiting = split(node)
        while waiting:
            inner = waiting.pop()
            self.note(inner)
            if isinstance(inner, INNER_SCOPES):
                self.children[inner] = Scope(inner, self)
                waiting += split(inner)[0]
            else:
                waiting += ast.iter_child_nodes(inner)

    def note(self, node):
        match node:
            case ast.Name(id=name):
                (self.read if isinstance(node.ctx, ast.Load) else self.bound).add(name)
            case ast.FunctionDef(name=name) | ast.AsyncFunctionDef(name=name):
                self.bound.add(name)
                self.functions.setdefault(name, []).append(node)
            case ast.Assign(targets=[ast.Name(id=name)], value=ast.Lambda()):
                self.functions.setdefault(name, []).append(node.value)
            case ast.alias():
                name = node.asname or node.name.partition(".")[0]
                self.bound.add(name)
                self.imported.add(name)
            case ast.Return() | ast.Yield() | ast.YieldFrom():
                self.may_return = True
            case ast.Global():
                self.globals.update(node.names)
            case ast.Nonlocal():
                self.nonlocals.update(node.names)
            case ast.NamedExpr() if isinstance(self.node, COMPREHENSIONS):  # It assigns in the scope around.
                self.nonlocals.add(node.target.id)
                self.parent.note(node)
                self.parent.note(node.target)
            case ast.AST(name=str(name)) | ast.MatchMapping(rest=str(name)):  # a class, a handler or a capture
                self.bound.add(name)

    def walk(self):
        yield self
        for child in self.children.values():
            yield from child.walk()

    def owner(self, name):
        scope = self
        while scope.parent and name not in scope.globals:
            is_visible = scope is self or not isinstance(scope.node, ast.ClassDef)
            if is_visible and name in scope.bound and name not in scope.nonlocals:
                return scope
            scope = scope.parent
        while scope.parent:
            scope = scope.parent
        return scope

    def helpers(self, name):
        """The script's own functions that a name may stand for here."""
        owner = self.owner(name)
        return [owner.children[node] for node in owner.functions.get(name, [])]

    def read_by(self, function_name):
        """This scope's names that a function reads, either itself or through the helpers that it names."""
        read, assigned = set(), set()
        waiting = self.helpers(function_name)
        while waiting:
            inside = set(waiting.pop().walk())
            for scope in inside:
                assigned.update((scope.owner(name), name) for name in scope.bound & (scope.globals | scope.nonlocals))
                for name in scope.read:
                    owner = scope.owner(name)
                    if owner not in inside and (owner, name) not in read:
                        read.add((owner, name))
                        waiting += owner.helpers(name)

        # What a helper assigns as well may be read only after that.
        return sorted(name for owner, name in read - assigned
                      if (name in self.read or name in self.bound) and self.owner(name) is owner)

    def never_returns(self, call, callers=()):
        match call:
            case ast.Call(func=ast.Attribute(value=ast.Name(id=module), attr=name)):
                return (module, name) in EXITS
            case ast.Call(func=ast.Name(id=name)):
                if not self.helpers(name) or name in self.owner(name).imported:
                    return name in ("exit", "quit")
                return all(helper not in callers and helper.always_stops(callers) for helper in self.helpers(name))
        return False

    def always_stops(self, callers):
        """Whether this function can only end by raising, or by ending the script."""
        match self.node:
            case ast.FunctionDef(decorator_list=[], body=[*_, ast.Raise()]):
                return not self.may_return
            case ast.FunctionDef(decorator_list=[], body=[*_, ast.Expr(value=last)]):
                return not self.may_return and self.never_returns(last, (*callers, self))
        return False

    def body(self):
        """The module, class or function that this is, or that it's an expression in."""
        is_inline = isinstance(self.node, ast.expr) and not any(
            self.node in nodes for nodes in self.parent.functions.values())
        return self.parent.body() if is_inline else self

    def shared_names(self):
        """The names of what other code may change behind a loop's back, since that can get at it too."""
        imported, users = set(), {}
        for scope in self.walk():
            imported |= scope.imported
            body = scope.body()
            for name in scope.read | scope.globals | scope.nonlocals:
                users.setdefault((scope.owner(name), name), set()).add(body)
        return sorted(imported | {name for (_, name), bodies in users.items() if len(bodies) > 1})
