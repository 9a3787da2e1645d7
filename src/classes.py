"""Works out which names stand for an instance of one of the script's own classes."""
import ast
from functools import cache, cached_property

FUNCTIONS = (ast.FunctionDef, ast.AsyncFunctionDef)


def has_decorator(node, *names):
    return any(isinstance(each, ast.Name) and each.id in names for each in getattr(node, "decorator_list", []))


def self_of(scope):
    """If a scope is a method that's given an instance, the name of that parameter."""
    is_method = isinstance(scope.node, FUNCTIONS) and isinstance(scope.parent.node, ast.ClassDef)
    if not is_method or has_decorator(scope.node, "staticmethod", "classmethod"):
        return None
    return next((each.arg for each in [*scope.node.args.posonlyargs, *scope.node.args.args]), None)


def assignments_in(body):
    for node in body:
        if isinstance(node, ast.Assign):
            yield from ((target, node.value) for target in node.targets)
        elif isinstance(node, ast.AnnAssign) and node.value:
            yield node.target, node.value


def class_fields(node):
    """The names that a class's body gives values to, and those values."""
    return [(target.id, value) for target, value in assignments_in(node.body) if isinstance(target, ast.Name)]


def instance_fields(made, call):
    """The fields that a call of a class gives its instance, in the order that they're assigned."""
    if "__init__" not in made.functions:
        return [] if call.args else class_fields(made.node)  # A dataclass's arguments replace its defaults.
    setup = made.children[made.functions["__init__"][-1]]
    own = self_of(setup)
    return class_fields(made.node) + [
        (target.attr, value) for target, value in assignments_in(setup.node.body if own else [])
        if isinstance(target, ast.Attribute) and getattr(target.value, "id", None) == own]


class Classes:
    """The classes of one module. Each of them is a Scope."""

    def __init__(self, module):
        self.module = module
        self.of_variable = cache(self.of_variable)

    @staticmethod
    def named(scope, name):
        owner = scope.owner(name)
        return owner.children[owner.classes[name]] if name in owner.classes and owner.is_bound_once(name) else None

    def of_variable(self, owner, name):
        """The class of a method's `self`, or of a name that's only ever assigned a call of that class."""
        if name == self_of(owner):
            return owner.parent if owner.is_bound_once(name) else None
        binders = [owner]
        if (owner, name) in self.module.assigned_from_inside:
            binders += [scope for scope in owner.walk() if (owner, name) in scope.declared_assignments]
        if any(len(scope.makers.get(name, [])) != scope.bound[name] for scope in binders):
            return None
        made = {self.named(scope, maker) for scope in binders for maker in scope.makers.get(name, [])}
        return made.pop() if len(made) == 1 else None

    def of_owner(self, scope, attribute):
        return self.of_variable(scope.owner(attribute.value.id), attribute.value.id)

    @cached_property
    def assigned_fields(self):
        """The class and the name of each field that's assigned, since that would replace a method."""
        return {(self.of_owner(scope, each) or self.named(scope, each.value.id), each.attr)
                for scope in self.module.walk() for each in scope.attributes if not isinstance(each.ctx, ast.Load)}

    def methods(self, scope, attribute):
        """The functions that `name.method` may stand for. Inherited ones don't count."""
        made = self.of_owner(scope, attribute)
        if not made or attribute.attr not in made.functions or (made, attribute.attr) in self.assigned_fields:
            return []
        return [made.children[node] for node in made.functions[attribute.attr]]
