"""Works out which calls never return."""
import ast

from callees import named_by

EXITS = {("sys", "exit"), ("os", "_exit"), ("os", "abort")}


def never_returns(scope, call, callers=()):
    match call:
        case ast.Call(func=ast.Attribute(value=ast.Name(id=module), attr=name)):
            methods = named_by(scope, call.func)
            return (module, name) in EXITS or (bool(methods) and all(
                each not in callers and not is_abstract(each) and always_stops(each, callers) for each in methods))
        case ast.Call(func=ast.Name(id=name)):
            helpers = named_by(scope, call.func)
            if not helpers or name in scope.owner(name).imported:
                return name in ("exit", "quit")
            return all(helper not in callers and always_stops(helper, callers) for helper in helpers)
    return False


def is_abstract(method):
    return "NotImplementedError" in method.read


def always_stops(function, callers):
    """Whether a function's last statement shows that it can only end by raising, or by ending the script."""
    match function.node:
        case ast.FunctionDef(decorator_list=[], body=[*_, ast.Raise()]):
            return not function.may_return
        case ast.FunctionDef(decorator_list=[], body=[*_, ast.Expr(value=last)]):
            return not function.may_return and never_returns(function, last, (*callers, function))
    return False
