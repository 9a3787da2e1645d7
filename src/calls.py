"""Takes a call apart, and matches its arguments with a function's parameters."""
import ast
import itertools

from classes import has_decorator


def arguments_of(call):
    return [*call.args, *(keyword.value for keyword in call.keywords)]


def receiver_of(call):
    return call.func.value if isinstance(call.func, ast.Attribute) else None


def name_in(function):
    return function.attr if isinstance(function, ast.Attribute) else function.id


def match_arguments(function, call):
    """Returns the parameter for each argument that plainly has one, and for each default that's used."""
    signature = function.args
    bound = [receiver_of(call)] if receiver_of(call) and not has_decorator(function, "staticmethod") else []
    positional = [*signature.posonlyargs, *signature.args]
    plain = list(itertools.takewhile(lambda each: not isinstance(each, ast.Starred), call.args))
    given = {argument: parameter.arg for argument, parameter in zip(bound + plain, positional)}
    labels = {parameter.arg for parameter in [*signature.args, *signature.kwonlyargs]}
    given |= {keyword.value: keyword.arg for keyword in call.keywords if keyword.arg in labels}
    if len(plain) < len(call.args) or any(keyword.arg is None for keyword in call.keywords):
        return given, {}

    return given, {default: name for default, name in defaults_of(function).items() if name not in given.values()}


def defaults_of(function):
    """The parameter for each of a function's defaults."""
    signature = function.args
    defaults = [*zip(reversed([*signature.posonlyargs, *signature.args]), reversed(signature.defaults)),
                *zip(signature.kwonlyargs, signature.kw_defaults)]
    return {default: parameter.arg for parameter, default in defaults if default}
