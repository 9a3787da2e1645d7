"""Recognizes fields, keys and copies of holders, as they're written."""
import ast
from collections import namedtuple

from stet import Link

# A copy of the holder in `source`. Its `additions` are written as the arguments of `update` are.
Copy = namedtuple("Copy", "source is_deep additions")


def literal(value):
    """Python refuses to write a very long number in decimal."""
    is_huge = isinstance(value, int) and value.bit_length() > 64
    return hex(value) if is_huge else ascii(value)


def is_key(node):
    return isinstance(node, ast.Constant) and type(node.value) in (str, int)


def key_spelling(key):
    """How a part is spelled after its holder, if `update` assigns it."""
    if isinstance(key, int):
        return f"[{literal(key)}]"
    characters = ("\\" + each if each in '\\"' else each if each.isprintable() else ascii(each)[1:-1] for each in key)
    return f'["{"".join(characters)}"]'


def shown_keys(display):
    """For each value in a dict's display, its key if that's a literal, and otherwise None."""
    return [key.value if is_key(key) else None for key in display.keys]


def place_of(node):
    """For a plain name or a part, that's the name and the links after it."""
    path = []
    while isinstance(node, ast.Attribute) or (isinstance(node, ast.Subscript) and is_key(node.slice)):
        path.append(Link.field(node.attr) if isinstance(node, ast.Attribute) else key_link(node.slice.value))
        node = node.value
    return (node, path[::-1]) if isinstance(node, ast.Name) else None


def key_link(key):
    return Link.key(literal(key))


def copy_in(node):
    """The Copy that an expression makes, if it's of a place and writes out any keys that it adds."""
    match node:
        case ast.Call(func=ast.Attribute(ast.Name("copy"), "copy" | "deepcopy"), args=[source], keywords=[]):
            made = Copy(source, node.func.attr == "deepcopy", [])
        case ast.Call(func=ast.Attribute(source, "copy"), args=[], keywords=[]):
            made = Copy(source, False, [])
        case ast.Call(func=ast.Name("dict"), args=[source]):
            made = Copy(source, False, node.keywords)
        case ast.Dict(keys=[None, *keys], values=[source, *values]):
            made = Copy(source, False, [ast.copy_location(ast.Dict(keys, values), node)])
        case _:
            return None
    return made if place_of(made.source) and None not in updated_keys(made.additions) else None


def copies_itself(node):
    """Whether a node is a line such as `row = dict(row)`."""
    match node:
        case ast.Assign(targets=[ast.Name(id=name)]) if made := copy_in(node.value):
            return getattr(made.source, "id", None) == name
    return False


def updated_keys(arguments):
    return [key for argument in arguments for key in keys_given_by(argument)]


def keys_given_by(argument):
    """The keys that one of `update`'s arguments assigns, with None for any that it doesn't show."""
    if isinstance(argument, ast.keyword):
        return [argument.arg] if argument.arg else keys_given_by(argument.value)
    return shown_keys(argument) if isinstance(argument, ast.Dict) else [None]
