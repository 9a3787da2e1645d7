"""Works out what the script's lines do with fields and keys."""
import ast


def literal(value):
    """Python refuses to write a very long number in decimal."""
    is_huge = isinstance(value, int) and value.bit_length() > 64
    return hex(value) if is_huge else ascii(value)


def is_key(node):
    return isinstance(node, ast.Constant) and type(node.value) in (str, int)


def key_spelling(key):
    """How a part is spelled after its holder, if `update` assigns it."""
    if isinstance(key, int):
        return f"[{literal(key)}]"
    characters = ("\\" + each if each in '\\"' else each if each.isprintable() else ascii(each)[1:-1] for each in key)
    return f'["{"".join(characters)}"]'


def shown_keys(display):
    """For each value in a dict's display, its key if that's a literal, and otherwise None."""
    return [key.value if is_key(key) else None for key in display.keys]
