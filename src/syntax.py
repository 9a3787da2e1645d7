"""Answers the port in syntax.stet, by translating Python's ast into that smaller tree. The script is never run.

scopes.py says who owns each name, callees.py which function a call runs, and effects.py whether that's followed.
translator.py then translates the lines, and leaves a followed call to following.py.
"""
import ast
import gc
import importlib.util
import warnings

from frames import Frame
from marks import marked_lines
from scopes import Scope
from shared_names import shared_names
from stet import InvalidScript, Script
from stet import Scope as Body
from translator import Translation, Translator
from trees import check_depth

# A result with records and cases nested much deeper than this can't be returned to Stet.
MAX_DEPTH = 250

# Python's warnings about a script's style would end up in our own standard error.
warnings.simplefilter("ignore")

# Nearly all that's made for a script is needed until it's translated, so frequent collections only waste time.
gc.set_threshold(100_000, 2, 2)


def parse(contents):
    try:
        source = importlib.util.decode_source(contents)
        module = Scope(ast.parse(source))
        script = Translation(source, module)
        frames = [Frame(scope) for scope in module.walk() if scope.is_checked()]
        bodies = [Translator(script, frame).own_lines() for frame in frames]
        calls = [translate() for translate in script.calls]  # Each may add more to the list.
        check_depth([bodies, calls], MAX_DEPTH)
        scopes = [Body(body, [*frame.possible_zeros.values()]) for body, frame in zip(bodies, frames)]
        return Script(source, scopes, calls, script.usages.table(), shared_names(module), marked_lines(source),
                      any(frame.has_too_many_calls for frame in frames))
    except SyntaxError as error:
        raise InvalidScript(error.lineno or None, error.msg)
    except (ValueError, LookupError) as error:  # The bytes don't fit the encoding, or it isn't one for text.
        raise InvalidScript(None, str(error))
    except (RecursionError, MemoryError):  # Python's parser reports its own stack's overflow as a MemoryError.
        raise InvalidScript(None, "it's nested too deeply")
