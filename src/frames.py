"""Decides which calls are followed into a helper's lines, and what the names in those lines stand for."""
import contextlib

from calls import receiver_of
from effects import followed_helper

# Helpers that each call the next twice double the lines at every level. So once a loop has been given
# this many of their statements, it only follows a helper that it hasn't yet.
MAX_STATEMENTS = 2000

# The graph has a copy of a `finally` for each way out of its `try`, which is usually no more than this.
FINALLY_COPIES = 4


class Allowance:
    """What has been followed for one outermost loop, or for the lines outside a scope's loops."""

    def __init__(self):
        self.statements = 0
        self.first_calls = {}  # for each helper, that call's number


class Frame:
    """A scope's own lines, or a helper's lines at one call. Calls are numbered from 1."""

    def __init__(self, scope, caller=None, number=0, target=None):
        self.scope, self.caller, self.number = scope, caller, number
        self.home = caller.home if caller else scope  # the scope whose loops are being checked
        self.allowance = caller.allowance if caller else Allowance()
        self.top = caller.top if caller else self
        self.is_in_loop = bool(caller) and caller.is_in_loop  # in one of the home scope's
        self.has_too_many_calls = False  # for the top frame, whether a limit has left a call unfollowed
        self.possible_zeros = {}  # for the top frame, each PossibleZero that's named, by its name
        self.target = target  # the Expr that the call's answer is assigned to, if there's just one
        self.targets = {}  # the same for the node of each value that's assigned in these lines
        self.copies = caller.copies if caller else 1  # of the line that's being translated
        self.stand_ins = {}  # for a parameter, the Expr that's written in its place
        self.compound = set()  # the parameters for which that has parts
        self.callbacks = {}  # for a parameter that's given a function, the Exprs that calling it evaluates

    @contextlib.contextmanager
    def in_loop(self):
        """Each of the home scope's outermost loops has its own allowance."""
        outside = self.allowance, self.is_in_loop
        if not self.is_in_loop and not self.caller:
            self.allowance, self.is_in_loop = Allowance(), True
        yield
        self.allowance, self.is_in_loop = outside

    def call_of(self, scope):
        """The innermost call of a helper that these lines are in."""
        if not scope.parent:
            return None
        frame = self
        while frame.caller and frame.scope is not scope:
            frame = frame.caller
        return frame if frame.caller else None

    def name_of(self, owner, name):
        """Tags a call's local, and a variable that the home scope hides, to tell them from its own."""
        if call := self.call_of(owner):
            return f"{name} {call.number}"
        return name if self.home.owner(name) is owner else f"{name} @{getattr(owner.node, 'lineno', 0)}"

    def is_above_a_loop(self, node):
        """What's below the end of the last loop can't matter to it."""
        return self.caller or node.lineno <= self.scope.last_loop_line

    def helper_for(self, call, inner_names):
        """The helper to follow, if any."""
        if not self.is_above_a_loop(call):
            return None
        helper = followed_helper(self.scope, call)
        if not helper or inner_names.has((receiver_of(call) or call.func).id):
            return None
        if self.copies > MAX_STATEMENTS:
            self.top.has_too_many_calls = True
            return None
        return helper

    def repeated_call(self, helper):
        """If a helper isn't to be followed yet again, the number of a call at which it was."""
        if call := self.call_of(helper):
            return call.number
        if self.allowance.statements <= MAX_STATEMENTS or helper not in self.allowance.first_calls:
            return None
        self.top.has_too_many_calls = True
        return self.allowance.first_calls[helper]

    def enter(self, helper, call, number):
        self.allowance.statements += helper.size * self.copies
        self.allowance.first_calls.setdefault(helper, number)
        return Frame(helper, self, number, self.targets.get(call))

    def is_compound(self, variable):
        owner, name = variable
        call = self.call_of(owner)
        return bool(call) and name in call.compound
