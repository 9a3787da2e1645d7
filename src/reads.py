"""Works out what the script's own functions may read during a call, whether it runs them or is passed them."""
import ast

from callees import loans, passed_by
from calls import receiver_of
from effects import variables_used
from stet import Borrower, Expr, Form
from trees import expressions_in, moved


def reads_during(site, is_followed):
    """A helper that's passed to a call, as in `rows.apply(amount)`, is taken to run during that call."""
    translator, call = site.translator, site.node
    if not translator.frame.is_in_loop:
        return []
    reads = [read for part in expressions_in(call) for read in reads_if_run(site, part, is_followed)]
    if not site.inner.has(getattr(receiver_of(call) or call.func, "id", None)):
        for each, parameters in loans(translator.scope, call).items():
            usage = translator.script.usages.of_locals(parameters)
            reads.append(lent(site, site.values[each], usage, is_followed, each is receiver_of(call)))
    return reads


def reads_if_run(site, node, is_followed=False):
    """What's read if a part of a call names a function or a method, and that runs."""
    translator, frame = site.translator, site.translator.frame
    name = node.value if isinstance(node, ast.Attribute) else node
    if not isinstance(name, ast.Name) or not frame.is_in_loop or site.inner.has(name.id):
        return []
    owner = frame.call_of(frame.scope.owner(name.id))
    if owner and name is node and name.id in owner.callbacks:
        return [moved(each, site.span) if isinstance(each.form, Form.lent) else each
                for each in owner.callbacks[name.id]]
    read = translator.script.read_by(tuple(passed_by(frame.scope, node)), is_followed)
    usages = translator.script.usages
    return [lent(site, translator.variable(site.node, *variable), usages.of_outer(variable, readers), is_followed)
            for variable, readers in read.items() if variable in variables_used(frame.home)]


def lent(site, holder, usage, is_followed, is_receiver=False):
    borrower = Borrower.followed if is_followed else Borrower.method if is_receiver else Borrower.function
    return Expr(site.span, Form.lent(holder, usage, borrower))
