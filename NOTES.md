# Notes

## Rules that must always hold
README.md's limits give the known scripts for which today's program falls short of one of these.

1. A variable that's assigned on every path before it's read is never reported, whether the loop or a
   helper that's followed assigns it. Nor is a field or key of something that every pass makes new before
   using it, such as the loop's own record.
2. Every leak names the assignment, the branch that skips it next time, and the read. It comes with two
   passes that follow the script's own branches, and show it.
3. A plain running total is never called a leak, in a helper or out of one. Giving zero a name never turns
   a total into a leak.
4. A fee that's set for only some records, and then read for all, is called a leak, unless a mark accepts it.
5. A script that couldn't be checked in full is never passed as clean, even if it has marks. That includes
   one that a limit cut short, as the limit on shared holders does wherever it could hide a leak. An ordinary
   walk down a tree or a linked list doesn't fail.
6. No script is ever run.
7. Moving a loop's lines into a helper that's followed, or writing the loop as a comprehension, never hides
   a leak. Moving a variable into a field or key, of a holder that's used for nothing else, never changes
   what it's called.
8. Only a comment can be a mark. Adding one never makes a clean script fail, and never hides a leak from an
   unmarked branch.

## Other rules

### What's reported
- A variable is reported only if a later pass can read its value.
- A variable that's always put back to its starting value before the next pass isn't reported.
  That's its last assignment above the loop, or in a helper that's followed there, if every path to the
  loop makes it. So a row or a list that's filled and then made new, as it was above the loop, isn't a total.
- A leak in nested loops, accepted or not, is told for the innermost that assigns something in its
  condition, or else the innermost of all. That includes a followed helper's loops. Separate loops that call
  the same helper each have their own report.
- Loops that are on the same line, as a comprehension's may be, have one report between them for each
  assignment.
- If a leak's value was made by another assignment than the skipped one, a `value from` line names it.

### Leaks and previous items
- Filling a value forward is a leak: `if row.date: date = row.date`, followed by a read of `date`.
  So is `if rate is None: rate = t.rate`. Spelling the fallback out, as in `date = row.date or date`,
  makes it a remembered previous item.
- A lookup that's kept while its key is the same is a leak if another condition can skip it too, and
  it's then read.
- A value that's worked out from the old best or key, as `usage = r.value - prev` is, belongs to its
  own record, and can leak. A plain copy, such as `second = top`, is part of the best-so-far.
- A value that its own pass never reads, such as a heading that's kept for the rows below it, is a
  remembered previous item.

### Totals and zeros
- A total that's never reset is a running total, for each loop that it spans.
- Rounding or converting a variable, or capping it at a fixed limit, doesn't make it a total or a
  best-so-far.
- A balance that one record opens, some change and all print is a leak.
- A balance that's handed from `closing` to `opening` by a plain copy, and built on again, is a running
  total under both names, even if a pass skips the sum. Each sum has to be handed on in its own pass,
  and whatever else sets `opening` has to set `closing` too.
- A call whose name has a capital and whose amount is 0, such as `Money(0, "USD")`, counts as a zero.
- A named zero may be given another name, or be a helper's default. A condition that's only its name, such as
  `if DEBUG:`, can go either way.

### First passes
- `if i == 0` marks the first pass of the loop that counts `i`: by `range`, by `enumerate`, or by
  adding a fixed number to it on every pass and changing it in no other way.
- A sum that an inner loop starts on its first pass is a leak in the outer loop, if it's read after
  the inner one had no items, unless it starts from zero.

### Conditions and exceptions
- Within a pass, a condition keeps its answer until something in it is assigned or has a method
  called. Passing a record to a function, as in `log(t)`, isn't taken to change it.
- A call that reads as a question, such as `t.has_space()`, may answer differently once any part of `t` has
  changed, and in the next pass. A followed one isn't trusted to repeat its answer if it assigns a variable
  that it also reads.
- A condition that neither the loop nor a function can change is a setting, and has the same answer
  in both passes. It isn't one if the loop passes on or takes items from something in it, or changes
  any part of an object that it names, since `self.reader.advance()` may change `self.row`. Nor is
  it one if it names something that's imported, or that another function uses, apart from a helper
  that only this loop's function calls and follows.
- For a flag that's only given True or False, `found == True`, `found is True` and `found != False`
  mean `found`, and their opposites mean `not found`. That goes by what the loop's own function, or
  the script's top level, assigns.
- `a > b` and `a <= b` may both be false, as they are for a spreadsheet's missing number.
- Inside a `try` or a `with suppress(...)`, anything but a name or a literal may raise. A part that the
  loop assigns counts as a name, except that reading it may raise if the loop can remove it.

### Fields and keys
- `-1`, `True` and a helper's parameter aren't keys, even if that parameter is given a literal.
- What hides its keys, such as `row.update(defaults)`, ends no field. `popleft()` ends key 0.
- A key that `update` assigns is reported on the line where its value begins.
- A holder's display, as in `row = {"fee": 0}`, doesn't assign its parts in a loop. But above one it
  gives them their starting values, as do `dict(fee=0)`, the keywords of a class's call, and the
  literals in the body and the `__init__` of the script's own class.
- `"db" not in cache` and `not hasattr(self, "db")` test that part, as `db is None` tests a name.
- A constant that's assigned to a part is no longer known once its holder is used as a whole.
- A part of a comprehension's own name, such as `b.fee` in `for b in bs for t in b.ts`, can be reported.
- A holder's copy of itself may be assigned in a tuple, by `:=`, or by a followed helper's `return`. It ends
  any sharing of that holder, and a deep copy also ends that of those inside it.
- A helper that's given two holders has a report for each. One line that may assign either of two shared
  holders has one report.
- `too many shared holders to follow` errs toward failing. It's said if a loop can skip an assignment to a
  part of anything that the unfollowed holder may be, and then read that. So past the limit, even a
  best-so-far that's kept there, or a leak that's reported anyway, can give exit 2.

### Helpers
- A variable that's passed to a followed helper is read at the call. If that call is a condition, a
  report shows it as a branch, unless the helper returns a literal, a `not`, an `and` or an `or`.
- A followed helper chooses a best by its own lines, and not by README.md's rule for calls.
- A helper or a lambda that's passed to a call, as in `rows.apply(amount)`, is taken to run during it.
- A default is new each time that its `def` runs, unless it shares a holder, as `row=blank` does. From
  another function, that sharing is only seen for a plain name that's assigned no more than once. Where it's
  seen in the `def`'s own scope, a call that isn't followed reads the whole of that holder.
- A helper is followed if it leaves out another's default, and that one assigns a part of it.
- A call that's a statement by itself ends its path if the script's own function or method ends with a `raise`,
  an exit or another such call, and has no `return`, `yield` or decorator. An `async` function doesn't count,
  and nor does a method that raises `NotImplementedError`.
- A comprehension counts as a loop toward the limits on following calls. Outside its loops, a function has
  its own 2,000 statements to follow, and passing those above a loop cuts the script short too.

### Marks
- A part that's assigned in its holder's marked branch needs no mark for being skipped along with that.
  The marked branch is the one that the holder's leak would name.
