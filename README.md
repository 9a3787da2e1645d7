# Leftover Value Finder

Finds variables in Python scripts that carry one record's value into the next pass of a loop, and
tells accidents apart from deliberate totals and comparisons. Scripts are read with Python's `ast`,
and are never run.

    stet build                      # needs Python 3.11 or later, and a C compiler
    tmp/main examples/billing.py    # takes any number of scripts or folders

```
examples/billing.py:8: likely leak: `parking_fee` in the loop at line 6
  assignment  line 8: parking_fee = tenant.space.fee
  branch      line 7: if tenant.space:
  read        line 9: amount = tenant.rent + parking_fee
  first pass
    line 6: `tenants` gives an item
    line 7: `tenant.space` is true
    line 8: `parking_fee` is assigned
  next pass
    line 6: `tenants` gives an item
    line 7: `tenant.space` is false, which skips the assignment on line 8
    line 9: `parking_fee` is read, and still has the first pass's value
examples/billing.py:12: running total: `total` in the loop at line 6, read on line 12
examples/billing.py:14: best-so-far: `highest` in the loop at line 6, read on line 13
examples/billing.py:17: remembered previous item: `previous` in the loop at line 6, read on line 15
Checked 1 script: 1 likely leak, 3 values carried on purpose.
```

To mend a leak, give the variable its default at the top of the loop's body.

The exit code is 0 for no leaks, 1 for a likely leak, and 2 if anything couldn't be checked. If you
move the program, keep the folder main.foreign beside it.

| It's called a | When it looks like |
|-|-|
| running total | `total += rent`, even if it's sometimes started again |
| best-so-far | `top = max(top, rent)`, or `if rent > top: top = rent` and what's saved with that |
| remembered previous item | `previous = tenant` after the read, or a value that's looked up when a key changes, or set up once |
| likely leak | a value that its own pass uses, where another pass can skip the assignment and still read it |

## What it can't see
- It follows plain names, and not `self.fee` or `invoice["fee"]`.
- It sees what a helper reads if that's defined beside the loop and called from it directly. It
  doesn't see what a helper assigns with `global`, or that a helper never returns.
- It doesn't know how different conditions relate, so a leak's two passes may need data that you
  never have.
- A condition that's repeated in a pass is taken to have the same answer, unless the loop changes
  something in it. That goes for calls such as `len` and `get`, and for those whose names begin with
  `is_`, `has_`, `can_`, `needs_` or `should_`. Any other call, such as `t.parked()`, may answer
  differently each time, and so may a comprehension, an f-string or other elaborate expression.
  That can give a false alarm, which goes away if you keep the answer in a variable.

## How it's checked
**Proved.** Every leak has an assignment, a branch, a read and two passes. A variable whose
assignments were all found to add to it, restart it or reset it isn't called a leak, and one with an
assignment that was found to leak always is. Finding what each assignment does is only tested.

**Checked on every run.** Before a variable is reported, a path to its read that doesn't assign it is
checked step by step against the loop's graph. So are the first pass's path, and a leak's branch.
It's proved that a variable that's assigned on every path of that graph before it's read can't pass
this check.

**Only tested.** Turning Python into that graph, finding every leak, the wording and the exit codes.
test/against_python.py runs random loops in Python itself, with every combination of conditions. It
checks that just the carried values are reported, and that each leak's two passes really happen.
