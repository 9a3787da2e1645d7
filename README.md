# Leftover Value Finder

Finds variables in Python scripts that carry one record's value into the next pass of a loop, and
tells accidents apart from deliberate totals and comparisons. Scripts are read with Python's `ast`,
and are never run.

    stet build                      # needs Python 3.11 or later, and a C compiler
    tmp/main examples/billing.py    # takes any number of scripts or folders

```
examples/billing.py:8: likely leak: `parking_fee` in the loop at line 6
  assignment  line 8: parking_fee = tenant.space.fee
  branch      line 7: if tenant.space:
  read        line 9: amount = tenant.rent + parking_fee
  first pass
    line 6: `tenants` gives an item
    line 7: `tenant.space` is true
    line 8: `parking_fee` is assigned
  next pass
    line 6: `tenants` gives an item
    line 7: `tenant.space` is false, which skips the assignment on line 8
    line 9: `parking_fee` is read, and still has the first pass's value
examples/billing.py:12: running total: `total` in the loop at line 6, read on line 12
examples/billing.py:14: best-so-far: `highest` in the loop at line 6, read on line 13
examples/billing.py:17: remembered previous item: `previous` in the loop at line 6, read on line 15
Checked 1 script: 1 likely leak, 3 values carried on purpose.
```

To mend a leak, give the variable its default at the top of the loop's body.

The exit code is 0 for no likely leaks, 1 for a likely leak, and 2 if anything couldn't be checked in full.
A notebook can't be checked. If you name a file that ends in .ipynb, in capitals or not, it's refused and isn't
counted, and the run exits with 2. A folder's search leaves notebooks out.
If you move the program, keep the folder main.foreign beside it.

| It's called a | When it looks like |
|-|-|
| running total | `total += rent`, even if it's sometimes started again, or `closing = opening + rent` with `opening = closing` |
| best-so-far | `top = max(top, rent)`, or `if rent > top: top = rent` and what's saved with that. The condition may be kept in a variable first |
| remembered previous item | `previous = tenant` after the read, or a value that's looked up when a key changes, or set up once |
| likely leak | a value that its own pass uses, where another pass can skip the assignment and still read it |

A call in the condition chooses a best-so-far by one rule: its arguments include both the variable
and the very value that then replaces it. So `if better(t, best): best = t` is a best-so-far, and
`if changed(t, fee): fee = t.fee` is a leak. The object in front of a method's dot isn't an argument.

A total may be started again from a named zero, as in `total = ZERO`. A plain name counts as a zero if it's
assigned only once, outside any loop, and to a zero such as `0` or `Decimal("0.00")`. That holds inside functions
too. An imported name isn't known, and nor is a field such as `self.ZERO`, so either can give a false alarm. An
empty list that's filled in place isn't a zero.

## Comprehensions
A list, set or dict comprehension, or a generator expression, is judged as the loop that it spells out, standing
where it's written. Each `for` is a loop at its own line, and each `if` is a branch. Its own names are never
reported. So `[amount(t) for t in tenants]` has a leak if `amount` sets a global fee for only some tenants.

## Accepting a carry that you meant
Put a *mark* on the line that the leak names as its assignment, in a helper or out of one:

```python
for row in rows:
    if row.building:
        building = row.building  # leftover: ok blank cells repeat the one above
    bill(building, row.unit)
```
```
a.py:3: accepted: `building` in the loop at line 1, read on line 4
Checked 1 script: 0 likely leaks, 1 value carried on purpose.
```

An accepted leak doesn't fail the run. A mark is a comment that contains `# leftover: ok`, spelled so, and
then a space or the line's end. A reason may follow it, and another comment may come before it. Text in a
string isn't a mark.

A mark on any other line does nothing, even a later line of the same statement. Totals, bests and previous
items keep their names. Each assignment that leaks needs its own mark. A variable is reported once for each
loop: as a leak at an unmarked assignment if one leaks, and otherwise as accepted.

## Fields and keys
A *part* is a plain name followed by fields and keys, such as `self.row["fee"]`. A key is a literal
string or whole number. Each shorter chain, down to the name, is one of its *holders*. Each part that a
loop assigns is judged as a variable, and is spelled as the reported assignment spells it. If a holder is
itself called a leak, its parts aren't listed for that loop. If it's accepted, the only ones listed are those
that leak by another branch than the marked one, and each of those assignments needs its own mark.

| This | Does this to `row["fee"]` |
|-|-|
| `row["fee"] = 5`, `row.update(fee=5)`, `row.update({"fee": 5})` | assigns it |
| `row = {}`, `row = template.copy()`, `row.clear()`, `del row["fee"]`, `row.pop("fee")` | ends its old value |
| `"fee" in row` | reads nothing. Where it's false, there's no old value |
| `row[k] = 0`, `row.update(defaults)`, `del row[k]`, `row.pop(k)` | ends every key's old value, and isn't reported |
| `row["fee"]`, `row.get("fee")`, a `pop` whose answer is used | reads it |
| `write(row)`, `**row`, `row[k]`, `row.items()`, or any other use of `row` as a whole | reads it |
| `row = row.copy()`, `row = dict(row)`, `row = {**row}`, `row = copy.copy(row)`, `row = copy.deepcopy(row)` | keeps its old value, and reads nothing. `row` isn't listed for it |
| `row = dict(row, fee=5)`, `row = {**row, "fee": 5}` | assigns it as `update` does, and keeps the other keys' values |
| `row = template`, where that name or part lasts from pass to pass | makes it the same part as `template["fee"]`, and reads nothing |

Giving a holder to one of the script's own functions or methods reads only the parts that it might use.

Each line such as `if t.a: row = row["a"]` doubles the holders that `row` may mean. A name that moves on
like that is followed from up to 16 of them, and after that its holder is taken to be new. Any other
assignment is followed from at least as many. If that may hide a leak, the script's findings are still
printed, but the run says `too many shared holders to follow` and exits with 2. It doesn't if the loop only
reads the holder, adds to its parts, or gives them their defaults once it's picked. Nor does it if a plain
name picks from a tree that's all new in every pass.

## Helpers
A helper is one of the script's own functions, called by its plain name. So is a method of one of its
own classes, called on `self` or on a name that's only ever assigned a call of that class, as in
`biller = Biller()`.

A call is followed if its helper assigns with `global` or `nonlocal`, or assigns a part of a holder
that's global, enclosing or passed to it, either itself or through further helpers. The loop is judged
as if the helper's lines stood at the call, and the report quotes them. Its parameters and locals are new
at each call, though a holder that it's given or returns is still the same one. Its `return` ends only
the call.

A default, as in `def invoice(t, row={})`, is the same holder at every call that leaves it out. A parameter
that's only given copies of itself, and is always returned, hands on the row in `row = fill(row, t)`.

These calls aren't followed:
- A call to a helper that only reads, to an inherited method, to a method of any other object, or to a
  function from another file.
- A call by another name, such as a parameter's, or one that's made inside a lambda that has no name,
  except for that lambda's own comprehensions. Nor is a helper that's only passed on, as in `rows.apply(look)`.
- A call to a generator, a decorated function, an `async` function that isn't awaited there, or a
  function whose name is defined or assigned twice.
- A helper's call to itself, directly or through others.
- Further calls to a helper that a loop has followed already, once it has followed 2,000 statements.
  A call that's more than five `finally` blocks deep isn't followed at all. If either limit leaves
  a call unfollowed, the script's findings are still printed, but the run says `too many calls to
  follow` and exits with 2.

Such a call is taken to read all that the script's function might, and to make its answer from that.
What it assigns isn't seen, except that a recursive or a further call ends the old value of whatever
its helper always assigns. Either can hide a leak, or give a false alarm.

## What it can't see
- `row[k] = 0` and `row.update(defaults)` don't show their keys, so they're taken to end the old value
  of every key, and aren't reported themselves. That can hide a leak.
- A loop that resets a row, such as `for k in FIELDS: row[k] = 0`, is taken to be able to run no times,
  which gives a false alarm. `row.clear()` or `row.update(defaults)` is clean.
- It sees a holder shared by `row = template`, in the loop's own function or a helper that's followed,
  and by passing it to a helper. Other ways to share one aren't seen, such as `row = rows[i]`,
  `row = a if vip else b`, the answer of a call that isn't followed, or the inner rows of a shallow copy.
  Nor is the holder that an inner loop walks to, as in `while node.next: node = node.next`, or a default
  that's left out by a call with a `*` or a `**`. That can hide a leak.
- A holder keeps its parts only through the copies of itself that the table lists. One that adds other keys,
  as `{**row, **extras}`, `{**row, k: 0}` and `{"fee": 0, **row}` do, makes a new holder. So does a copy of
  another holder, even if it's handed back, as by `new = row.copy()` and `row = new`. Either can hide a leak,
  and `row` may be called a running total. So can a copy that's returned by a call that isn't followed.
- A copy of a holder that's still shared, as after `row = template`, is a copy of another holder, so it reads
  all that's in it. That can give a false alarm.
- A part that the loop doesn't assign or remove is taken to stay where it is. So the fields of
  `t = heap[0]` are taken to last, even if a function reorders the heap.
- It sees what the script's own helpers read, but not what a property or `locals()` does, or which
  globals any other method reads. That can hide a leak.
- It traces two passes in a row, so it misses a value that no pass could read until a third.
- A helper's own loop is judged alone, without the values that its caller starts it from.
- A value that's loaded once through another variable, as in `if rates is None: f = open(path);
  rates = load(f)`, looks like the first record's, and is called a leak.
- It doesn't know how different conditions relate, or that `if t.spaces` means that a loop over them
  runs. So a leak's two passes may need data that you never have. And a sum that an inner loop starts
  under `if i == 0` may be listed as a total of the outer loop, even where it's always started again.
- A condition that's repeated in a pass is taken to have the same answer, unless the loop changes
  something in it. That goes for calls such as `len`, `get`, `hasattr` and `pd.notna`, and for those
  whose names begin with `is_`, `has_`, `can_`, `needs_` or `should_`. Any other call, such as
  `t.parked()`, may answer differently each time, and so may a `match`, a comprehension or an f-string.
  That can give a false alarm, which goes away if you keep the answer in a variable.
- It doesn't see a condition change through another name for the same object, or within a pass by a
  function such as `reload(t)`. That can hide a leak.

## Leaks that look deliberate
Some leaks have just the same shape as a value that's carried on purpose, so the script can't settle
which is meant. These don't fail the run. Look through the values that are listed as carried on
purpose for any that should belong to one record.

| This, followed by `bill(fee)` | Is called a | Since it looks like |
|-|-|-|
| `if t.space: fee += 50` | running total | a plain total |
| `if t.discount: fee *= 0.9` | running total | compound interest |
| `if t.space: fee = 0; fee += t.fee`, `fee += tax` | running total | a subtotal that's started again |
| `if i == 0: fee = 0`, `fee += s.fee`, in an inner loop with no items | running total | a subtotal that's started again |
| `if t.space: fee = t.fee`, `else: fee += 25` | running total | a streak, where each pass adds or starts over |
| `if t.space: fee = 1`, `elif t.pet: fee += 25` | running total | a count that starts over at 1 |
| `if t.space: fee = 50`, `fee += tax`, with `fee = 50` above the loop | running total | a budget that's refilled |
| `if not fee: fee = t.fee`, `fee += tax` | running total | an opening balance |
| `if t.rent > top: top = t.rent; fee = t.fee` | best-so-far | the top tenant's fee |
| `if differs(t.fee, fee): fee = t.fee` | best-so-far | a call that picks the better of two |
| `if t.free: fee = 0`, `fee = max(fee, t.minimum)` | best-so-far | a highest that's started again |
| `if t.lot != lot: lot = t.lot; fee = t.fee` | remembered previous item | one fee for each lot |
| `if first: fee = t.fee; first = False` | remembered previous item | setup for the first record |
| `if t.space: fee = t.fee; continue` | remembered previous item | a heading, which only later rows read |

A fee that's billed above the line that sets it is also called a remembered previous item.

## How it's checked
Each loop is turned into a graph of its reads, assignments and branches, with those of the helpers
that it follows. A part is a variable in that graph, as a plain name is. The proofs about variables
begin at the graph and end at the findings, before those are put into words.

**Proved.**
- A plain total is never called anything but a running total. That's a variable that the loop only changes
  by lines such as `total += rent` or `total = total + rent`, or sets to 0, `""` or `None`. Some pass has
  to be able to add to it without zeroing it.
- A reported leak is called accepted if a mark was found on the line that it names as its assignment, and
  only then.
- A run that reports a likely leak doesn't exit with 0.
- A run exits with 2 if it fails to read or parse a script, or to look at a file or folder that you named.
  It does the same if it finds that a limit cut a script short.

**Checked on every run.** The search isn't proved, so its paths are checked step by step against the
graph, and the program stops if one is wrong. It's proved that no finding gets around these checks,
and that they guarantee this:
- A variable isn't reported if, on every path before it's read, it's assigned or deleted, or its holder is
  made new or emptied.
- A leak has two passes, even if it's accepted. The first assigns the variable. The second takes the
  branch that's named, which can't lead on to the assignment that's named, and gets to the read without
  assigning it.

**Only tested.**
- Turning Python into the graph, and never running a script. That includes following helpers, spelling out
  comprehensions, and working out which lines read, assign or end a part, and which names share a
  holder.
- That a variable is called the same when it moves into a field or key.
- That a mark hides no other leak. That includes choosing an unmarked assignment to name, and which parts
  are left out when their holder leaks or is accepted.
- Finding the marks, that only a comment is one, and that adding one never makes a clean script fail.
- Noticing that a limit cut a script short, including whether too many shared holders may hide a leak.
- That every carried value is found, and that a leak is called one. A program that reported nothing
  would satisfy the proofs.
- That the two passes don't contradict themselves, and that the first one's value lasts to its end.
- Which steps of those passes are printed, and which of several nested loops they're told for.
- Recognizing a best-so-far, a previous item, a first pass, and any total that isn't plain. That includes
  `total = round(total + rent, 2)`, and one that's restarted another way or kept under two names.
- Which names are zeros.
- Finding every script in a folder, a subfolder that can't be listed, refusing a notebook, the wording,
  and the other exit codes.

Two scripts run random loops in Python itself, with every combination of answers. They check that
carried values are reported and no others, that each leak's two passes really happen, and that a fee
that's used for two records is called a leak. test/against_python.py has inner loops, jumps and
exceptions. test/against_records.py has several variables, totals, flags, and conditions that are
repeated, combined and changed. Neither has a best-so-far or a lookup, so src/findings.tests mixes
those with other everyday patterns whose names are known.

test/against_bills.py runs random billing scripts with helpers, objects and earlier loops. It checks
that the fee is called a leak exactly when one tenant's bill depends on who came before.

test/against_helpers.py moves the lines of random loops into helpers, and checks that the same leaks,
totals and bests are reported, with the same assignment, branch and read.
test/against_comprehensions.py writes random loops as comprehensions, and checks the same.

test/against_parts.py moves the variables of random loops into fields and keys, with and without helpers
and methods, and checks that each is called the same. test/against_rows.py runs random billing scripts
that share, copy, empty, hand on and default a row, and checks its fee as test/against_bills.py does, apart
from the false alarm at a copy of a shared holder.
test/against_trees.py runs ones that pick their row out of a tree, and checks that none with a wrong bill
passes.

test/against_marks.py runs random loops with marks on some lines, and checks that one passes only if each
value that's billed to the next tenant was meant. test/against_zeros.py gives the zero in random loops a
name, and checks that no total turns into a leak.
