# Leftover Value Finder

A tenant was once billed for the previous tenant's parking space, because a script set the fee only when there
was a space. This command finds that kind of mistake in Python scripts. It looks for variables that carry one
record's value into the next pass of a loop, and tells such a *leak* apart from a total or a comparison that's
meant to last. It only reads your scripts, and never runs them.

## Checking a folder of scripts
To build the program, you need Stet, Python 3.11 or later, and a C compiler. Run these from the top of this
project. The second command checks the folder examples, and you can give it any number of your own folders or
scripts instead.

```sh
stet build
tmp/main examples
```
```
examples/billing.py:8: likely leak: `parking_fee` in the loop at line 6
  assignment  line 8: parking_fee = tenant.space.fee
  branch      line 7: if tenant.space:
  read        line 9: amount = tenant.rent + parking_fee
  first pass
    line 6: `tenants` gives an item
    line 7: `tenant.space` is true
    line 8: `parking_fee` is assigned
  next pass
    line 6: `tenants` gives an item
    line 7: `tenant.space` is false, which skips the assignment on line 8
    line 9: `parking_fee` is read, and still has the first pass's value
examples/billing.py:12: running total: `total` in the loop at line 6, read on line 12
examples/billing.py:14: best-so-far: `highest` in the loop at line 6, read on line 13
examples/billing.py:17: remembered previous item: `previous` in the loop at line 6, read on line 15
Checked 1 script: 1 likely leak, 3 values carried on purpose.
```

Each leak names the assignment, the branch that skips it and the read, and then shows two passes in which that
happens. The other three values here are carried on purpose, and need nothing from you.

The exit code is 0 if there's no likely leak, 1 if there is one, and 2 if anything couldn't be checked in full.
A clean run doesn't promise that a script has no leak, since [some can be missed](#limits-that-can-hide-a-leak).

If you move the program, keep the folder main.foreign beside it.

## Mending a leak
Give the variable its default at the top of the loop's body, so that no pass can see an earlier one's value.
This mends examples/billing.py:

```python
for tenant in tenants:
    parking_fee = 0
    if tenant.space:
        parking_fee = tenant.space.fee
```

## Accepting a leak that you meant
Sometimes a value should carry on, as when a spreadsheet's blank cell repeats the one above. To say so, put a
*mark*, which is the comment `# leftover: ok`, on the line that the leak names as its assignment. A reason may
follow it.

```python
for row in rows:
    if row.building:
        building = row.building  # leftover: ok blank cells repeat the one above
    bill(building, row.unit)
```

If you save that as rows.py, then `tmp/main rows.py` still lists the value, but exits with 0:

```
rows.py:3: accepted: `building` in the loop at line 1, read on line 4
Checked 1 script: 0 likely leaks, 1 value carried on purpose.
```

## What's proved, and what's only tested
The program turns each loop into a graph of its reads, assignments and branches, and searches that. The proofs
about variables begin at the graph and end at the findings, before those are put into words. So they don't
show that the graph is true to your script, and most of the [limits](#limits) are places where it isn't.

**These are proved.**
- A plain total is never called anything but a running total. That's a variable that the loop only changes
  by lines such as `total += rent` or `total = total + rent`, or sets to 0, `""` or `None`. Some pass has
  to be able to add to it without zeroing it.
- A reported leak is called accepted if a mark was found on the line that it names as its assignment, and
  only then.
- A run that reports a likely leak doesn't exit with 0.
- A run exits with 2 if it fails to read or parse a script, or to look at a file or folder that you named.
  It does the same if it finds that a limit cut a script short.

**These are checked on every run.** The search isn't proved, so its paths are checked step by step against the
graph, and the program stops if one is wrong. It's proved that no finding gets around these checks, and that
they guarantee two things.
- A variable isn't reported if, on every path before it's read, it's assigned or deleted, or the object that
  holds it is made new or emptied.
- A leak has two passes, even if it's accepted. The first assigns the variable. The second takes the
  branch that's named, which can't lead on to the assignment that's named, and gets to the read without
  assigning it.

**The rest is only tested,** by examples and by thousands of random scripts. Many of those are run in Python
itself, to see what they really bill.
- Only tests show that every carried value is found, and that a leak is called one. A program that reported
  nothing would satisfy the proofs.
- Turning Python into the graph is only tested, and so is never running a script. That includes following
  helpers, spelling out comprehensions, and working out which lines read, assign or end a field or key, which
  names share an object, and which names are zeros.
- Recognizing a best-so-far, a previous item, a first pass and any total that isn't plain is only tested. Such
  a total may be `total = round(total + rent, 2)`, or be restarted another way, or be kept under two names.
- Only tests show that a variable is called the same when it moves into a field or key, that a leak's two
  passes don't contradict themselves, and that the first one's value lasts to its end.
- Finding the marks is only tested. So are the rules that only a comment is one, that adding one never makes a
  clean script fail, and that one hides no other leak. That includes choosing an unmarked assignment to name,
  and which fields and keys are left out when their object leaks or is accepted.
- Noticing that a limit cut a script short is only tested, including whether too many shared objects may hide
  a leak.
- So are finding every script in a folder, a subfolder that can't be listed, refusing a notebook, the other
  exit codes, the wording, which steps of the passes are printed, and which nested loop they're told for.

## The rules in detail

### Which files are checked
A folder is searched for names that end in .py or .pyw, in capitals or not. The search leaves out hidden
folders, site-packages and links to folders. A file that you name is checked whatever it's called, unless it's
a notebook.

### What a value is called
A variable is reported once for each loop, under one of these names.

| It's called a | When it looks like |
|-|-|
| running total | `total += rent`, even if it's sometimes started again, or `closing = opening + rent` with `opening = closing` |
| best-so-far | `top = max(top, rent)`, or `if rent > top: top = rent` and what's saved with that. The condition may be kept in a variable first |
| remembered previous item | `previous = tenant` after the read, or a value that's looked up when a key changes, or set up once |
| likely leak | a value that its own pass uses, where another pass can skip the assignment and still read it |

A call in the condition chooses a best-so-far by one rule: its arguments include both the variable
and the very value that then replaces it. So `if better(t, best): best = t` is a best-so-far, and
`if changed(t, fee): fee = t.fee` is a leak. The object in front of a method's dot isn't an argument.

A total may be started again from a named zero, as in `total = ZERO`. A plain name counts as a zero if it's
assigned only once, outside any loop, and to a zero such as `0` or `Decimal("0.00")`. That holds inside functions
too. An empty list, dict or set isn't a zero if the loop's function fills it in place, by either name. So after
`vips = []`, a loop with `if t.vip: group = vips` and `group.append(t)` has a leak.

### Marks
A mark is a comment that contains `# leftover: ok`, spelled so, and then a space or the line's end. A tab or a
comma won't do. Another comment may come before it, and it may be in a helper. Text in a string isn't a mark.

A mark does nothing on any other line than the leak's assignment, even a later line of the same statement.
Totals, bests and previous items keep their names. Each assignment that leaks needs its own mark. A variable is
reported as a leak at an unmarked assignment if one leaks, and otherwise as accepted.

### Comprehensions
A list, set or dict comprehension, or a generator expression, is judged as the loop that it spells out, standing
where it's written. Each `for` is a loop at its own line, and each `if` is a branch. Its own names are never
reported. So `[amount(t) for t in tenants]` has a leak if `amount` sets a global fee for only some tenants.

### Fields and keys
A *part* is a plain name followed by fields and keys, such as `self.row["fee"]`. A key is a literal
string or whole number. Each shorter chain, down to the name, is one of its *holders*. Each part that a
loop assigns is judged as a variable, and is spelled as the reported assignment spells it. If a holder is
itself called a leak, its parts aren't listed for that loop. If it's accepted, the only ones listed are those
that leak by another branch than the marked one, and each of those assignments needs its own mark.

| This | Does this to `row["fee"]` |
|-|-|
| `row["fee"] = 5`, `row.update(fee=5)`, `row.update({"fee": 5})` | assigns it |
| `row = {}`, `row = template.copy()`, `row.clear()`, `del row["fee"]`, `row.pop("fee")` | ends its old value |
| `"fee" in row` | reads nothing. Where it's false, there's no old value |
| `row[k] = 0`, `row.update(defaults)`, `del row[k]`, `row.pop(k)` | ends every key's old value, and isn't reported |
| `row["fee"]`, `row.get("fee")`, a `pop` whose answer is used | reads it |
| `write(row)`, `**row`, `row[k]`, `row.items()`, or any other use of `row` as a whole | reads it |
| `row = row.copy()`, `row = dict(row)`, `row = {**row}`, `row = copy.copy(row)`, `row = copy.deepcopy(row)` | keeps its old value, and reads nothing. `row` isn't listed for it |
| `row = dict(row, fee=5)`, `row = {**row, "fee": 5}` | assigns it as `update` does, and keeps the other keys' values |
| `row = template`, where that name or part lasts from pass to pass | makes it the same part as `template["fee"]`, and reads nothing |

Giving a holder to one of the script's own functions or methods reads only the parts that it might use.

### Helpers
A *helper* is one of the script's own functions, called by its plain name. So is a method of one of its
own classes, called on `self` or on a name that's only ever assigned a call of that class, as in
`biller = Biller()`.

A call is *followed* if its helper assigns with `global` or `nonlocal`, or assigns a part of a holder
that's global, enclosing or passed to it, either itself or through further helpers. The loop is judged
as if the helper's lines stood at the call, and the report quotes them. Its parameters and locals are new
at each call, though a holder that it's given or returns is still the same one. Its `return` ends only
the call.

A default, as in `def invoice(t, row={})`, is the same holder at every call that leaves it out. A parameter
that's only given copies of itself, and is always returned, hands on the row in `row = fill(row, t)`.

These calls aren't followed:
- A call to a helper that only reads, to a class, to an inherited method, to a method of any other object, or
  to a function from another file.
- A call by another name, such as a parameter's, or one that's made inside a lambda that has no name,
  except for that lambda's own comprehensions. Nor is a helper that's only passed on, as in `rows.apply(look)`.
- A call to a generator, a decorated function, an `async` function that isn't awaited there, or a
  function whose name is defined or assigned twice.
- A helper's call to itself, directly or through others.
- A call that's past one of the [limits on following calls](#limits-that-refuse-a-file).

Such a call reads its arguments. If it calls or passes on a helper by that helper's own name, it also reads what
the helper might read, apart from what the helper might assign as well. Its answer is taken to be made from
those. What it assigns isn't seen, except that a recursive call, or one that's past the 2,000 statements, ends
the old value of whatever its helper always assigns.

## Limits

### Limits that can hide a leak
With any of these, a script can bill a stale value and still exit with 0.

**Some ways to set a key are misread.**
- `row[k] = 0` and `row.update(t)` don't show their keys, so they're taken to end the old value of every key.
  That hides `if t.space: row["fee"] = 50` below them, and so do `for k in ("name", "unit"): row[k] = t[k]`,
  and a list's `row[-1] = t.name` or `row[:2] = ...`. A fee that's set by `row[FEE] = 50` isn't seen.
- A fee isn't seen if it's set by `row.setdefault("fee", 50)` or `setattr(row, "fee", 50)`. With
  `row |= {"fee": 50}`, the row is called a running total.

**Some shared holders are missed.**
- A holder is seen to be shared by `row = template`, in the loop's own function or a helper that's followed,
  and by passing it to a helper. It isn't seen after `row = rows[i]`, `row = forms.get("blank")`,
  `row = a if vip else b`, `a = b = {}` or `ctx = {"row": row}`. Nor is it if it's the answer of a call that
  isn't followed, such as a helper that only returns it, or an inner row of a shallow copy.
- A class's attribute isn't known to be shared by its instances, so a read of `self.fee` doesn't see
  `Invoice.fee = 50`.
- The holder that an inner loop walks to, as in `while row.next: row = row.next`, is taken to be new. So is a
  default that's left out by a call with a `*` or a `**`.
- If a name may mean either of two holders, as after `if t.space: line = parking` and `else: line = storage`,
  then `line["fee"] = t.fee` or `line.clear()` is taken to end the old fee of both.

**Some copies are taken to be new holders.** `row` may then be called a running total.
- A holder keeps its parts only through the copies of itself that the table lists. A bare `deepcopy(row)` or
  `copy(row)`, imported from `copy`, isn't known as a copy.
- A copy that adds other keys, as `{**row, **extras}`, `{**row, k: 0}` and `{"fee": 0, **row}` do, makes a new
  holder. So does one that's returned by a call that isn't followed, and a copy of another holder, even if it's
  handed back, as by `new = row.copy()` and `row = new`.

**Some of what a call reads or assigns is missed.**
- A fee that's set in a call that isn't followed isn't seen. That includes a constructor, `__call__`, a static
  or class method that's called on its class, and a method that's called after `with Biller() as b`.
- A call that isn't followed doesn't read a fee that it might also assign. So a generator, a decorated helper or
  method, or a helper that's passed to `rows.apply` hides the loop's leak if it has `if t.exempt: fee = 0`.
- What a helper reads isn't seen if it's called by another name, as after `amount = flat`, or through
  `RULES[t.kind](t)` or a `partial`.
- What a property, a constructor or `locals()` reads isn't seen, and nor are the globals that a method reads if
  it isn't a helper.
- A method that's called on `self` is judged by its own class's lines, even if a subclass overrides it. If those
  lines always raise, the call is taken to end its path.
- A mark in a helper, such as on `cell["value"] = v` in `put(cell, v)`, accepts every holder that's passed to
  it. Their `accepted` lines all name `cell["value"]`, and not the calls.

**Some passes are missed.**
- Only two passes in a row are traced, so a value is missed if no pass could read it until a third.
- A condition isn't seen to change through another name for the same object, or within a pass by a function
  such as `reload(t)`.
- `if i == 1` is taken to mark the first pass, even where `i` counts from 0. The first name in
  `for cars, t in zip(car_counts, range(10))` is taken to count passes too. A fee that's set under such a test is
  called a remembered previous item.

**Some leaks look deliberate.** They have the same shape as a value that's carried on purpose. So look through
the values that are listed as carried on purpose for any that should belong to one record.

| This, followed by `bill(fee)` | Is called a | Since it looks like |
|-|-|-|
| `if t.space: fee += 50` | running total | a plain total |
| `if t.discount: fee *= 0.9` | running total | compound interest |
| `if t.space: fee = 0; fee += t.fee`, `fee += tax` | running total | a subtotal that's started again |
| `if i == 0: fee = 0`, `fee += s.fee`, in an inner loop with no items | running total | a subtotal that's started again |
| `if t.space: fee = t.fee`, `else: fee += 25` | running total | a streak, where each pass adds or starts over |
| `if t.space: fee = 1`, `elif t.pet: fee += 25` | running total | a count that starts over at 1 |
| `if t.space: fee = 50`, `fee += tax`, with `fee = 50` above the loop | running total | a budget that's refilled |
| `if not fee: fee = t.fee`, `fee += tax` | running total | an opening balance |
| `fee = look(t, fee)`, where `look` replaces the fee for only some tenants | running total | a function that adds to it |
| `if t.rent > top: top = t.rent; fee = t.fee` | best-so-far | the top tenant's fee |
| `if differs(t.fee, fee): fee = t.fee` | best-so-far | a call that picks the better of two |
| `if t.free: fee = 0`, `fee = max(fee, t.minimum)` | best-so-far | a highest that's started again |
| `if t.lot != lot: lot = t.lot; fee = t.fee` | remembered previous item | one fee for each lot |
| `if first: fee = t.fee; first = False` | remembered previous item | setup for the first record |
| `if t.space: fee = t.fee; continue` | remembered previous item | a heading, which only later rows read |

A fee that's billed above the line that sets it is also called a remembered previous item. A letter that's filled
in over its own template, as by `body = body.replace("NAME", t.name)`, is called a running total.

### Limits that can give a false alarm
With any of these, a correct script can be given a likely leak. You can accept it with a mark.

**Some values that are carried on purpose aren't recognized.**
- An imported name isn't known to be a zero, and nor is a field such as `self.ZERO`.
- `sums["rent"] = sums.setdefault("rent", 0) + t.rent` isn't known as a total, though it is with `get`.
- A total that's capped under one condition and added to under another is called a leak. An example is
  `if total > 1000: total = 1000` inside an `if t.paid:` that adds to it, and then `if t.space: total += 50`.
- A highest that's started along with a lowest, as by `if low is None: low = high = t.rent`, is called a leak.
- A first pass isn't recognized as `if not i`, `if i < 1` or `if 0 == i`, or as `if i == 2` under
  `enumerate(rows, start=2)`.
- A value that's loaded once through another variable, as in `if rates is None: f = open(path);
  rates = load(f)`, looks like the first record's.

**Some paths that can't happen are taken to be possible.**
- A helper that can only exit doesn't always end its path. It's taken to return if it exits in both arms of an
  `if`, inside a `with` or a `finally`, or by `return sys.exit(message)`, or if it's called within an expression.
  `parser.error(...)` isn't known to exit either.
- The program doesn't know how different conditions relate, or that `if t.spaces` means that a loop over them
  runs. So a leak's two passes may need data that you never have. And a sum that an inner loop starts
  under `if i == 0` may be listed as a total of the outer loop, even where it's always started again.
- A condition that's repeated in a pass is taken to have the same answer, unless the loop changes
  something in it. That goes for calls such as `len`, `get`, `hasattr` and `pd.notna`, and for those
  whose names begin with `is_`, `has_`, `can_`, `needs_` or `should_`. Any other call, such as
  `t.parked()`, may answer differently each time, and so may a `match`, a comprehension or an f-string.
  The false alarm goes away if you keep the answer in a variable.
- A loop that resets a row, such as `for k in FIELDS: row[k] = 0` or `for k in row: row[k] = 0`, is taken to be
  able to run no times. `row.clear()` or `row.update(defaults)` is clean.

**Some of what a line does to a value is misread.**
- A reset isn't seen if it's made in a call that isn't followed.
- A helper's own loop is judged alone, without the values that its caller starts it from.
- Any `update` that isn't the script's own is taken to be a dict's. So a `Counter`'s
  `if t.paid: sums.update(rent=t.rent)` is called a leak, though it adds. So is
  `if t.paid: db.update(t.id, paid=True)`, if `db.commit()` follows.
- A copy of a holder that's still shared, as after `row = template`, is a copy of another holder, so it reads
  all that's in it.
- A part that the loop doesn't assign or remove is taken to stay where it is. So the fields of
  `t = heap[0]` are taken to last, even if a function reorders the heap.

### Limits that refuse a file
In each of these cases the program says what's wrong, goes on to the other scripts, and exits with 2.
- A notebook can't be checked. If you name a file that ends in .ipynb, in capitals or not, it's refused and isn't
  counted. A folder's search leaves notebooks out, and says nothing of them.
- A folder with no scripts in it is an error.
- A link in a folder to a script outside that folder is refused with `access is denied`. Name the link itself to
  have it checked.
- A script with more than about 120 levels of nesting is refused. A chain of `elif` or of arithmetic counts as
  one level.
- Once a loop has followed 2,000 statements, it follows no further calls to a helper that it has followed
  already. A call that's more than five `finally` blocks deep isn't followed at all. If either limit leaves a call
  unfollowed, the script's findings are still printed, but the run says `too many calls to follow`.
- Each line such as `if t.a: row = row["a"]` doubles the holders that `row` may mean. A name that moves on
  like that is followed from up to 16 of them, and after that its holder is taken to be new. Any other
  assignment is followed from at least as many. If that may hide a leak, the script's findings are still
  printed, but the run says `too many shared holders to follow`. It doesn't if the loop only reads the holder,
  adds to its parts, or gives them their defaults once it's picked. Nor does it if a plain name picks from a
  tree that's all new in every pass.
