# Reviews

## 2027-01-08, at dda429d
I tried about 200 small scripts on the built program: fees, totals, helpers, shared holders, marks, and
trees on both sides of the limit. I also tried odd encodings and line ends, marks in strings, links, files
that were cut short or named twice, a pipe, and loops with hundreds of branches. 4,367 files from Python
packages gave no panic, and none had too many shared holders. Only a comment was ever a mark, and no mark
made a clean script fail.

### Bugs, worst first
I ran bugs 1 to 5 in Python too, with a tenant who has a space and then one who hasn't. Each time, the
second was billed the first one's 50.

**1. A fee that's set through a name for either of two holders passes as clean.**
```python
invoice = {"parking": {"fee": 0}, "storage": {"fee": 0}}
for t in tenants:
    if t.space:
        line = invoice["parking"]
    else:
        line = invoice["storage"]
    line["fee"] = t.fee
    bill(t, invoice)
```
It should be a leak, by NOTES.md's rule 5. README.md says that `row = template` makes their parts the same,
and this is far below the limit. The program says `0 likely leaks, 0 values carried on purpose`, and exits
with 0. With `invoice["parking"]["fee"] = t.fee` and its twin written in the branches, it finds both leaks.
Plain names for the two holders pass too. So does `row.clear()` through such a name, where another line
sets a fee in one of the holders.

**2. A mark on a holder hides an unmarked fee.**
```python
for t in tenants:
    if t.building:
        row = load(t.building)  # leftover: ok
        row["fee"] = t.base_fee
    if t.space:
        row["fee"] = 50
    bill(t, row)
```
Line 6 should be a leak. README.md and NOTES.md say that a part which leaks by another branch is listed,
and needs its own mark. The program lists only ``accepted: `row` ``, and exits with 0. If line 4 is removed,
or assigns 0, it finds the leak.

**3. A leak from one item of a comprehension to the next passes as clean.**
```python
fee = 0
def amount(t):
    global fee
    if t.space:
        fee = 50
    return t.rent + fee
bills = [amount(t) for t in tenants]
```
It should be a leak, by rule 5, as it is with `for t in tenants: bills.append(amount(t))`. README.md doesn't
list comprehensions among what it can't see. The program lists nothing, and exits with 0. It does the same
for `[self.one(t) for t in tenants]`, where the method sets `self.fee`.

**4. A row that's copied from the last one passes with its fee.**
```python
row = {"fee": 0}
for t in tenants:
    row = row.copy()
    if t.space:
        row["fee"] = 50
    bill(t, row)
```
It should be a leak, by rule 5, and it isn't one of README.md's leaks that look deliberate. The program calls
`row` a running total and `row["fee"]` a remembered previous item, and exits with 0. So it does with
`dict(row, name=t.name)` or `copy.deepcopy(row)`. With the copy at the end of the pass, the fee isn't listed
at all.

**5. Other ways to set a key pass.**
```python
row = {"fee": 0}
for t in tenants:
    if t.space:
        row |= {"fee": 50}
    bill(t, row)
```
It should be a leak, by rule 5, as it is with `row.update({"fee": 50})`. The program calls `row` a running
total, and exits with 0. So it does with `row = {**row, "fee": 50}`. It lists nothing for
`row.setdefault("fee", 50)` on a row that starts empty, or for `setattr(row, "fee", 50)`. README.md names
none of these as a gap.

**6. A running total is called a leak.**
```python
sums = {}
for t in tenants:
    if t.paid:
        sums["rent"] = sums.setdefault("rent", 0) + t.rent
    print(sums)
```
It should be a running total, by SPEC.md, as it is with `sums.get("rent", 0)`. The program says
``likely leak: `sums["rent"]` ``, and exits with 1. Without the `print`, it's a remembered previous item.

**7. A script that's linked into a folder is refused.** With `ln -s ../other/leak.py d/l.py`, `tmp/main d`
should check it, since NOTES.md leaves out only links to folders. It says `d/l.py: access is denied`, advises
changing package.stet, and exits with 2. `tmp/main d/l.py` checks the same file.

### Known gaps, for the owner to decide
README.md or NOTES.md names each of these. I saw each pass a stale fee with exit 0.
- A mark covers the loop's other assignments to its variable. After a marked
  `if t.building: fee = t.building.base_fee`, an unmarked `if t.space: fee = 50` isn't shown. If only the
  second has the mark, the run still fails.
- Setting any key that isn't written out ends every key. So `row.update(t)`, or
  `for k in ("name", "unit"): row[k] = t[k]`, hides `if t.space: row["fee"] = 50` below it. A fee that's set
  by `row[FEE] = 50` isn't seen either.
- A shared row isn't seen if it comes from `forms.get("blank")`, `a if t.vip else b`, a helper that only
  returns it, a class's attribute, a default such as `def make(t, row={})`, or a walk such as
  `while row.next: row = row.next`.
- A fee isn't seen if only a property reads it, or if a method sets it after `with Biller() as b`.
- `fee = look(t, fee)`, where `look` replaces the fee for only some tenants, is called a running total.

## 2027-01-08, a second look, at 7b98672
The code hasn't changed, so the bugs above still stand. I tried about 200 more small scripts, on what that
review left out: calls that aren't followed, subclasses, constructors, tests for the first pass, helpers
that exit, and totals that start again. I also tried a notebook, odd file names, and a folder with its own
ast.py. 10,000 random scripts that mix helpers, parts, marks and exceptions gave no panic or hang. Fifteen
kinds of large script each took under 7 seconds.

### Bugs, worst first
Bugs 1 to 5 pass a stale fee with exit 0. I ran 1, 2, 3 and 5 in Python too, and saw the fee billed again.
Bugs 6 to 9 fail a correct script with exit 1.

**1. A call that isn't followed doesn't read a fee that it might also assign.**
```python
fee = 0
def lines(t):
    global fee
    if t.exempt:
        fee = 0
    yield t.rent + fee
for t in tenants:
    if t.space:
        fee = 50
    bill(t, sum(lines(t)))
```
Line 9 should be a leak, by rule 5. README.md says that such a call "is taken to read all that the script's
function might". The program lists nothing. Without lines 4 and 5, it finds the leak. A decorated helper, a
decorated method with `self.fee`, and a helper that's passed to `rows.apply` hide it in the same way.

**2. A method that a subclass overrides is judged by the base class's lines alone.**
```python
class Biller:
    def look_up(self, t):
        self.fee = 0
    def run(self, tenants):
        for t in tenants:
            self.look_up(t)
            bill(t, self.fee)
class GarageBiller(Biller):
    def look_up(self, t):
        if t.space:
            self.fee = 50
GarageBiller().run(tenants)
```
Line 11 should be a leak, by rule 5. README.md follows the script's own methods on `self`, and doesn't list
overriding as a gap. The program lists nothing. It also misses a leak that's all in the loop,
`if t.space: fee = 50` with `else: self.no_space(t)`, if the base's `no_space` raises `ValueError` and the
subclass's returns.

**3. A helper that's called by another name reads nothing.**
```python
def flat(t):
    return t.rent + fee
amount = flat
for t in tenants:
    if t.space:
        fee = 50
    bill(t, amount(t))
```
Line 6 should be a leak, by rule 5 and the sentence that's quoted in bug 1, which covers "a call by another
name". The program lists nothing. It does the same for `RULES[t.kind](t)` with `RULES = {"flat": flat}`, and
for a `partial`. With `flat(t)`, it finds the leak.

**4. A notebook is passed as clean, without being checked.** Save this as billing.ipynb, and name it on the
command line.
```json
{"cells": [{"cell_type": "code", "execution_count": null, "metadata": {}, "outputs": [], "source":
  ["for t in tenants:\n", "    if t.space:\n", "        fee = 50\n", "    bill(t, fee)"]}],
 "metadata": {}, "nbformat": 4, "nbformat_minor": 4}
```
By rule 6, it should be refused with exit 2, or else its leak should be found. The program says
`Checked 1 script: 0 likely leaks, 0 values carried on purpose.`

**5. A pass that isn't the first is taken for the first.**
```python
fee = 0
for floor in range(5):
    if floor == 1:
        fee = fees[floor]
    bill(floor, fee)
```
Floors 2 to 4 pay floor 1's fee. It should be a leak, by rule 5, as it is with `floor == 2`. The program calls
it a remembered previous item. So it does with `i == 1` under a plain `enumerate`, and with `cars == 1` under
`for cars, t in zip(car_counts, range(10))`, where `cars` counts no passes.

**6. A total that's restarted from a named zero is called a leak.**
```python
ZERO = Decimal("0.00")
for t in tenants:
    if t.new_building:
        total = ZERO
    total += t.rent
    print(total)
```
It should be a running total, by SPEC.md and README.md's "even if it's sometimes started again", as it is
with `total = Decimal("0.00")`. The program says ``likely leak: `total` ``. So it does with `ZERO = 0`.

**7. A total in a `Counter` is called a leak.**
```python
from collections import Counter
sums = Counter()
for t in tenants:
    if t.paid:
        sums.update(rent=t.rent)
    print(sums["rent"])
```
A `Counter`'s `update` adds, so this prints 1000 and then 2000 for two rents of 1000. By SPEC.md, it's never a
leak. The program says ``likely leak: `sums["rent"]` ``. Other objects' `update` is read the same way:
`if t.paid: db.update(t.id, paid=True)` and then `db.commit()` is a leak of `db["paid"]`, which doesn't exist.

**8. A helper that always exits is taken to return.**
```python
import sys
def die(message):
    if quiet:
        sys.exit(1)
    else:
        sys.exit(message)
for t in tenants:
    if t.space:
        fee = 50
    else:
        die("no space")
    bill(t, fee)
```
It should be clean. `fee` is assigned on every path before it's read, and NOTES.md says that a call to a
function "that can only raise or exit ends its path". The program reports a leak whose next pass can't
happen. So it does if `die` exits inside a `with` or a `finally`, or by `return sys.exit(message)`.

**9. A highest that's started along with a lowest is called a leak.**
```python
low = high = None
for t in tenants:
    if low is None:
        low = high = t.rent
    low = min(low, t.rent)
    high = max(high, t.rent)
```
Both should be a best-so-far, by README.md's table. The program calls `low` one, and says
``likely leak: `high` ``.

### Known gaps, for the owner to decide
README.md or NOTES.md allows each of these, and the review above doesn't list them. These pass a stale value
with exit 0:
- A fee isn't seen if only a constructor reads or sets it, as in `bill(Invoice(t))` where `__init__` adds the
  global `fee`. Nor is one that's set by a static or class method that's called on its class, or by `__call__`.
- `Invoice.fee = 50` isn't seen by a read of `self.fee`.
- A row isn't seen as shared after `a = b = {}`, or once it's put in a display, as in `ctx = {"row": row}`.
- `row[-1] = t.name` or `row[:2] = ...` hides `if t.space: row[2] = 50` in a list.
- A mark in a helper, such as on `cell["value"] = v` in `put(cell, v)`, accepts every holder that's passed to
  it. So a mark that's meant for the building accepts the parking fee too. The two `accepted` lines name the
  same `cell["value"]`, and not the calls.
- A letter that's filled in over its own template, `body = body.replace("NAME", t.name)`, gives everyone the
  first tenant's name, and is called a running total.

These fail a correct script:
- A first pass isn't recognized as `if not i`, `if i < 1`, `if 0 == i`, or `if i == 2` under
  `enumerate(rows, start=2)`.
- `parser.error(...)` isn't known to exit.
- A total that's capped under one condition and added to under another is a leak, as in
  `if t.paid: total += t.rent; if total > 1000: total = 1000` and then `if t.space: total += 50`.
