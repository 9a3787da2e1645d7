# Reviews

## 2027-01-08, at dda429d
I tried about 200 small scripts on the built program: fees, totals, helpers, shared holders, marks, and
trees on both sides of the limit. I also tried odd encodings and line ends, marks in strings, links, files
that were cut short or named twice, a pipe, and loops with hundreds of branches. 4,367 files from Python
packages gave no panic, and none had too many shared holders. Only a comment was ever a mark, and no mark
made a clean script fail.

### Bugs, worst first
I ran bugs 1 to 5 in Python too, with a tenant who has a space and then one who hasn't. Each time, the
second was billed the first one's 50.

**1. A fee that's set through a name for either of two holders passes as clean.**
```python
invoice = {"parking": {"fee": 0}, "storage": {"fee": 0}}
for t in tenants:
    if t.space:
        line = invoice["parking"]
    else:
        line = invoice["storage"]
    line["fee"] = t.fee
    bill(t, invoice)
```
It should be a leak, by NOTES.md's rule 5. README.md says that `row = template` makes their parts the same,
and this is far below the limit. The program says `0 likely leaks, 0 values carried on purpose`, and exits
with 0. With `invoice["parking"]["fee"] = t.fee` and its twin written in the branches, it finds both leaks.
Plain names for the two holders pass too. So does `row.clear()` through such a name, where another line
sets a fee in one of the holders.

**2. A mark on a holder hides an unmarked fee.**
```python
for t in tenants:
    if t.building:
        row = load(t.building)  # leftover: ok
        row["fee"] = t.base_fee
    if t.space:
        row["fee"] = 50
    bill(t, row)
```
Line 6 should be a leak. README.md and NOTES.md say that a part which leaks by another branch is listed,
and needs its own mark. The program lists only ``accepted: `row` ``, and exits with 0. If line 4 is removed,
or assigns 0, it finds the leak.

**3. A leak from one item of a comprehension to the next passes as clean.**
```python
fee = 0
def amount(t):
    global fee
    if t.space:
        fee = 50
    return t.rent + fee
bills = [amount(t) for t in tenants]
```
It should be a leak, by rule 5, as it is with `for t in tenants: bills.append(amount(t))`. README.md doesn't
list comprehensions among what it can't see. The program lists nothing, and exits with 0. It does the same
for `[self.one(t) for t in tenants]`, where the method sets `self.fee`.

**4. A row that's copied from the last one passes with its fee.**
```python
row = {"fee": 0}
for t in tenants:
    row = row.copy()
    if t.space:
        row["fee"] = 50
    bill(t, row)
```
It should be a leak, by rule 5, and it isn't one of README.md's leaks that look deliberate. The program calls
`row` a running total and `row["fee"]` a remembered previous item, and exits with 0. So it does with
`dict(row, name=t.name)` or `copy.deepcopy(row)`. With the copy at the end of the pass, the fee isn't listed
at all.

**5. Other ways to set a key pass.**
```python
row = {"fee": 0}
for t in tenants:
    if t.space:
        row |= {"fee": 50}
    bill(t, row)
```
It should be a leak, by rule 5, as it is with `row.update({"fee": 50})`. The program calls `row` a running
total, and exits with 0. So it does with `row = {**row, "fee": 50}`. It lists nothing for
`row.setdefault("fee", 50)` on a row that starts empty, or for `setattr(row, "fee", 50)`. README.md names
none of these as a gap.

**6. A running total is called a leak.**
```python
sums = {}
for t in tenants:
    if t.paid:
        sums["rent"] = sums.setdefault("rent", 0) + t.rent
    print(sums)
```
It should be a running total, by SPEC.md, as it is with `sums.get("rent", 0)`. The program says
``likely leak: `sums["rent"]` ``, and exits with 1. Without the `print`, it's a remembered previous item.

**7. A script that's linked into a folder is refused.** With `ln -s ../other/leak.py d/l.py`, `tmp/main d`
should check it, since NOTES.md leaves out only links to folders. It says `d/l.py: access is denied`, advises
changing package.stet, and exits with 2. `tmp/main d/l.py` checks the same file.

### Known gaps, for the owner to decide
README.md or NOTES.md names each of these. I saw each pass a stale fee with exit 0.
- A mark covers the loop's other assignments to its variable. After a marked
  `if t.building: fee = t.building.base_fee`, an unmarked `if t.space: fee = 50` isn't shown. If only the
  second has the mark, the run still fails.
- Setting any key that isn't written out ends every key. So `row.update(t)`, or
  `for k in ("name", "unit"): row[k] = t[k]`, hides `if t.space: row["fee"] = 50` below it. A fee that's set
  by `row[FEE] = 50` isn't seen either.
- A shared row isn't seen if it comes from `forms.get("blank")`, `a if t.vip else b`, a helper that only
  returns it, a class's attribute, a default such as `def make(t, row={})`, or a walk such as
  `while row.next: row = row.next`.
- A fee isn't seen if only a property reads it, or if a method sets it after `with Biller() as b`.
- `fee = look(t, fee)`, where `look` replaces the fee for only some tenants, is called a running total.
