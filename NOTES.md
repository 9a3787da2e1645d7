# Notes

## Open questions
- Is filling a value forward on purpose a leak? `if row.date: date = row.date`, followed by a read
  of `date`, has the same shape as the parking fee. It's called a likely leak, since a false alarm
  costs less than a wrong bill.
- Does "variable" include `self.fee` or `invoice["fee"]`? It's taken to mean a plain name.

## Rules that must always hold
1. A variable that's assigned on every path before it's read is never reported.
2. Every leak names the assignment, the branch that skips it next time, and the read.
3. Every leak comes with two passes that follow the script's own branches, and show it.
4. A plain running total is never called a leak.
5. A fee that's set for only some records, and then read for all, is always called a leak.
6. A script that couldn't be checked is never passed as clean, and no script is ever run.
