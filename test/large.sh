#!/bin/sh
# Runs the built program, $PROGRAM, on scripts far larger than anyone writes by hand.
set -eu

# Checks one script, which has leaks, and compares the summary. A third argument is its complaint.
expect_summary() {
  code=0
  "$PROGRAM" "$1" > out 2> err || code=$?
  summary=$(tail -n 1 out)
  if [ $# = 3 ]; then expected="2 leftover: $1: $3"; else expected='1 '; fi
  [ "$code $(cat err)" = "$expected" ] && [ "$summary" = "Checked 1 script: $2 carried on purpose." ] \
    || { echo "$1: exit code $code: $summary"; cat err; exit 1; }
}

# Prints a pattern for each number up to a count, with the number in place of each &.
repeat() { seq "$1" | sed "s/.*/$2/" | tr '|' '\n'; }

repeat 10000 'for t in ts:| if t.space: fee& = 50| total += fee&' > many_loops.py
expect_summary many_loops.py '10,000 likely leaks, 10,000 values'

{ echo 'for t in ts:'; repeat 500 ' if t.has&: fee& = t.fee| total& += fee&'; } > long_loop.py
expect_summary long_loop.py '500 likely leaks, 500 values'

{
  printf 'for t in ts:\n if t.free: fee = 0\n'
  repeat 500 ' elif t.kind == &: fee = t.rent * &'
  echo ' total += fee'
} > long_chain.py
expect_summary long_chain.py '1 likely leak, 1 value'

{
  echo 'for t in ts:'
  repeat 100 ' if t.has&: fee& = t.fee'
  repeat 100 ' if t.has&: total += fee&'
  echo ' bill(fee7)'
} > many_conditions.py
expect_summary many_conditions.py '1 likely leak, 1 value'

{
  printf 'for t in ts:\n if t.free: continue\n'
  repeat 200 ' elif t.rent& > top: top = t.rent&; who = t.name&.title()'
  printf ' if t.space: fee = 50\n bill(who, fee)\n'
} > many_bests.py
expect_summary many_bests.py '1 likely leak, 2 values'

# Prints a helper for each number up to a count, whose body is a pattern with the next one's name
# in place of each @, and then one that has the leak, and a loop that calls the first.
helpers() {
  for n in $(seq "$1"); do
    printf 'def f%s(t):\n %s\n return t\n' "$n" "$(echo "$2" | sed "s/@/f$((n + 1))/g")"
  done
  printf 'def f%s(t):\n global fee, total\n if t.space: fee = t.fee\n total += t.rent\n' $(($1 + 1))
  printf 'for t in ts:\n f1(t)\n bill(fee)\n'
}

helpers 500 '@(t.next)' > deep_helpers.py
expect_summary deep_helpers.py '1 likely leak, 1 value'

helpers 40 '@(t); @(t)' > doubling_helpers.py
expect_summary doubling_helpers.py '1 likely leak, 1 value' 'too many calls to follow'

helpers 40 '@(t); t.more and f1(t); t.again and @(t)' > recursive_helpers.py
expect_summary recursive_helpers.py '1 likely leak, 1 value' 'too many calls to follow'

# The helpers are too deep in `finally` blocks to be followed, so the loop has a leak of its own.
{
  helpers 40 'try: log(t)| finally: @(t)' | tr '|' '\n'
  printf ' if t.pet: due = 25\n bill(due)\n'
} > cleanup_helpers.py
expect_summary cleanup_helpers.py '1 likely leak, 0 values' 'too many calls to follow'

repeat 10000 'for t in ts:| row& = blank&| if t.space: row&.fee = 50| sums[0] += row&.fee' > many_rows.py
expect_summary many_rows.py '10,000 likely leaks, 10,000 values'

{ echo 'for t in ts:'; repeat 500 ' if t.has&: row["fee&"] = t.fee| write(row)'; } > wide_row.py
expect_summary wide_row.py '500 likely leaks, 0 values'

{
  printf 'for t in ts:\n if t.free: row = free\n'
  repeat 100 ' elif t.kind == &: row = blank&'
  printf ' else: row = plain\n if t.space: row.fee = 50\n write(row)\n'
} > many_templates.py
expect_summary many_templates.py '1 likely leak, 0 values'

{
  echo 'class Biller:'
  repeat 400 ' def look&(self, t):|  if t.has&: self.fee& = 1| def show&(self): print(self.fee&)'
  printf ' def run(self):\n  for t in ts:\n'
  repeat 400 '   self.look&(t); self.show&()'
} > many_methods.py
expect_summary many_methods.py '400 likely leaks, 0 values'

# Each function doubles the parts that the first might read.
{
  for n in $(seq 400); do printf 'def f%s(r): return f%s(r.a), f%s(r.b), r.fee\n' "$n" $((n + 1)) $((n + 1)); done
  printf 'for t in ts:\n if t.space: row.a.b.fee = 50\n f1(row)\n'
} > doubling_readers.py
expect_summary doubling_readers.py '1 likely leak, 0 values'

# Prints a loop that picks its row out of a tree by a number of ifs.
picking() {
  printf 'for t in ts:\n row = forms\n'
  repeat "$1" ' if t.has&: row = row["kind&"]'
  printf ' row = row["blank"]\n'
}

{ picking 1000; printf ' if t.space: row.fee = 50\n write(row)\n'; } > deep_tree.py
{ picking 4; printf ' if t.space: row.fee = 50\n write(row)\n'; } >> deep_tree.py
expect_summary deep_tree.py '1 likely leak, 0 values' 'too many shared holders to follow'

# Nothing can be left in these rows, so every field has to be looked at.
{
  picking 12
  repeat 500 ' row.fee& = 0| if t.has&: row.fee& = t.fee'
  printf ' if t.space: due = 50\n write(row, due)\n'
} > wide_tree.py
expect_summary wide_tree.py '1 likely leak, 0 values'

repeat 2000 'for t in ts:| if t.a: lot& = t.a  # leftover: ok| if t.b: fee& = 50| bill(lot&, fee&)' > many_marks.py
expect_summary many_marks.py '2,000 likely leaks, 2,000 values'

{
  printf 'for t in ts:\n if t.free: pass\n'
  repeat 200 ' elif t.kind == &: row = load(&); row.fee = &  # leftover: ok| elif t.has&: row.due = 50'
  echo ' write(row)'
} > marked_rows.py
expect_summary marked_rows.py '1 likely leak, 1 value'

amount='def amount(t):\n global fee\n if t.space: fee = 50\n return fee\n'
{ printf "$amount"; repeat 5000 'bills& = [amount(t) for t in ts if t.has&]'; } > many_comprehensions.py
expect_summary many_comprehensions.py '5,000 likely leaks, 0 values'

{ printf "${amount}bills = [amount(t200)\n"; repeat 200 ' for t& in ts if t&.active'; echo ']'; } > many_fors.py
expect_summary many_fors.py '1 likely leak, 0 values'

{
  printf 'for t in ts:\n if t.space: fee = 50\n'
  repeat 500 ' due& = sum(s.fee + fee for s in t.spaces if s.has&)'
} > many_sums.py
expect_summary many_sums.py '1 likely leak, 0 values'

{
  echo 'for t in ts:'
  repeat 500 ' if t.has&: row = {**row, "fee&": t.fee}| other = row| row = row.copy()'
  echo ' write(row)'
} > many_copies.py
expect_summary many_copies.py '500 likely leaks, 0 values'

{
  repeat 500 'def invoice&(t, row={}, form=blank):| if t.has&: row["fee"] = 50| write(row, form)'
  repeat 500 'for t in ts: invoice&(t)'
} > many_defaults.py
expect_summary many_defaults.py '500 likely leaks, 0 values'

{
  echo 'zero0 = Decimal(0)'
  seq 10000 | awk '{ print "zero" $1 " = zero" $1 - 1 }'
  printf 'for t in ts:\n if t.space: fee = 50\n if t.new: total = zero10000\n total += fee\n'
} > many_zeros.py
expect_summary many_zeros.py '1 likely leak, 1 value'
