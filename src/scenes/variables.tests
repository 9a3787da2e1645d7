// What the command prints of plain variables: leaks, totals, bests and previous items.
import server/scenarios { CommandResult, run_command, write_file }
import ../main { with_scripts }

test "a tenant with no spaces doesn't start an inner loop's total again" with scenarios {
  with_scripts(() => {
    write_file(
      "a.py",
      """
        for t in tenants:
            for i, s in enumerate(t.spaces):
                if i == 0:
                    fee = s.fee
                else:
                    fee += s.fee
            bill(t, fee)
        """,
    )
    stdout = """
      a.py:4: likely leak: `fee` in the loop at line 1
        assignment  line 4: fee = s.fee
        branch      line 2: for i, s in enumerate(t.spaces):
        read        line 7: bill(t, fee)
        first pass
          line 1: `tenants` gives an item
          line 2: `enumerate(t.spaces)` gives an item
          line 3: `i == 0` is true
          line 4: `fee` is assigned
        next pass
          line 1: `tenants` gives an item
          line 2: `enumerate(t.spaces)` has no items left, which skips the assignment on line 4
          line 7: `fee` is read, and still has the first pass's value
      a.py:6: running total: `fee` in the loop at line 2, read on line 6
      Checked 1 script: 1 likely leak, 1 value carried on purpose.

      """
    expect run_command("a.py") == CommandResult { exit_code: 1, stdout }
  })
}

test "a balance that's handed from closing to opening is a total under both names" with scenarios {
  with_scripts(() => {
    write_file(
      "a.py",
      """
        opening = closing = 0
        for m in months:
            if m.entries:
                closing = opening + m.charges - m.payments
            print(m, opening, closing)
            opening = closing
        """,
    )
    stdout = """
      a.py:4: running total: `closing` in the loop at line 2, read on line 5
      a.py:6: running total: `opening` in the loop at line 2, read on line 4
      Checked 1 script: 0 likely leaks, 2 values carried on purpose.

      """
    expect run_command("a.py") == CommandResult { stdout }
  })
}

test "a total may be started again from a named zero" with scenarios {
  with_scripts(() => {
    write_file(
      "a.py",
      """
        ZERO = Decimal("0.00")
        def report(tenants):
            for t in tenants:
                if t.new_building:
                    total = ZERO
                total += t.rent
                print(total)

        """,
    )
    write_file(
      "b.py",
      """
        base = 0
        base = ask()
        for t in tenants:
            if t.space:
                fee = base
            fee += t.rent
            bill(t, fee)

        """,
    )
    stdout = """
      a.py:6: running total: `total` in the loop at line 3, read on line 6
      b.py:5: likely leak: `fee` in the loop at line 3
        assignment  line 5: fee = base
        branch      line 4: if t.space:
        read        line 6: fee += t.rent
        first pass
          line 3: `tenants` gives an item
          line 4: `t.space` is true
          line 5: `fee` is assigned
          line 6: `fee` is assigned
        next pass
          line 3: `tenants` gives an item
          line 4: `t.space` is false, which skips the assignment on line 5
          line 6: `fee` is read, and still has the first pass's value
      Checked 2 scripts: 1 likely leak, 1 value carried on purpose.

      """
    expect run_command("a.py b.py") == CommandResult { exit_code: 1, stdout }
  })
}

test "a best may be chosen by a saved condition, or by a call" with scenarios {
  with_scripts(() => {
    write_file(
      "saved.py",
      """
        best = None
        for t in tenants:
            owes_more = best is None or t.owed > best.owed
            if owes_more:
                best = t
            print(best.name)
        """,
    )
    write_file(
      "call.py",
      """
        best = None
        for t in tenants:
            if better(t, best):
                best = t
            print(best.name)
        """,
    )
    stdout = """
      saved.py:5: best-so-far: `best` in the loop at line 2, read on line 3
      call.py:4: best-so-far: `best` in the loop at line 2, read on line 3
      Checked 2 scripts: 0 likely leaks, 2 values carried on purpose.

      """
    expect run_command("saved.py call.py") == CommandResult { stdout }
  })
}

test "a while loop's counter and a flag that's compared with True aren't leaks" with scenarios {
  with_scripts(() => {
    write_file(
      "header.py",
      """
        i = 0
        while i < len(rows):
            if i == 0:
                header = rows[i]
            save(header, rows[i])
            i += 1
        """,
    )
    write_file(
      "found.py",
      """
        for t in tenants:
            found = False
            for s in spaces:
                if s.tenant == t.id:
                    fee = s.fee
                    found = True
            if found == True:
                bill(t, fee)
        """,
    )
    stdout = """
      header.py:4: remembered previous item: `header` in the loop at line 2, read on line 5
      header.py:6: running total: `i` in the loop at line 2, read on line 2
      Checked 2 scripts: 0 likely leaks, 2 values carried on purpose.

      """
    expect run_command("header.py found.py") == CommandResult { stdout }
  })
}
