// What the command prints of plain variables: leaks, totals, bests and previous items.
import server/scenarios { CommandResult, run_command, write_file }
import ../main { with_scripts }

test "an exception can skip the assignment" with scenarios {
  with_scripts(() => {
    write_file(
      "a.py",
      """
        for t in tenants:
            try:
                fee = fees[t.unit]
            except KeyError:
                pass
            bill(t, fee)

        """,
    )
    stdout = """
      a.py:3: likely leak: `fee` in the loop at line 1
        assignment  line 3: fee = fees[t.unit]
        branch      line 3: fee = fees[t.unit]
        read        line 6: bill(t, fee)
        first pass
          line 1: `tenants` gives an item
          line 3: `fee` is assigned
        next pass
          line 1: `tenants` gives an item
          line 3: `fees[t.unit]` raises an exception, which skips the assignment on line 3
          line 4: `KeyError` catches it
          line 6: `fee` is read, and still has the first pass's value
      Checked 1 script: 1 likely leak, 0 values carried on purpose.

      """
    expect run_command("a.py") == CommandResult { exit_code: 1, stdout }
  })
}

test "a leak names the line that its value came from" with scenarios {
  with_scripts(() => {
    write_file(
      "a.py",
      """
        for t in tenants:
            if t.space:
                fee = 50
            bill(t, fee)
            fee = t.pet_fee
            bill(t, fee)

        """,
    )
    stdout = """
      a.py:3: likely leak: `fee` in the loop at line 1
        assignment  line 3: fee = 50
        branch      line 2: if t.space:
        read        line 4: bill(t, fee)
        value from  line 5: fee = t.pet_fee
        first pass
          line 1: `tenants` gives an item
          line 5: `fee` is assigned
        next pass
          line 1: `tenants` gives an item
          line 2: `t.space` is false, which skips the assignment on line 3
          line 4: `fee` is read, and still has the first pass's value
      Checked 1 script: 1 likely leak, 0 values carried on purpose.

      """
    expect run_command("a.py") == CommandResult { exit_code: 1, stdout }
  })
}

test "nested loops tell a leak once, and a total for each of them" with scenarios {
  with_scripts(() => {
    write_file(
      "a.py",
      """
        for b in buildings:
            for t in b.tenants:
                if t.space:
                    fee = 50
                total += fee

        """,
    )
    stdout = """
      a.py:5: running total: `total` in the loop at line 1, read on line 5
      a.py:4: likely leak: `fee` in the loop at line 2
        assignment  line 4: fee = 50
        branch      line 3: if t.space:
        read        line 5: total += fee
        first pass
          line 2: `b.tenants` gives an item
          line 3: `t.space` is true
          line 4: `fee` is assigned
        next pass
          line 2: `b.tenants` gives an item
          line 3: `t.space` is false, which skips the assignment on line 4
          line 5: `fee` is read, and still has the first pass's value
      a.py:5: running total: `total` in the loop at line 2, read on line 5
      Checked 1 script: 1 likely leak, 2 values carried on purpose.

      """
    expect run_command("a.py") == CommandResult { exit_code: 1, stdout }
  })
}

test "a tenant with no spaces doesn't start an inner loop's total again" with scenarios {
  with_scripts(() => {
    write_file(
      "a.py",
      """
        for t in tenants:
            for i, s in enumerate(t.spaces):
                if i == 0:
                    fee = s.fee
                else:
                    fee += s.fee
            bill(t, fee)
        """,
    )
    stdout = """
      a.py:4: likely leak: `fee` in the loop at line 1
        assignment  line 4: fee = s.fee
        branch      line 2: for i, s in enumerate(t.spaces):
        read        line 7: bill(t, fee)
        first pass
          line 1: `tenants` gives an item
          line 2: `enumerate(t.spaces)` gives an item
          line 3: `i == 0` is true
          line 4: `fee` is assigned
        next pass
          line 1: `tenants` gives an item
          line 2: `enumerate(t.spaces)` has no items left, which skips the assignment on line 4
          line 7: `fee` is read, and still has the first pass's value
      a.py:6: running total: `fee` in the loop at line 2, read on line 6
      Checked 1 script: 1 likely leak, 1 value carried on purpose.

      """
    expect run_command("a.py") == CommandResult { exit_code: 1, stdout }
  })
}

test "a balance that's handed from closing to opening is a total under both names" with scenarios {
  with_scripts(() => {
    write_file(
      "a.py",
      """
        opening = closing = 0
        for m in months:
            if m.entries:
                closing = opening + m.charges - m.payments
            print(m, opening, closing)
            opening = closing
        """,
    )
    stdout = """
      a.py:4: running total: `closing` in the loop at line 2, read on line 5
      a.py:6: running total: `opening` in the loop at line 2, read on line 4
      Checked 1 script: 0 likely leaks, 2 values carried on purpose.

      """
    expect run_command("a.py") == CommandResult { stdout }
  })
}

test "a total may be started again from a named zero" with scenarios {
  with_scripts(() => {
    write_file(
      "a.py",
      """
        ZERO = Decimal("0.00")
        def report(tenants):
            for t in tenants:
                if t.new_building:
                    total = ZERO
                total += t.rent
                print(total)

        """,
    )
    write_file(
      "b.py",
      """
        base = 0
        base = ask()
        for t in tenants:
            if t.space:
                fee = base
            fee += t.rent
            bill(t, fee)

        """,
    )
    stdout = """
      a.py:6: running total: `total` in the loop at line 3, read on line 6
      b.py:5: likely leak: `fee` in the loop at line 3
        assignment  line 5: fee = base
        branch      line 4: if t.space:
        read        line 6: fee += t.rent
        first pass
          line 3: `tenants` gives an item
          line 4: `t.space` is true
          line 5: `fee` is assigned
          line 6: `fee` is assigned
        next pass
          line 3: `tenants` gives an item
          line 4: `t.space` is false, which skips the assignment on line 5
          line 6: `fee` is read, and still has the first pass's value
      Checked 2 scripts: 1 likely leak, 1 value carried on purpose.

      """
    expect run_command("a.py b.py") == CommandResult { exit_code: 1, stdout }
  })
}

test "a default may be a zero, but a list that's filled in place isn't one" with scenarios {
  with_scripts(() => {
    write_file(
      "default.py",
      """
        ZERO = Decimal("0.00")
        def restart(start=ZERO):
            global total
            total = start
        for t in tenants:
            if t.new_building:
                restart()
            total += t.rent

        """,
    )
    write_file(
      "vips.py",
      """
        vips = []
        for t in tenants:
            if t.vip:
                group = vips
            group.append(t)

        """,
    )
    stdout = """
      default.py:8: running total: `total` in the loop at line 5, read on line 8
      vips.py:4: likely leak: `group` in the loop at line 2
        assignment  line 4: group = vips
        branch      line 3: if t.vip:
        read        line 5: group.append(t)
        first pass
          line 2: `tenants` gives an item
          line 3: `t.vip` is true
          line 4: `group` is assigned
        next pass
          line 2: `tenants` gives an item
          line 3: `t.vip` is false, which skips the assignment on line 4
          line 5: `group` is read, and still has the first pass's value
      Checked 2 scripts: 1 likely leak, 1 value carried on purpose.

      """
    expect run_command("default.py vips.py") == CommandResult { exit_code: 1, stdout }
  })
}

test "a best may be chosen by a saved condition, or by a call" with scenarios {
  with_scripts(() => {
    write_file(
      "saved.py",
      """
        best = None
        for t in tenants:
            owes_more = best is None or t.owed > best.owed
            if owes_more:
                best = t
            print(best.name)
        """,
    )
    write_file(
      "call.py",
      """
        best = None
        for t in tenants:
            if better(t, best):
                best = t
            print(best.name)
        """,
    )
    stdout = """
      saved.py:5: best-so-far: `best` in the loop at line 2, read on line 3
      call.py:4: best-so-far: `best` in the loop at line 2, read on line 3
      Checked 2 scripts: 0 likely leaks, 2 values carried on purpose.

      """
    expect run_command("saved.py call.py") == CommandResult { stdout }
  })
}

test "a while loop's counter and a flag that's compared with True aren't leaks" with scenarios {
  with_scripts(() => {
    write_file(
      "header.py",
      """
        i = 0
        while i < len(rows):
            if i == 0:
                header = rows[i]
            save(header, rows[i])
            i += 1
        """,
    )
    write_file(
      "found.py",
      """
        for t in tenants:
            found = False
            for s in spaces:
                if s.tenant == t.id:
                    fee = s.fee
                    found = True
            if found == True:
                bill(t, fee)
        """,
    )
    stdout = """
      header.py:4: remembered previous item: `header` in the loop at line 2, read on line 5
      header.py:6: running total: `i` in the loop at line 2, read on line 2
      Checked 2 scripts: 0 likely leaks, 2 values carried on purpose.

      """
    expect run_command("header.py found.py") == CommandResult { stdout }
  })
}

test "a path that can't be taken, or a key that may be reset, is no leak" with scenarios {
  with_scripts(() => {
    write_file(
      "stop.py",
      """
        def stop(why):
            raise SystemExit(why)
        for t in tenants:
            if t.space:
                fee = 50
            else:
                stop("no space")
            bill(t, fee)

        """,
    )
    write_file(
      "setting.py",
      """
        for t in tenants:
            if monthly:
                fee = t.fee
            bill(t, fee)

        """,
    )
    write_file(
      "question.py",
      """
        for t in tenants:
            if t.has_space():
                fee = 50
            if t.has_space():
                bill(t, fee)

        """,
    )
    write_file(
      "key.py",
      """
        def reset(row, key):
            row[key] = 0
        for t in tenants:
            reset(row, "fee")
            if t.space:
                row["fee"] = 50
            bill(t, row)

        """,
    )
    stdout = "Checked 4 scripts: 0 likely leaks, 0 values carried on purpose.\n"
    expect run_command("stop.py setting.py question.py key.py") == CommandResult { stdout }
  })
}
