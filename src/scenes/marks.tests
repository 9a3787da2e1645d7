// What the command prints of a script that has marks.
import server/scenarios { CommandResult, run_command, write_file }
import ../main { with_scripts }

test "a mark accepts a value that's filled forward" with scenarios {
  with_scripts(() => {
    write_file(
      "a.py",
      """
        for row in rows:
            if row.building:
                building = row.building  # leftover: ok
            bill(building, row.unit)

        """,
    )
    stdout = """
      a.py:3: accepted: `building` in the loop at line 1, read on line 4
      Checked 1 script: 0 likely leaks, 1 value carried on purpose.

      """
    expect run_command("a.py") == CommandResult { stdout }
  })
}

test "a mark may give a reason, and leaves other leaks as they were" with scenarios {
  with_scripts(() => {
    write_file(
      "a.py",
      """
        total = 0
        for row in rows:
            if row.space:
                fee = row.space.fee
            bill(row, fee)
            if row.building:
                building = row.building  # leftover: ok blank cells repeat the one above
            print(building)
            total += row.rent

        """,
    )
    stdout = """
      a.py:4: likely leak: `fee` in the loop at line 2
        assignment  line 4: fee = row.space.fee
        branch      line 3: if row.space:
        read        line 5: bill(row, fee)
        first pass
          line 2: `rows` gives an item
          line 3: `row.space` is true
          line 4: `fee` is assigned
        next pass
          line 2: `rows` gives an item
          line 3: `row.space` is false, which skips the assignment on line 4
          line 5: `fee` is read, and still has the first pass's value
      a.py:7: accepted: `building` in the loop at line 2, read on line 8
      a.py:9: running total: `total` in the loop at line 2, read on line 9
      Checked 1 script: 1 likely leak, 2 values carried on purpose.

      """
    expect run_command("a.py") == CommandResult { exit_code: 1, stdout }
  })
}

test "a mark may be in a helper, and after another comment" with scenarios {
  with_scripts(() => {
    write_file(
      "a.py",
      """
        class Reader:
            def look(self, row):
                if row.date:
                    self.out["date"] = row.date  # noqa  # leftover: ok
            def run(self, rows):
                for row in rows:
                    self.look(row)
                    write(self.out)

        """,
    )
    stdout = """
      a.py:4: accepted: `self.out["date"]` in the loop at line 6, read on line 8
      Checked 1 script: 0 likely leaks, 1 value carried on purpose.

      """
    expect run_command("a.py") == CommandResult { stdout }
  })
}

test "a mark accepts all that its line assigns, in its own script alone" with scenarios {
  with_scripts(() => {
    write_file(
      "a.py",
      """
        for row in rows:
            if row.building:
                building, city = row.building, row.city  # leftover: ok
            bill(building, city)

        """.replace("\n", "\r\n"),
    )
    write_file(
      "b.py",
      """
        for t in tenants:
            if t.space:
                fee = 50
            bill(fee)

        """,
    )
    stdout = """
      a.py:3: accepted: `building` in the loop at line 1, read on line 4
      a.py:3: accepted: `city` in the loop at line 1, read on line 4
      b.py:3: likely leak: `fee` in the loop at line 1
        assignment  line 3: fee = 50
        branch      line 2: if t.space:
        read        line 4: bill(fee)
        first pass
          line 1: `tenants` gives an item
          line 2: `t.space` is true
          line 3: `fee` is assigned
        next pass
          line 1: `tenants` gives an item
          line 2: `t.space` is false, which skips the assignment on line 3
          line 4: `fee` is read, and still has the first pass's value
      Checked 2 scripts: 1 likely leak, 2 values carried on purpose.

      """
    expect run_command("a.py b.py") == CommandResult { exit_code: 1, stdout }
  })
}

test "a string or a longer word accepts nothing" with scenarios {
  with_scripts(() => {
    write_file(
      "a.py",
      """
        for t in tenants:
            if t.space:
                note = "# leftover: ok "
            send(note)
        for t in tenants:
            if t.space:
                fee = 50  # leftover: okay
            bill(fee)

        """,
    )
    stdout = """
      a.py:3: likely leak: `note` in the loop at line 1
        assignment  line 3: note = "# leftover: ok "
        branch      line 2: if t.space:
        read        line 4: send(note)
        first pass
          line 1: `tenants` gives an item
          line 2: `t.space` is true
          line 3: `note` is assigned
        next pass
          line 1: `tenants` gives an item
          line 2: `t.space` is false, which skips the assignment on line 3
          line 4: `note` is read, and still has the first pass's value
      a.py:7: likely leak: `fee` in the loop at line 5
        assignment  line 7: fee = 50  # leftover: okay
        branch      line 6: if t.space:
        read        line 8: bill(fee)
        first pass
          line 5: `tenants` gives an item
          line 6: `t.space` is true
          line 7: `fee` is assigned
        next pass
          line 5: `tenants` gives an item
          line 6: `t.space` is false, which skips the assignment on line 7
          line 8: `fee` is read, and still has the first pass's value
      Checked 1 script: 2 likely leaks, 0 values carried on purpose.

      """
    expect run_command("a.py") == CommandResult { exit_code: 1, stdout }
  })
}

test "a mark on any other line does nothing" with scenarios {
  with_scripts(() => {
    write_file(
      "a.py",
      """
        for t in tenants:
            if t.space:  # leftover: ok
                # leftover: ok
                fee = 50
            bill(fee)  # leftover: ok

        """,
    )
    stdout = """
      a.py:4: likely leak: `fee` in the loop at line 1
        assignment  line 4: fee = 50
        branch      line 2: if t.space:  # leftover: ok
        read        line 5: bill(fee)  # leftover: ok
        first pass
          line 1: `tenants` gives an item
          line 2: `t.space` is true
          line 4: `fee` is assigned
        next pass
          line 1: `tenants` gives an item
          line 2: `t.space` is false, which skips the assignment on line 4
          line 5: `fee` is read, and still has the first pass's value
      Checked 1 script: 1 likely leak, 0 values carried on purpose.

      """
    expect run_command("a.py") == CommandResult { exit_code: 1, stdout }
  })
}

test "a mark doesn't rename a total, or report what isn't carried" with scenarios {
  with_scripts(() => {
    write_file(
      "a.py",
      """
        total = 0
        for t in tenants:
            fee = 0  # leftover: ok
            if t.space:
                fee = 50  # leftover: ok
            total += fee  # leftover: ok

        """,
    )
    stdout = """
      a.py:6: running total: `total` in the loop at line 2, read on line 6
      Checked 1 script: 0 likely leaks, 1 value carried on purpose.

      """
    expect run_command("a.py") == CommandResult { stdout }
  })
}

test "each assignment that leaks needs its own mark" with scenarios {
  with_scripts(() => {
    write_file(
      "a.py",
      """
        for row in rows:
            if row.building:
                rate = row.building.rate  # leftover: ok
            elif row.discount:
                rate = row.discount_rate
            bill(row, rate)

        """,
    )
    write_file(
      "b.py",
      """
        for row in rows:
            if row.building:
                rate = row.building.rate  # leftover: ok
            elif row.discount:
                rate = row.discount_rate  # leftover: ok
            bill(row, rate)

        """,
    )
    stdout = """
      a.py:5: likely leak: `rate` in the loop at line 1
        assignment  line 5: rate = row.discount_rate
        branch      line 4: elif row.discount:
        read        line 6: bill(row, rate)
        first pass
          line 1: `rows` gives an item
          line 2: `row.building` is false
          line 4: `row.discount` is true
          line 5: `rate` is assigned
        next pass
          line 1: `rows` gives an item
          line 2: `row.building` is false
          line 4: `row.discount` is false, which skips the assignment on line 5
          line 6: `rate` is read, and still has the first pass's value
      b.py:3: accepted: `rate` in the loop at line 1, read on line 6
      Checked 2 scripts: 1 likely leak, 1 value carried on purpose.

      """
    expect run_command("a.py b.py") == CommandResult { exit_code: 1, stdout }
  })
}

test "a marked holder doesn't accept a fee that another branch sets" with scenarios {
  with_scripts(() => {
    write_file(
      "a.py",
      """
        for t in tenants:
            if t.building:
                row = load(t.building)  # leftover: ok
                row["fee"] = t.base_fee
            elif t.space:
                row["fee"] = 50
            bill(t, row)

        """,
    )
    stdout = """
      a.py:3: accepted: `row` in the loop at line 1, read on line 7
      a.py:6: likely leak: `row["fee"]` in the loop at line 1
        assignment  line 6: row["fee"] = 50
        branch      line 5: elif t.space:
        read        line 7: bill(t, row)
        first pass
          line 1: `tenants` gives an item
          line 2: `t.building` is false
          line 5: `t.space` is true
          line 6: `row["fee"]` is assigned
        next pass
          line 1: `tenants` gives an item
          line 2: `t.building` is false
          line 5: `t.space` is false, which skips the assignment on line 6
          line 7: `row["fee"]` is read, and still has the first pass's value
      Checked 1 script: 1 likely leak, 1 value carried on purpose.

      """
    expect run_command("a.py") == CommandResult { exit_code: 1, stdout }
  })
}
