// What the command prints of fields and keys, and of holders that are shared or copied.
import server/scenarios { CommandResult, run_command, write_file }
import ../main { with_scripts }

test "a field or a key may be carried on purpose" with scenarios {
  with_scripts(() => {
    write_file(
      "a.py",
      """
        def run(self, tenants):
            for t in tenants:
                self.totals["rent"] += t.rent
                if t.rent > self.top:
                    self.top = t.rent
                if last[0] != t.building:
                    heading(t)
                last[0] = t.building
                by_building[t.building] += t.rent
        """,
    )
    stdout = """
      a.py:3: running total: `self.totals["rent"]` in the loop at line 2, read on line 3
      a.py:5: best-so-far: `self.top` in the loop at line 2, read on line 4
      a.py:8: remembered previous item: `last[0]` in the loop at line 2, read on line 6
      Checked 1 script: 0 likely leaks, 3 values carried on purpose.

      """
    expect run_command("a.py") == CommandResult { stdout }
  })
}

test "a fee in a key can leak" with scenarios {
  with_scripts(() => {
    write_file(
      "a.py",
      """
        invoice = \{"parking": 0}
        for t in tenants:
            invoice["name"] = t.name
            if t.space:
                invoice['parking'] = t.space.fee
            print(invoice["name"])
            bill(t, t.rent + invoice.get("parking", 0))
        """,
    )
    stdout = """
      a.py:5: likely leak: `invoice['parking']` in the loop at line 2
        assignment  line 5: invoice['parking'] = t.space.fee
        branch      line 4: if t.space:
        read        line 7: bill(t, t.rent + invoice.get("parking", 0))
        first pass
          line 2: `tenants` gives an item
          line 4: `t.space` is true
          line 5: `invoice['parking']` is assigned
        next pass
          line 2: `tenants` gives an item
          line 4: `t.space` is false, which skips the assignment on line 5
          line 7: `invoice['parking']` is read, and still has the first pass's value
      Checked 1 script: 1 likely leak, 0 values carried on purpose.

      """
    expect run_command("a.py") == CommandResult { exit_code: 1, stdout }
  })
}

test "a row that's filled in for each tenant can leak each of its keys" with scenarios {
  with_scripts(() => {
    write_file(
      "a.py",
      """
        out = \{}
        for t in tenants:
            out.update(name=t.name)
            if t.space:
                out.update(\{"parking": t.space.fee})
            if t.pet:
                out["pet"] = 25
            writer.writerow(out)
        """,
    )
    stdout = """
      a.py:5: likely leak: `out["parking"]` in the loop at line 2
        assignment  line 5: out.update(\{"parking": t.space.fee})
        branch      line 4: if t.space:
        read        line 8: writer.writerow(out)
        first pass
          line 2: `tenants` gives an item
          line 4: `t.space` is true
          line 5: `out["parking"]` is assigned
        next pass
          line 2: `tenants` gives an item
          line 4: `t.space` is false, which skips the assignment on line 5
          line 8: `out["parking"]` is read, and still has the first pass's value
      a.py:7: likely leak: `out["pet"]` in the loop at line 2
        assignment  line 7: out["pet"] = 25
        branch      line 6: if t.pet:
        read        line 8: writer.writerow(out)
        first pass
          line 2: `tenants` gives an item
          line 6: `t.pet` is true
          line 7: `out["pet"]` is assigned
        next pass
          line 2: `tenants` gives an item
          line 6: `t.pet` is false, which skips the assignment on line 7
          line 8: `out["pet"]` is read, and still has the first pass's value
      Checked 1 script: 2 likely leaks, 0 values carried on purpose.

      """
    expect run_command("a.py") == CommandResult { exit_code: 1, stdout }
  })
}

test "a key that's made new, emptied or never read is no leak" with scenarios {
  with_scripts(() => {
    write_file(
      "a.py",
      """
        for t in tenants:
            row = \{"extras": \{}}
            if t.space:
                row["extras"]["parking"] = t.space.fee
                t.billed = True
            write(row, t)
        out = \{}
        for t in tenants:
            out.clear()
            if t.space:
                out["parking"] = t.space.fee
            write(out)
        for t in tenants:
            out.pop("parking", None)
            if "pet" in out:
                del out["pet"]
            if t.space:
                out["parking"] = t.space.fee
            if t.pet:
                out["pet"] = 25
            write(out)
        for t in tenants:
            out.update(defaults)
            if t.space:
                out["parking"] = t.space.fee
            write(out)
        for t in tenants:
            out["name"] = t.name
            if t.late:
                out["last_late"] = t.name
            print(out["name"])
        print(out["last_late"])
        """,
    )
    stdout = """
      Checked 1 script: 0 likely leaks, 0 values carried on purpose.

      """
    expect run_command("a.py") == CommandResult { stdout }
  })
}

test "a row that's made new for the next pass isn't listed" with scenarios {
  with_scripts(() => {
    write_file(
      "a.py",
      """
        row = \{}
        for t in tenants:
            row["name"] = t.name
            if t.space:
                row["fee"] = 50
            bill(t, row)
            row = \{}

        """,
    )
    write_file(
      "b.py",
      """
        blank = \{"fee": 0}
        for t in tenants:
            row = dict(blank, name=t.name)
            if t.space:
                row = \{**row, "fee": 50}
            bill(t, row)

        """,
    )
    stdout = """
      Checked 2 scripts: 0 likely leaks, 0 values carried on purpose.

      """
    expect run_command("a.py b.py") == CommandResult { stdout }
  })
}

test "a template is shared unless it's copied, and a row that leaks is told alone" with scenarios {
  with_scripts(() => {
    write_file(
      "a.py",
      """
        template = \{"parking": 0}
        for t in tenants:
            invoice = template
            if t.space:
                invoice["parking"] = t.space.fee
            send(t, letter.format(**invoice))
        """,
    )
    write_file(
      "b.py",
      """
        template = \{"parking": 0}
        for t in tenants:
            invoice = template.copy()
            if t.space:
                invoice["parking"] = t.space.fee
            send(t, letter.format(**invoice))
        """,
    )
    write_file(
      "c.py",
      """
        for t in tenants:
            if t.space:
                row = \{}
                row["parking"] = t.space.fee
            write(row)
        """,
    )
    stdout = """
      a.py:5: likely leak: `invoice["parking"]` in the loop at line 2
        assignment  line 5: invoice["parking"] = t.space.fee
        branch      line 4: if t.space:
        read        line 6: send(t, letter.format(**invoice))
        first pass
          line 2: `tenants` gives an item
          line 4: `t.space` is true
          line 5: `invoice["parking"]` is assigned
        next pass
          line 2: `tenants` gives an item
          line 4: `t.space` is false, which skips the assignment on line 5
          line 6: `invoice["parking"]` is read, and still has the first pass's value
      c.py:3: likely leak: `row` in the loop at line 1
        assignment  line 3: row = \{}
        branch      line 2: if t.space:
        read        line 5: write(row)
        first pass
          line 1: `tenants` gives an item
          line 2: `t.space` is true
          line 3: `row` is assigned
        next pass
          line 1: `tenants` gives an item
          line 2: `t.space` is false, which skips the assignment on line 3
          line 5: `row` is read, and still has the first pass's value
      Checked 3 scripts: 2 likely leaks, 0 values carried on purpose.

      """
    expect run_command("a.py b.py c.py") == CommandResult { exit_code: 1, stdout }
  })
}

test "a row that's handed on by a copy keeps its fee" with scenarios {
  with_scripts(() => {
    write_file(
      "a.py",
      """
        row = \{"fee": 0}
        for t in tenants:
            row = row.copy()
            if t.space:
                row["fee"] = 50
            bill(t, row)

        """,
    )
    write_file(
      "b.py",
      """
        row = \{"fee": 0}
        for t in tenants:
            if t.space:
                row = \{**row, "fee": 50}
            bill(t, row)

        """,
    )
    stdout = """
      a.py:5: likely leak: `row["fee"]` in the loop at line 2
        assignment  line 5: row["fee"] = 50
        branch      line 4: if t.space:
        read        line 6: bill(t, row)
        first pass
          line 2: `tenants` gives an item
          line 4: `t.space` is true
          line 5: `row["fee"]` is assigned
        next pass
          line 2: `tenants` gives an item
          line 4: `t.space` is false, which skips the assignment on line 5
          line 6: `row["fee"]` is read, and still has the first pass's value
      b.py:4: likely leak: `row["fee"]` in the loop at line 2
        assignment  line 4: row = \{**row, "fee": 50}
        branch      line 3: if t.space:
        read        line 5: bill(t, row)
        first pass
          line 2: `tenants` gives an item
          line 3: `t.space` is true
          line 4: `row["fee"]` is assigned
        next pass
          line 2: `tenants` gives an item
          line 3: `t.space` is false, which skips the assignment on line 4
          line 5: `row["fee"]` is read, and still has the first pass's value
      Checked 2 scripts: 2 likely leaks, 0 values carried on purpose.

      """
    expect run_command("a.py b.py") == CommandResult { exit_code: 1, stdout }
  })
}
