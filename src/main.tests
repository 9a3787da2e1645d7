// These tests run the real main, and the real Python parser, on a simulated machine.
import server/scenarios { CommandResult, main_host, run_command, write_file }

const billing: [u8] = embed "../examples/billing.py"

fn with_scripts(scene: fn()) {
  scenarios.run(
    main,
    autostart: false,
    files: [("clean.py", "for t in ts: n += 1\n"), ("broken.py", "\nfor\n")],
    scene,
  )
}

const clean_report = "clean.py:1: running total: `n` in the loop at line 1, read on line 1\n"
  + "Checked 1 script: 0 likely leaks, 1 value carried on purpose.\n"

test "the parking fee" with scenarios {
  with_scripts(() => {
    write_file("billing.py", billing)
    stdout = """
      billing.py:8: likely leak: `parking_fee` in the loop at line 6
        assignment  line 8: parking_fee = tenant.space.fee
        branch      line 7: if tenant.space:
        read        line 9: amount = tenant.rent + parking_fee
        first pass
          line 6: `tenants` gives an item
          line 7: `tenant.space` is true
          line 8: `parking_fee` is assigned
        next pass
          line 6: `tenants` gives an item
          line 7: `tenant.space` is false, which skips the assignment on line 8
          line 9: `parking_fee` is read, and still has the first pass's value
      billing.py:12: running total: `total` in the loop at line 6, read on line 12
      billing.py:14: best-so-far: `highest` in the loop at line 6, read on line 13
      billing.py:17: remembered previous item: `previous` in the loop at line 6, read on line 15
      Checked 1 script: 1 likely leak, 3 values carried on purpose.

      """
    expect run_command("billing.py") == CommandResult { exit_code: 1, stdout }
  })
}

test "values that are carried on purpose don't fail the run" with scenarios {
  with_scripts(() => {
    expect run_command("clean.py") == CommandResult { stdout: clean_report }
  })
}

test "a script that can't be checked is an error, and the rest are still checked" with scenarios {
  with_scripts(() => {
    expect run_command("gone.py broken.py clean.py") == CommandResult {
      exit_code: 2,
      stdout: clean_report,
      stderr: "leftover: gone.py: no such file or folder\n"
        + "leftover: broken.py:2: can't be read as Python: invalid syntax\n",
    }
  })
}

test "a folder is searched for the user's own scripts" with scenarios {
  with_scripts(() => {
    for name in ["notes.txt", ".git/hook.py", "venv/site-packages/a.py"] {
      write_file("office/{name}", "for")
    }

    empty = run_command("office")
    expect empty.exit_code == 2
      and empty.stderr == "leftover: office: there are no .py files in this folder\n"

    write_file("office/rent/clean.py", "for t in ts: n += 1\n")
    expect run_command("office/") == CommandResult { stdout: "office/rent/{clean_report}" }
  })
}

// The fake disk won't even describe a denied path, so it's the folder around it that can't be
// listed.
test "a folder isn't clean if it, or one inside it, can't be listed" with scenarios {
  (denied, unlisted, stdout) = each(
    ("office/old/late.py", "office/old", "office/{clean_report}"),
    ("office/old", "office", "{report.summary(0, [])}\n"),
  )
  with_scripts(() => {
    write_file("office/clean.py", "for t in ts: n += 1\n")
    write_file("office/old/late.py", "")
    main_host().edit_disk(disk => disk.denied.push(denied))
    stderr = "leftover: {unlisted}: access is denied\n"
    expect run_command("office") == CommandResult { exit_code: 2, stdout, stderr }
  })
}

test "a folder's scripts may be named in capitals, or end in .pyw" with scenarios {
  with_scripts(() => {
    write_file(
      "office/RENT.PY",
      """
        for t in tenants:
            if t.space:
                fee = t.space.fee
            bill(t, fee)
        """,
    )
    write_file(
      "office/late.pyw",
      """
        for t in tenants:
            if t.space:
                fee = t.space.fee
            bill(t, fee)
        """,
    )
    write_file("office/ok.py", "print(1)")
    write_file("office/old.pyc", "for")
    stdout = """
      office/RENT.PY:3: likely leak: `fee` in the loop at line 1
        assignment  line 3: fee = t.space.fee
        branch      line 2: if t.space:
        read        line 4: bill(t, fee)
        first pass
          line 1: `tenants` gives an item
          line 2: `t.space` is true
          line 3: `fee` is assigned
        next pass
          line 1: `tenants` gives an item
          line 2: `t.space` is false, which skips the assignment on line 3
          line 4: `fee` is read, and still has the first pass's value
      office/late.pyw:3: likely leak: `fee` in the loop at line 1
        assignment  line 3: fee = t.space.fee
        branch      line 2: if t.space:
        read        line 4: bill(t, fee)
        first pass
          line 1: `tenants` gives an item
          line 2: `t.space` is true
          line 3: `fee` is assigned
        next pass
          line 1: `tenants` gives an item
          line 2: `t.space` is false, which skips the assignment on line 3
          line 4: `fee` is read, and still has the first pass's value
      Checked 3 scripts: 2 likely leaks, 0 values carried on purpose.

      """
    expect run_command("office") == CommandResult { exit_code: 1, stdout }
  })
}

test "a folder's file is checked exactly if its name has a script's ending" with scenarios {
  (ending, is_script) = each(
    (".{each("p", "P")}{each("y", "Y")}{each("", "w", "W")}", true),
    (each(".pyc", ".PYI", ".pyww", ".py.bak", "py", "pyw"), false),
  )
  with_scripts(() => {
    write_file("office/ok.py", "")
    write_file("office/rent{ending}", billing)
    expect run_command("office").exit_code == if is_script { 1 } else { 0 }
  })
}

test "a tenant with no spaces doesn't start an inner loop's total again" with scenarios {
  with_scripts(() => {
    write_file(
      "a.py",
      """
        for t in tenants:
            for i, s in enumerate(t.spaces):
                if i == 0:
                    fee = s.fee
                else:
                    fee += s.fee
            bill(t, fee)
        """,
    )
    stdout = """
      a.py:4: likely leak: `fee` in the loop at line 1
        assignment  line 4: fee = s.fee
        branch      line 2: for i, s in enumerate(t.spaces):
        read        line 7: bill(t, fee)
        first pass
          line 1: `tenants` gives an item
          line 2: `enumerate(t.spaces)` gives an item
          line 3: `i == 0` is true
          line 4: `fee` is assigned
        next pass
          line 1: `tenants` gives an item
          line 2: `enumerate(t.spaces)` has no items left, which skips the assignment on line 4
          line 7: `fee` is read, and still has the first pass's value
      a.py:6: running total: `fee` in the loop at line 2, read on line 6
      Checked 1 script: 1 likely leak, 1 value carried on purpose.

      """
    expect run_command("a.py") == CommandResult { exit_code: 1, stdout }
  })
}

test "a best may be chosen by a saved condition, or by a call" with scenarios {
  with_scripts(() => {
    write_file(
      "saved.py",
      """
        best = None
        for t in tenants:
            owes_more = best is None or t.owed > best.owed
            if owes_more:
                best = t
            print(best.name)
        """,
    )
    write_file(
      "call.py",
      """
        best = None
        for t in tenants:
            if better(t, best):
                best = t
            print(best.name)
        """,
    )
    stdout = """
      saved.py:5: best-so-far: `best` in the loop at line 2, read on line 3
      call.py:4: best-so-far: `best` in the loop at line 2, read on line 3
      Checked 2 scripts: 0 likely leaks, 2 values carried on purpose.

      """
    expect run_command("saved.py call.py") == CommandResult { stdout }
  })
}

test "a while loop's counter and a flag that's compared with True aren't leaks" with scenarios {
  with_scripts(() => {
    write_file(
      "header.py",
      """
        i = 0
        while i < len(rows):
            if i == 0:
                header = rows[i]
            save(header, rows[i])
            i += 1
        """,
    )
    write_file(
      "found.py",
      """
        for t in tenants:
            found = False
            for s in spaces:
                if s.tenant == t.id:
                    fee = s.fee
                    found = True
            if found == True:
                bill(t, fee)
        """,
    )
    stdout = """
      header.py:4: remembered previous item: `header` in the loop at line 2, read on line 5
      header.py:6: running total: `i` in the loop at line 2, read on line 2
      Checked 2 scripts: 0 likely leaks, 2 values carried on purpose.

      """
    expect run_command("header.py found.py") == CommandResult { stdout }
  })
}

test "a balance that's handed from closing to opening is a total under both names" with scenarios {
  with_scripts(() => {
    write_file(
      "a.py",
      """
        opening = closing = 0
        for m in months:
            if m.entries:
                closing = opening + m.charges - m.payments
            print(m, opening, closing)
            opening = closing
        """,
    )
    stdout = """
      a.py:4: running total: `closing` in the loop at line 2, read on line 5
      a.py:6: running total: `opening` in the loop at line 2, read on line 4
      Checked 1 script: 0 likely leaks, 2 values carried on purpose.

      """
    expect run_command("a.py") == CommandResult { stdout }
  })
}

test "a fee that a helper sets with global can leak" with scenarios {
  with_scripts(() => {
    write_file(
      "a.py",
      """
        fee = 0
        def look(t):
            global fee
            if t.space:
                fee = t.space.fee
        for t in tenants:
            look(t)
            bill(t, fee)
        """,
    )
    stdout = """
      a.py:5: likely leak: `fee` in the loop at line 6
        assignment  line 5: fee = t.space.fee
        branch      line 4: if t.space:
        read        line 8: bill(t, fee)
        first pass
          line 6: `tenants` gives an item
          line 4: `t.space` is true
          line 5: `fee` is assigned
        next pass
          line 6: `tenants` gives an item
          line 4: `t.space` is false, which skips the assignment on line 5
          line 8: `fee` is read, and still has the first pass's value
      Checked 1 script: 1 likely leak, 0 values carried on purpose.

      """
    expect run_command("a.py") == CommandResult { exit_code: 1, stdout }
  })
}

test "a leak and a total may be wholly in a helper, with nonlocal" with scenarios {
  with_scripts(() => {
    write_file(
      "a.py",
      """
        def run(tenants):
            fee = total = 0
            def process(tenant):
                nonlocal fee, total
                if tenant.space:
                    fee = tenant.space.fee
                total += tenant.rent
                bill(tenant, fee)
            for t in tenants:
                process(t)
        """,
    )
    stdout = """
      a.py:6: likely leak: `fee` in the loop at line 9
        assignment  line 6: fee = tenant.space.fee
        branch      line 5: if tenant.space:
        read        line 8: bill(tenant, fee)
        first pass
          line 9: `tenants` gives an item
          line 5: `tenant.space` is true
          line 6: `fee` is assigned
        next pass
          line 9: `tenants` gives an item
          line 5: `tenant.space` is false, which skips the assignment on line 6
          line 8: `fee` is read, and still has the first pass's value
      a.py:7: running total: `total` in the loop at line 9, read on line 7
      Checked 1 script: 1 likely leak, 1 value carried on purpose.

      """
    expect run_command("a.py") == CommandResult { exit_code: 1, stdout }
  })
}

test "a fee that a helper resets, or sets for all who are billed, is no leak" with scenarios {
  with_scripts(() => {
    write_file(
      "reset.py",
      """
        def clear():
            global fee
            fee = 0
        def start():
            clear()
        for t in tenants:
            start()
            if t.space:
                fee = t.space.fee
            bill(t, fee)
        """,
    )
    write_file(
      "guarded.py",
      """
        def look(tenant):
            global fee
            if not tenant.space:
                return
            fee = tenant.space.fee
        for t in tenants:
            look(t)
            if t.space:
                bill(t, fee)
        """,
    )
    stdout = """
      Checked 2 scripts: 0 likely leaks, 0 values carried on purpose.

      """
    expect run_command("reset.py guarded.py") == CommandResult { stdout }
  })
}

test "a call that's too many finally blocks deep to follow fails the run" with scenarios {
  with_scripts(() => {
    write_file(
      "a.py",
      """
        fee = 0
        def look(t):
            global fee
            if t.space:
                fee = t.space.fee
        for t in tenants:
            try:
                log(t)
            finally:
                try:
                    log(t)
                finally:
                    try:
                        log(t)
                    finally:
                        try:
                            log(t)
                        finally:
                            try:
                                log(t)
                            finally:
                                try:
                                    log(t)
                                finally:
                                    look(t)
            bill(t, fee)
        """,
    )
    stdout = """
      Checked 1 script: 0 likely leaks, 0 values carried on purpose.

      """
    stderr = "leftover: a.py: too many calls to follow\n"
    expect run_command("a.py") == CommandResult { exit_code: 2, stdout, stderr }
  })
}

test "a script that's cut short says so once, and still has its findings" with scenarios {
  (calls, exit_code, stderr) =
    each((21, 1, ""), (each(22, 30), 2, "leftover: a.py: too many calls to follow\n"))
  with_scripts(() => {
    // That's 100 statements, so the 21st call takes a loop past 2,000.
    look = "def look(t):\n global fee\n if t.space: fee = 50\n" + " pass\n".repeat(95)
    calling = "for t in ts:\n" + " look(t)\n".repeat(calls) + " bill(fee)\n"
    write_file("a.py", look + calling + calling)
    ran = run_command("a.py clean.py")
    expect ran.exit_code == exit_code and ran.stderr == stderr
    expect ran.stdout.ends_with("Checked 2 scripts: 2 likely leaks, 1 value carried on purpose.\n")
  })
}

test "a field or a key may be carried on purpose" with scenarios {
  with_scripts(() => {
    write_file(
      "a.py",
      """
        def run(self, tenants):
            for t in tenants:
                self.totals["rent"] += t.rent
                if t.rent > self.top:
                    self.top = t.rent
                if last[0] != t.building:
                    heading(t)
                last[0] = t.building
                by_building[t.building] += t.rent
        """,
    )
    stdout = """
      a.py:3: running total: `self.totals["rent"]` in the loop at line 2, read on line 3
      a.py:5: best-so-far: `self.top` in the loop at line 2, read on line 4
      a.py:8: remembered previous item: `last[0]` in the loop at line 2, read on line 6
      Checked 1 script: 0 likely leaks, 3 values carried on purpose.

      """
    expect run_command("a.py") == CommandResult { stdout }
  })
}

test "a fee in a key can leak" with scenarios {
  with_scripts(() => {
    write_file(
      "a.py",
      """
        invoice = \{"parking": 0}
        for t in tenants:
            invoice["name"] = t.name
            if t.space:
                invoice['parking'] = t.space.fee
            print(invoice["name"])
            bill(t, t.rent + invoice.get("parking", 0))
        """,
    )
    stdout = """
      a.py:5: likely leak: `invoice['parking']` in the loop at line 2
        assignment  line 5: invoice['parking'] = t.space.fee
        branch      line 4: if t.space:
        read        line 7: bill(t, t.rent + invoice.get("parking", 0))
        first pass
          line 2: `tenants` gives an item
          line 4: `t.space` is true
          line 5: `invoice['parking']` is assigned
        next pass
          line 2: `tenants` gives an item
          line 4: `t.space` is false, which skips the assignment on line 5
          line 7: `invoice['parking']` is read, and still has the first pass's value
      Checked 1 script: 1 likely leak, 0 values carried on purpose.

      """
    expect run_command("a.py") == CommandResult { exit_code: 1, stdout }
  })
}

test "a row that's filled in for each tenant can leak each of its keys" with scenarios {
  with_scripts(() => {
    write_file(
      "a.py",
      """
        out = \{}
        for t in tenants:
            out.update(name=t.name)
            if t.space:
                out.update(\{"parking": t.space.fee})
            if t.pet:
                out["pet"] = 25
            writer.writerow(out)
        """,
    )
    stdout = """
      a.py:5: likely leak: `out["parking"]` in the loop at line 2
        assignment  line 5: out.update(\{"parking": t.space.fee})
        branch      line 4: if t.space:
        read        line 8: writer.writerow(out)
        first pass
          line 2: `tenants` gives an item
          line 4: `t.space` is true
          line 5: `out["parking"]` is assigned
        next pass
          line 2: `tenants` gives an item
          line 4: `t.space` is false, which skips the assignment on line 5
          line 8: `out["parking"]` is read, and still has the first pass's value
      a.py:7: likely leak: `out["pet"]` in the loop at line 2
        assignment  line 7: out["pet"] = 25
        branch      line 6: if t.pet:
        read        line 8: writer.writerow(out)
        first pass
          line 2: `tenants` gives an item
          line 6: `t.pet` is true
          line 7: `out["pet"]` is assigned
        next pass
          line 2: `tenants` gives an item
          line 6: `t.pet` is false, which skips the assignment on line 7
          line 8: `out["pet"]` is read, and still has the first pass's value
      Checked 1 script: 2 likely leaks, 0 values carried on purpose.

      """
    expect run_command("a.py") == CommandResult { exit_code: 1, stdout }
  })
}

test "a key that's made new, emptied or never read is no leak" with scenarios {
  with_scripts(() => {
    write_file(
      "a.py",
      """
        for t in tenants:
            row = \{"extras": \{}}
            if t.space:
                row["extras"]["parking"] = t.space.fee
                t.billed = True
            write(row, t)
        out = \{}
        for t in tenants:
            out.clear()
            if t.space:
                out["parking"] = t.space.fee
            write(out)
        for t in tenants:
            out.pop("parking", None)
            if "pet" in out:
                del out["pet"]
            if t.space:
                out["parking"] = t.space.fee
            if t.pet:
                out["pet"] = 25
            write(out)
        for t in tenants:
            out.update(defaults)
            if t.space:
                out["parking"] = t.space.fee
            write(out)
        for t in tenants:
            out["name"] = t.name
            if t.late:
                out["last_late"] = t.name
            print(out["name"])
        print(out["last_late"])
        """,
    )
    stdout = """
      Checked 1 script: 0 likely leaks, 0 values carried on purpose.

      """
    expect run_command("a.py") == CommandResult { stdout }
  })
}

test "a template is shared unless it's copied, and a row that leaks is told alone" with scenarios {
  with_scripts(() => {
    write_file(
      "a.py",
      """
        template = \{"parking": 0}
        for t in tenants:
            invoice = template
            if t.space:
                invoice["parking"] = t.space.fee
            send(t, letter.format(**invoice))
        """,
    )
    write_file(
      "b.py",
      """
        template = \{"parking": 0}
        for t in tenants:
            invoice = template.copy()
            if t.space:
                invoice["parking"] = t.space.fee
            send(t, letter.format(**invoice))
        """,
    )
    write_file(
      "c.py",
      """
        for t in tenants:
            if t.space:
                row = \{}
                row["parking"] = t.space.fee
            write(row)
        """,
    )
    stdout = """
      a.py:5: likely leak: `invoice["parking"]` in the loop at line 2
        assignment  line 5: invoice["parking"] = t.space.fee
        branch      line 4: if t.space:
        read        line 6: send(t, letter.format(**invoice))
        first pass
          line 2: `tenants` gives an item
          line 4: `t.space` is true
          line 5: `invoice["parking"]` is assigned
        next pass
          line 2: `tenants` gives an item
          line 4: `t.space` is false, which skips the assignment on line 5
          line 6: `invoice["parking"]` is read, and still has the first pass's value
      c.py:3: likely leak: `row` in the loop at line 1
        assignment  line 3: row = \{}
        branch      line 2: if t.space:
        read        line 5: write(row)
        first pass
          line 1: `tenants` gives an item
          line 2: `t.space` is true
          line 3: `row` is assigned
        next pass
          line 1: `tenants` gives an item
          line 2: `t.space` is false, which skips the assignment on line 3
          line 5: `row` is read, and still has the first pass's value
      Checked 3 scripts: 2 likely leaks, 0 values carried on purpose.

      """
    expect run_command("a.py b.py c.py") == CommandResult { exit_code: 1, stdout }
  })
}

test "a helper may fill in the row that it's given" with scenarios {
  with_scripts(() => {
    write_file(
      "a.py",
      """
        def fill(row, t):
            row["name"] = t.name
            if t.space:
                row["parking"] = t.space.fee
        def heading(row):
            print(row["name"])
        def amount(row, t):
            return t.rent + row["parking"]
        invoice = \{"parking": 0}
        for t in tenants:
            fill(invoice, t)
            heading(invoice)
            bill(t, amount(invoice, t))
        """,
    )
    stdout = """
      a.py:4: likely leak: `row["parking"]` in the loop at line 10
        assignment  line 4: row["parking"] = t.space.fee
        branch      line 3: if t.space:
        read        line 13: bill(t, amount(invoice, t))
        first pass
          line 10: `tenants` gives an item
          line 3: `t.space` is true
          line 4: `row["parking"]` is assigned
        next pass
          line 10: `tenants` gives an item
          line 3: `t.space` is false, which skips the assignment on line 4
          line 13: `row["parking"]` is read, and still has the first pass's value
      Checked 1 script: 1 likely leak, 0 values carried on purpose.

      """
    expect run_command("a.py") == CommandResult { exit_code: 1, stdout }
  })
}

test "a method is followed on self, and on an instance of its class" with scenarios {
  with_scripts(() => {
    write_file(
      "a.py",
      """
        class Biller:
            def __init__(self):
                self.fee = self.total = 0
            def look(self, t):
                if t.space:
                    self.fee = t.space.fee
            def bill(self, t):
                self.look(t)
                send(t, t.rent + self.fee)
                self.total += t.rent
        biller = Biller()
        for t in tenants:
            biller.bill(t)
        """,
    )
    write_file(
      "b.py",
      """
        class Biller:
            def start(self):
                self.fee = 0
            def run(self, tenants):
                for t in tenants:
                    self.start()
                    if t.space:
                        self.fee = t.space.fee
                    send(t, t.rent + self.fee)
        """,
    )
    stdout = """
      a.py:6: likely leak: `self.fee` in the loop at line 12
        assignment  line 6: self.fee = t.space.fee
        branch      line 5: if t.space:
        read        line 9: send(t, t.rent + self.fee)
        first pass
          line 12: `tenants` gives an item
          line 5: `t.space` is true
          line 6: `self.fee` is assigned
        next pass
          line 12: `tenants` gives an item
          line 5: `t.space` is false, which skips the assignment on line 6
          line 9: `self.fee` is read, and still has the first pass's value
      a.py:10: running total: `self.total` in the loop at line 12, read on line 10
      Checked 2 scripts: 1 likely leak, 1 value carried on purpose.

      """
    expect run_command("a.py b.py") == CommandResult { exit_code: 1, stdout }
  })
}

test "a mark accepts a value that's filled forward" with scenarios {
  with_scripts(() => {
    write_file(
      "a.py",
      """
        for row in rows:
            if row.building:
                building = row.building  # leftover: ok
            bill(building, row.unit)

        """,
    )
    stdout = """
      a.py:3: accepted: `building` in the loop at line 1, read on line 4
      Checked 1 script: 0 likely leaks, 1 value carried on purpose.

      """
    expect run_command("a.py") == CommandResult { stdout }
  })
}

test "a mark may give a reason, and leaves other leaks as they were" with scenarios {
  with_scripts(() => {
    write_file(
      "a.py",
      """
        total = 0
        for row in rows:
            if row.space:
                fee = row.space.fee
            bill(row, fee)
            if row.building:
                building = row.building  # leftover: ok blank cells repeat the one above
            print(building)
            total += row.rent

        """,
    )
    stdout = """
      a.py:4: likely leak: `fee` in the loop at line 2
        assignment  line 4: fee = row.space.fee
        branch      line 3: if row.space:
        read        line 5: bill(row, fee)
        first pass
          line 2: `rows` gives an item
          line 3: `row.space` is true
          line 4: `fee` is assigned
        next pass
          line 2: `rows` gives an item
          line 3: `row.space` is false, which skips the assignment on line 4
          line 5: `fee` is read, and still has the first pass's value
      a.py:7: accepted: `building` in the loop at line 2, read on line 8
      a.py:9: running total: `total` in the loop at line 2, read on line 9
      Checked 1 script: 1 likely leak, 2 values carried on purpose.

      """
    expect run_command("a.py") == CommandResult { exit_code: 1, stdout }
  })
}

test "a mark may be in a helper, and after another comment" with scenarios {
  with_scripts(() => {
    write_file(
      "a.py",
      """
        class Reader:
            def look(self, row):
                if row.date:
                    self.out["date"] = row.date  # noqa  # leftover: ok
            def run(self, rows):
                for row in rows:
                    self.look(row)
                    write(self.out)

        """,
    )
    stdout = """
      a.py:4: accepted: `self.out["date"]` in the loop at line 6, read on line 8
      Checked 1 script: 0 likely leaks, 1 value carried on purpose.

      """
    expect run_command("a.py") == CommandResult { stdout }
  })
}

test "a string or a longer word accepts nothing" with scenarios {
  with_scripts(() => {
    write_file(
      "a.py",
      """
        for t in tenants:
            if t.space:
                note = "# leftover: ok "
            send(note)
        for t in tenants:
            if t.space:
                fee = 50  # leftover: okay
            bill(fee)

        """,
    )
    stdout = """
      a.py:3: likely leak: `note` in the loop at line 1
        assignment  line 3: note = "# leftover: ok "
        branch      line 2: if t.space:
        read        line 4: send(note)
        first pass
          line 1: `tenants` gives an item
          line 2: `t.space` is true
          line 3: `note` is assigned
        next pass
          line 1: `tenants` gives an item
          line 2: `t.space` is false, which skips the assignment on line 3
          line 4: `note` is read, and still has the first pass's value
      a.py:7: likely leak: `fee` in the loop at line 5
        assignment  line 7: fee = 50  # leftover: okay
        branch      line 6: if t.space:
        read        line 8: bill(fee)
        first pass
          line 5: `tenants` gives an item
          line 6: `t.space` is true
          line 7: `fee` is assigned
        next pass
          line 5: `tenants` gives an item
          line 6: `t.space` is false, which skips the assignment on line 7
          line 8: `fee` is read, and still has the first pass's value
      Checked 1 script: 2 likely leaks, 0 values carried on purpose.

      """
    expect run_command("a.py") == CommandResult { exit_code: 1, stdout }
  })
}

test "a mark on any other line does nothing" with scenarios {
  with_scripts(() => {
    write_file(
      "a.py",
      """
        for t in tenants:
            if t.space:  # leftover: ok
                # leftover: ok
                fee = 50
            bill(fee)  # leftover: ok

        """,
    )
    stdout = """
      a.py:4: likely leak: `fee` in the loop at line 1
        assignment  line 4: fee = 50
        branch      line 2: if t.space:  # leftover: ok
        read        line 5: bill(fee)  # leftover: ok
        first pass
          line 1: `tenants` gives an item
          line 2: `t.space` is true
          line 4: `fee` is assigned
        next pass
          line 1: `tenants` gives an item
          line 2: `t.space` is false, which skips the assignment on line 4
          line 5: `fee` is read, and still has the first pass's value
      Checked 1 script: 1 likely leak, 0 values carried on purpose.

      """
    expect run_command("a.py") == CommandResult { exit_code: 1, stdout }
  })
}

test "a mark doesn't rename a total, or report what isn't carried" with scenarios {
  with_scripts(() => {
    write_file(
      "a.py",
      """
        total = 0
        for t in tenants:
            fee = 0  # leftover: ok
            if t.space:
                fee = 50  # leftover: ok
            total += fee  # leftover: ok

        """,
    )
    stdout = """
      a.py:6: running total: `total` in the loop at line 2, read on line 6
      Checked 1 script: 0 likely leaks, 1 value carried on purpose.

      """
    expect run_command("a.py") == CommandResult { stdout }
  })
}

test "a mark accepts all that its line assigns, in its own script alone" with scenarios {
  with_scripts(() => {
    write_file(
      "a.py",
      """
        for row in rows:
            if row.building:
                building, city = row.building, row.city  # leftover: ok
            bill(building, city)

        """.replace("\n", "\r\n"),
    )
    write_file(
      "b.py",
      """
        for t in tenants:
            if t.space:
                fee = 50
            bill(fee)

        """,
    )
    stdout = """
      a.py:3: accepted: `building` in the loop at line 1, read on line 4
      a.py:3: accepted: `city` in the loop at line 1, read on line 4
      b.py:3: likely leak: `fee` in the loop at line 1
        assignment  line 3: fee = 50
        branch      line 2: if t.space:
        read        line 4: bill(fee)
        first pass
          line 1: `tenants` gives an item
          line 2: `t.space` is true
          line 3: `fee` is assigned
        next pass
          line 1: `tenants` gives an item
          line 2: `t.space` is false, which skips the assignment on line 3
          line 4: `fee` is read, and still has the first pass's value
      Checked 2 scripts: 1 likely leak, 2 values carried on purpose.

      """
    expect run_command("a.py b.py") == CommandResult { exit_code: 1, stdout }
  })
}

test "a fee that's left in a holder from a tree is never passed as clean" with scenarios {
  (depth, mark, exit_code, counts) = each(
    (4, "", 1, "1 likely leak, 1 value"),
    (4, "  # leftover: ok", 0, "0 likely leaks, 2 values"),
    (5, each("", "  # leftover: ok"), 2, "0 likely leaks, 1 value"),
  )
  with_scripts(() => {
    choices = List.filled_by(depth, at => "  if t.a{at}: row = row[\"a{at}\"]\n").join("")
    billing_loop = "for t in ts:\n  row = forms\n{choices}  row = row[\"blank\"]\n"
      + "  if t.space: row[\"fee\"] = 50{mark}\n  write(row)\n"
    write_file("a.py", billing_loop)
    ran = run_command("a.py clean.py")
    expect ran.exit_code == exit_code
    expect ran.stderr
      == if exit_code == 2 { "leftover: a.py: too many shared holders to follow\n" } else { "" }
    expect ran.stdout.ends_with("Checked 2 scripts: {counts} carried on purpose.\n")
  })
}

test "each assignment that leaks needs its own mark" with scenarios {
  with_scripts(() => {
    write_file(
      "a.py",
      """
        for row in rows:
            if row.building:
                rate = row.building.rate  # leftover: ok
            elif row.discount:
                rate = row.discount_rate
            bill(row, rate)

        """,
    )
    write_file(
      "b.py",
      """
        for row in rows:
            if row.building:
                rate = row.building.rate  # leftover: ok
            elif row.discount:
                rate = row.discount_rate  # leftover: ok
            bill(row, rate)

        """,
    )
    stdout = """
      a.py:5: likely leak: `rate` in the loop at line 1
        assignment  line 5: rate = row.discount_rate
        branch      line 4: elif row.discount:
        read        line 6: bill(row, rate)
        first pass
          line 1: `rows` gives an item
          line 2: `row.building` is false
          line 4: `row.discount` is true
          line 5: `rate` is assigned
        next pass
          line 1: `rows` gives an item
          line 2: `row.building` is false
          line 4: `row.discount` is false, which skips the assignment on line 5
          line 6: `rate` is read, and still has the first pass's value
      b.py:3: accepted: `rate` in the loop at line 1, read on line 6
      Checked 2 scripts: 1 likely leak, 1 value carried on purpose.

      """
    expect run_command("a.py b.py") == CommandResult { exit_code: 1, stdout }
  })
}

test "a marked holder doesn't accept a fee that another branch sets" with scenarios {
  with_scripts(() => {
    write_file(
      "a.py",
      """
        for t in tenants:
            if t.building:
                row = load(t.building)  # leftover: ok
                row["fee"] = t.base_fee
            elif t.space:
                row["fee"] = 50
            bill(t, row)

        """,
    )
    stdout = """
      a.py:3: accepted: `row` in the loop at line 1, read on line 7
      a.py:6: likely leak: `row["fee"]` in the loop at line 1
        assignment  line 6: row["fee"] = 50
        branch      line 5: elif t.space:
        read        line 7: bill(t, row)
        first pass
          line 1: `tenants` gives an item
          line 2: `t.building` is false
          line 5: `t.space` is true
          line 6: `row["fee"]` is assigned
        next pass
          line 1: `tenants` gives an item
          line 2: `t.building` is false
          line 5: `t.space` is false, which skips the assignment on line 6
          line 7: `row["fee"]` is read, and still has the first pass's value
      Checked 1 script: 1 likely leak, 1 value carried on purpose.

      """
    expect run_command("a.py") == CommandResult { exit_code: 1, stdout }
  })
}

const notebook =
  `{"cells": [{"cell_type": "code", "execution_count": null, "metadata": {}, "outputs": [], `
    + `"source": ["for t in tenants:\n", "    if t.space:\n", "        fee = 50\n", "    bill(t, fee)"]}], `
    + `"metadata": {}, "nbformat": 4, "nbformat_minor": 4}`

test "a notebook is refused, and the rest are still checked" with scenarios {
  with_scripts(() => {
    write_file("billing.ipynb", notebook)
    write_file("a.py", "total = 0\nfor t in tenants:\n    total += t.rent\n")
    expect run_command("billing.ipynb a.py") == CommandResult {
      exit_code: 2,
      stdout: "a.py:3: running total: `total` in the loop at line 2, read on line 3\n"
        + "Checked 1 script: 0 likely leaks, 1 value carried on purpose.\n",
      stderr: "leftover: billing.ipynb: notebooks can't be checked\n",
    }
  })
}

test "a leak in a named file never passes, whatever the file is called" with scenarios {
  (name, contents, exit_code) = each(
    ("a.{each("i", "I")}{each("py", "PY")}{each("nb", "Nb", "NB")}", notebook, 2),
    (each(".ipynb", "a.py.ipynb", "office/a.ipynb"), notebook, 2),
    (each("a", "ipynb", "a.ipynb.py", "a.ipynb/a"), "for t in ts:\n if t: fee = 5\n bill(fee)", 1),
  )
  with_scripts(() => {
    write_file(name, contents)
    ran = run_command(name)
    expect ran.exit_code == exit_code
    expect ran.stdout.contains("Checked 0 scripts") == (exit_code == 2)
  })
}

test "a folder's search leaves notebooks out, whatever the folder is called" with scenarios {
  folder = each("office", "office.ipynb")
  with_scripts(() => {
    write_file("{folder}/billing.ipynb", notebook)
    write_file("{folder}/clean.py", "for t in ts: n += 1\n")
    expect run_command(folder) == CommandResult { stdout: "{folder}/{clean_report}" }
  })
}

test "a comprehension is a loop" with scenarios {
  with_scripts(() => {
    write_file(
      "a.py",
      """
        fee = 0
        def amount(t):
            global fee
            if t.space:
                fee = 50
            return t.rent + fee
        bills = [amount(t) for t in tenants]

        """,
    )
    write_file(
      "b.py",
      """
        total = 0
        def add(t):
            global total
            total += t.rent
            return total
        sums = \{t.name: add(t) for t in tenants}

        """,
    )
    write_file(
      "c.py",
      """
        def amount(t):
            global fee
            fee = 0
            if t.space:
                fee = 50
            return t.rent + fee
        print(sum(amount(t) for t in tenants if t.active))

        """,
    )
    stdout = """
      a.py:5: likely leak: `fee` in the loop at line 7
        assignment  line 5: fee = 50
        branch      line 4: if t.space:
        read        line 6: return t.rent + fee
        first pass
          line 7: `tenants` gives an item
          line 4: `t.space` is true
          line 5: `fee` is assigned
        next pass
          line 7: `tenants` gives an item
          line 4: `t.space` is false, which skips the assignment on line 5
          line 6: `fee` is read, and still has the first pass's value
      b.py:4: running total: `total` in the loop at line 6, read on line 4
      Checked 3 scripts: 1 likely leak, 1 value carried on purpose.

      """
    expect run_command("a.py b.py c.py") == CommandResult { exit_code: 1, stdout }
  })
}

test "a row that's handed on by a copy keeps its fee" with scenarios {
  with_scripts(() => {
    write_file(
      "a.py",
      """
        row = \{"fee": 0}
        for t in tenants:
            row = row.copy()
            if t.space:
                row["fee"] = 50
            bill(t, row)

        """,
    )
    write_file(
      "b.py",
      """
        row = \{"fee": 0}
        for t in tenants:
            if t.space:
                row = \{**row, "fee": 50}
            bill(t, row)

        """,
    )
    stdout = """
      a.py:5: likely leak: `row["fee"]` in the loop at line 2
        assignment  line 5: row["fee"] = 50
        branch      line 4: if t.space:
        read        line 6: bill(t, row)
        first pass
          line 2: `tenants` gives an item
          line 4: `t.space` is true
          line 5: `row["fee"]` is assigned
        next pass
          line 2: `tenants` gives an item
          line 4: `t.space` is false, which skips the assignment on line 5
          line 6: `row["fee"]` is read, and still has the first pass's value
      b.py:4: likely leak: `row["fee"]` in the loop at line 2
        assignment  line 4: row = \{**row, "fee": 50}
        branch      line 3: if t.space:
        read        line 5: bill(t, row)
        first pass
          line 2: `tenants` gives an item
          line 3: `t.space` is true
          line 4: `row["fee"]` is assigned
        next pass
          line 2: `tenants` gives an item
          line 3: `t.space` is false, which skips the assignment on line 4
          line 5: `row["fee"]` is read, and still has the first pass's value
      Checked 2 scripts: 2 likely leaks, 0 values carried on purpose.

      """
    expect run_command("a.py b.py") == CommandResult { exit_code: 1, stdout }
  })
}

test "a row that's made new for the next pass isn't listed" with scenarios {
  with_scripts(() => {
    write_file(
      "a.py",
      """
        row = \{}
        for t in tenants:
            row["name"] = t.name
            if t.space:
                row["fee"] = 50
            bill(t, row)
            row = \{}

        """,
    )
    write_file(
      "b.py",
      """
        blank = \{"fee": 0}
        for t in tenants:
            row = dict(blank, name=t.name)
            if t.space:
                row = \{**row, "fee": 50}
            bill(t, row)

        """,
    )
    stdout = """
      Checked 2 scripts: 0 likely leaks, 0 values carried on purpose.

      """
    expect run_command("a.py b.py") == CommandResult { stdout }
  })
}

test "a helper's default keeps the last tenant's fee" with scenarios {
  with_scripts(() => {
    write_file(
      "a.py",
      """
        def invoice(t, row=\{}):
            if t.space:
                row["fee"] = 50
            bill(t, row)
        for t in tenants:
            invoice(t)

        """,
    )
    write_file(
      "b.py",
      """
        def invoice(t, row=\{}):
            if t.space:
                row["fee"] = 50
            bill(t, row)
        for t in tenants:
            invoice(t, \{})

        """,
    )
    stdout = """
      a.py:3: likely leak: `row["fee"]` in the loop at line 5
        assignment  line 3: row["fee"] = 50
        branch      line 2: if t.space:
        read        line 4: bill(t, row)
        first pass
          line 5: `tenants` gives an item
          line 2: `t.space` is true
          line 3: `row["fee"]` is assigned
        next pass
          line 5: `tenants` gives an item
          line 2: `t.space` is false, which skips the assignment on line 3
          line 4: `row["fee"]` is read, and still has the first pass's value
      Checked 2 scripts: 1 likely leak, 0 values carried on purpose.

      """
    expect run_command("a.py b.py") == CommandResult { exit_code: 1, stdout }
  })
}

test "a total may be started again from a named zero" with scenarios {
  with_scripts(() => {
    write_file(
      "a.py",
      """
        ZERO = Decimal("0.00")
        def report(tenants):
            for t in tenants:
                if t.new_building:
                    total = ZERO
                total += t.rent
                print(total)

        """,
    )
    write_file(
      "b.py",
      """
        base = 0
        base = ask()
        for t in tenants:
            if t.space:
                fee = base
            fee += t.rent
            bill(t, fee)

        """,
    )
    stdout = """
      a.py:6: running total: `total` in the loop at line 3, read on line 6
      b.py:5: likely leak: `fee` in the loop at line 3
        assignment  line 5: fee = base
        branch      line 4: if t.space:
        read        line 6: fee += t.rent
        first pass
          line 3: `tenants` gives an item
          line 4: `t.space` is true
          line 5: `fee` is assigned
          line 6: `fee` is assigned
        next pass
          line 3: `tenants` gives an item
          line 4: `t.space` is false, which skips the assignment on line 5
          line 6: `fee` is read, and still has the first pass's value
      Checked 2 scripts: 1 likely leak, 1 value carried on purpose.

      """
    expect run_command("a.py b.py") == CommandResult { exit_code: 1, stdout }
  })
}
