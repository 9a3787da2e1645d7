// What the command prints of a loop that calls the script's own functions and methods.
import server/scenarios { CommandResult, run_command, write_file }
import ../main { with_scripts }

test "a fee that a helper sets with global can leak" with scenarios {
  with_scripts(() => {
    write_file(
      "a.py",
      """
        fee = 0
        def look(t):
            global fee
            if t.space:
                fee = t.space.fee
        for t in tenants:
            look(t)
            bill(t, fee)
        """,
    )
    stdout = """
      a.py:5: likely leak: `fee` in the loop at line 6
        assignment  line 5: fee = t.space.fee
        branch      line 4: if t.space:
        read        line 8: bill(t, fee)
        first pass
          line 6: `tenants` gives an item
          line 4: `t.space` is true
          line 5: `fee` is assigned
        next pass
          line 6: `tenants` gives an item
          line 4: `t.space` is false, which skips the assignment on line 5
          line 8: `fee` is read, and still has the first pass's value
      Checked 1 script: 1 likely leak, 0 values carried on purpose.

      """
    expect run_command("a.py") == CommandResult { exit_code: 1, stdout }
  })
}

test "a leak and a total may be wholly in a helper, with nonlocal" with scenarios {
  with_scripts(() => {
    write_file(
      "a.py",
      """
        def run(tenants):
            fee = total = 0
            def process(tenant):
                nonlocal fee, total
                if tenant.space:
                    fee = tenant.space.fee
                total += tenant.rent
                bill(tenant, fee)
            for t in tenants:
                process(t)
        """,
    )
    stdout = """
      a.py:6: likely leak: `fee` in the loop at line 9
        assignment  line 6: fee = tenant.space.fee
        branch      line 5: if tenant.space:
        read        line 8: bill(tenant, fee)
        first pass
          line 9: `tenants` gives an item
          line 5: `tenant.space` is true
          line 6: `fee` is assigned
        next pass
          line 9: `tenants` gives an item
          line 5: `tenant.space` is false, which skips the assignment on line 6
          line 8: `fee` is read, and still has the first pass's value
      a.py:7: running total: `total` in the loop at line 9, read on line 7
      Checked 1 script: 1 likely leak, 1 value carried on purpose.

      """
    expect run_command("a.py") == CommandResult { exit_code: 1, stdout }
  })
}

test "a fee that a helper resets, or sets for all who are billed, is no leak" with scenarios {
  with_scripts(() => {
    write_file(
      "reset.py",
      """
        def clear():
            global fee
            fee = 0
        def start():
            clear()
        for t in tenants:
            start()
            if t.space:
                fee = t.space.fee
            bill(t, fee)
        """,
    )
    write_file(
      "guarded.py",
      """
        def look(tenant):
            global fee
            if not tenant.space:
                return
            fee = tenant.space.fee
        for t in tenants:
            look(t)
            if t.space:
                bill(t, fee)
        """,
    )
    stdout = """
      Checked 2 scripts: 0 likely leaks, 0 values carried on purpose.

      """
    expect run_command("reset.py guarded.py") == CommandResult { stdout }
  })
}

test "a helper that's passed to a call reads the fee there" with scenarios {
  with_scripts(() => {
    write_file(
      "a.py",
      """
        def amount(month):
            return month.rent + fee
        for t in tenants:
            if t.space:
                fee = 50
            bill(t, t.months.apply(amount))

        """,
    )
    stdout = """
      a.py:5: likely leak: `fee` in the loop at line 3
        assignment  line 5: fee = 50
        branch      line 4: if t.space:
        read        line 6: bill(t, t.months.apply(amount))
        first pass
          line 3: `tenants` gives an item
          line 4: `t.space` is true
          line 5: `fee` is assigned
        next pass
          line 3: `tenants` gives an item
          line 4: `t.space` is false, which skips the assignment on line 5
          line 6: `fee` is read, and still has the first pass's value
      Checked 1 script: 1 likely leak, 0 values carried on purpose.

      """
    expect run_command("a.py") == CommandResult { exit_code: 1, stdout }
  })
}

test "a comprehension is a loop" with scenarios {
  with_scripts(() => {
    write_file(
      "a.py",
      """
        fee = 0
        def amount(t):
            global fee
            if t.space:
                fee = 50
            return t.rent + fee
        bills = [amount(t) for t in tenants]

        """,
    )
    write_file(
      "b.py",
      """
        total = 0
        def add(t):
            global total
            total += t.rent
            return total
        sums = \{t.name: add(t) for t in tenants}

        """,
    )
    write_file(
      "c.py",
      """
        def amount(t):
            global fee
            fee = 0
            if t.space:
                fee = 50
            return t.rent + fee
        print(sum(amount(t) for t in tenants if t.active))

        """,
    )
    stdout = """
      a.py:5: likely leak: `fee` in the loop at line 7
        assignment  line 5: fee = 50
        branch      line 4: if t.space:
        read        line 6: return t.rent + fee
        first pass
          line 7: `tenants` gives an item
          line 4: `t.space` is true
          line 5: `fee` is assigned
        next pass
          line 7: `tenants` gives an item
          line 4: `t.space` is false, which skips the assignment on line 5
          line 6: `fee` is read, and still has the first pass's value
      b.py:4: running total: `total` in the loop at line 6, read on line 4
      Checked 3 scripts: 1 likely leak, 1 value carried on purpose.

      """
    expect run_command("a.py b.py c.py") == CommandResult { exit_code: 1, stdout }
  })
}

test "a helper may fill in the row that it's given" with scenarios {
  with_scripts(() => {
    write_file(
      "a.py",
      """
        def fill(row, t):
            row["name"] = t.name
            if t.space:
                row["parking"] = t.space.fee
        def heading(row):
            print(row["name"])
        def amount(row, t):
            return t.rent + row["parking"]
        invoice = \{"parking": 0}
        for t in tenants:
            fill(invoice, t)
            heading(invoice)
            bill(t, amount(invoice, t))
        """,
    )
    stdout = """
      a.py:4: likely leak: `row["parking"]` in the loop at line 10
        assignment  line 4: row["parking"] = t.space.fee
        branch      line 3: if t.space:
        read        line 13: bill(t, amount(invoice, t))
        first pass
          line 10: `tenants` gives an item
          line 3: `t.space` is true
          line 4: `row["parking"]` is assigned
        next pass
          line 10: `tenants` gives an item
          line 3: `t.space` is false, which skips the assignment on line 4
          line 13: `row["parking"]` is read, and still has the first pass's value
      Checked 1 script: 1 likely leak, 0 values carried on purpose.

      """
    expect run_command("a.py") == CommandResult { exit_code: 1, stdout }
  })
}

test "a helper that copies its row and returns it hands the fee on" with scenarios {
  with_scripts(() => {
    write_file(
      "a.py",
      """
        def fill(row, t):
            row = dict(row)
            if t.space:
                row["fee"] = 50
            return row
        row = \{"fee": 0}
        for t in tenants:
            row = fill(row, t)
            bill(t, row)

        """,
    )
    stdout = """
      a.py:4: likely leak: `row["fee"]` in the loop at line 7
        assignment  line 4: row["fee"] = 50
        branch      line 3: if t.space:
        read        line 9: bill(t, row)
        first pass
          line 7: `tenants` gives an item
          line 3: `t.space` is true
          line 4: `row["fee"]` is assigned
        next pass
          line 7: `tenants` gives an item
          line 3: `t.space` is false, which skips the assignment on line 4
          line 9: `row["fee"]` is read, and still has the first pass's value
      Checked 1 script: 1 likely leak, 0 values carried on purpose.

      """
    expect run_command("a.py") == CommandResult { exit_code: 1, stdout }
  })
}

test "a helper's default keeps the last tenant's fee" with scenarios {
  with_scripts(() => {
    write_file(
      "a.py",
      """
        def invoice(t, row=\{}):
            if t.space:
                row["fee"] = 50
            bill(t, row)
        for t in tenants:
            invoice(t)

        """,
    )
    write_file(
      "b.py",
      """
        def invoice(t, row=\{}):
            if t.space:
                row["fee"] = 50
            bill(t, row)
        for t in tenants:
            invoice(t, \{})

        """,
    )
    stdout = """
      a.py:3: likely leak: `row["fee"]` in the loop at line 5
        assignment  line 3: row["fee"] = 50
        branch      line 2: if t.space:
        read        line 4: bill(t, row)
        first pass
          line 5: `tenants` gives an item
          line 2: `t.space` is true
          line 3: `row["fee"]` is assigned
        next pass
          line 5: `tenants` gives an item
          line 2: `t.space` is false, which skips the assignment on line 3
          line 4: `row["fee"]` is read, and still has the first pass's value
      Checked 2 scripts: 1 likely leak, 0 values carried on purpose.

      """
    expect run_command("a.py b.py") == CommandResult { exit_code: 1, stdout }
  })
}

test "a method is followed on self, and on an instance of its class" with scenarios {
  with_scripts(() => {
    write_file(
      "a.py",
      """
        class Biller:
            def __init__(self):
                self.fee = self.total = 0
            def look(self, t):
                if t.space:
                    self.fee = t.space.fee
            def bill(self, t):
                self.look(t)
                send(t, t.rent + self.fee)
                self.total += t.rent
        biller = Biller()
        for t in tenants:
            biller.bill(t)
        """,
    )
    write_file(
      "b.py",
      """
        class Biller:
            def start(self):
                self.fee = 0
            def run(self, tenants):
                for t in tenants:
                    self.start()
                    if t.space:
                        self.fee = t.space.fee
                    send(t, t.rent + self.fee)
        """,
    )
    stdout = """
      a.py:6: likely leak: `self.fee` in the loop at line 12
        assignment  line 6: self.fee = t.space.fee
        branch      line 5: if t.space:
        read        line 9: send(t, t.rent + self.fee)
        first pass
          line 12: `tenants` gives an item
          line 5: `t.space` is true
          line 6: `self.fee` is assigned
        next pass
          line 12: `tenants` gives an item
          line 5: `t.space` is false, which skips the assignment on line 6
          line 9: `self.fee` is read, and still has the first pass's value
      a.py:10: running total: `self.total` in the loop at line 12, read on line 10
      Checked 2 scripts: 1 likely leak, 1 value carried on purpose.

      """
    expect run_command("a.py b.py") == CommandResult { exit_code: 1, stdout }
  })
}
