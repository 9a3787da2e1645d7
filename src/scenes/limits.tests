// What the command does when a limit cuts a script short.
import server/scenarios { CommandResult, run_command, write_file }
import ../main { with_scripts }

test "a call that's too many finally blocks deep to follow fails the run" with scenarios {
  with_scripts(() => {
    write_file(
      "a.py",
      """
        fee = 0
        def look(t):
            global fee
            if t.space:
                fee = t.space.fee
        for t in tenants:
            try:
                log(t)
            finally:
                try:
                    log(t)
                finally:
                    try:
                        log(t)
                    finally:
                        try:
                            log(t)
                        finally:
                            try:
                                log(t)
                            finally:
                                try:
                                    log(t)
                                finally:
                                    look(t)
            bill(t, fee)
        """,
    )
    stdout = """
      Checked 1 script: 0 likely leaks, 0 values carried on purpose.

      """
    stderr = "leftover: a.py: too many calls to follow\n"
    expect run_command("a.py") == CommandResult { exit_code: 2, stdout, stderr }
  })
}

test "a script that's cut short says so once, and still has its findings" with scenarios {
  (calls, exit_code, stderr) =
    each((21, 1, ""), (each(22, 30), 2, "leftover: a.py: too many calls to follow\n"))
  with_scripts(() => {
    // That's 100 statements, so the 21st call takes a loop past 2,000.
    look = "def look(t):\n global fee\n if t.space: fee = 50\n" + " pass\n".repeat(95)
    calling = "for t in ts:\n" + " look(t)\n".repeat(calls) + " bill(fee)\n"
    write_file("a.py", look + calling + calling)
    ran = run_command("a.py clean.py")
    expect ran.exit_code == exit_code and ran.stderr == stderr
    expect ran.stdout.ends_with("Checked 2 scripts: 2 likely leaks, 1 value carried on purpose.\n")
  })
}

test "five choices of a holder are too many to follow" with scenarios {
  with_scripts(() => {
    write_file(
      "a.py",
      """
        for t in tenants:
            row = forms
            if t.has0:
                row = row["kind0"]
            if t.has1:
                row = row["kind1"]
            if t.has2:
                row = row["kind2"]
            if t.has3:
                row = row["kind3"]
            if t.has4:
                row = row["kind4"]
            row = row["blank"]
            if t.space:
                row["fee"] = 50
            bill(t, row)

        """,
    )
    stdout = "Checked 1 script: 0 likely leaks, 0 values carried on purpose.\n"
    stderr = "leftover: a.py: too many shared holders to follow\n"
    expect run_command("a.py") == CommandResult { exit_code: 2, stdout, stderr }
  })
}

test "a fee that's left in a holder from a tree is never passed as clean" with scenarios {
  (depth, mark, exit_code, counts) = each(
    (4, "", 1, "1 likely leak, 1 value"),
    (4, "  # leftover: ok", 0, "0 likely leaks, 2 values"),
    (5, each("", "  # leftover: ok"), 2, "0 likely leaks, 1 value"),
  )
  with_scripts(() => {
    choices = List.filled_by(depth, at => "  if t.a{at}: row = row[\"a{at}\"]\n").join("")
    billing_loop = "for t in ts:\n  row = forms\n{choices}  row = row[\"blank\"]\n"
      + "  if t.space: row[\"fee\"] = 50{mark}\n  write(row)\n"
    write_file("a.py", billing_loop)
    ran = run_command("a.py clean.py")
    expect ran.exit_code == exit_code
    expect ran.stderr
      == if exit_code == 2 { "leftover: a.py: too many shared holders to follow\n" } else { "" }
    expect ran.stdout.ends_with("Checked 2 scripts: {counts} carried on purpose.\n")
  })
}
