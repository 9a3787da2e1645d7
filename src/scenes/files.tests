// Which files the command checks, and which it refuses.
import server/scenarios { CommandResult, main_host, run_command, write_file }
import ../main { billing, clean_report, with_scripts }
import ../report

test "a folder is searched for the user's own scripts" with scenarios {
  with_scripts(() => {
    for name in ["notes.txt", ".git/hook.py", "venv/site-packages/a.py"] {
      write_file("office/{name}", "for")
    }

    empty = run_command("office")
    expect empty.exit_code == 2
      and empty.stderr == "leftover: office: there are no .py files in this folder\n"

    write_file("office/rent/clean.py", "for t in ts: n += 1\n")
    expect run_command("office/") == CommandResult { stdout: "office/rent/{clean_report}" }
  })
}

test "a folder's scripts may be named in capitals, or end in .pyw" with scenarios {
  with_scripts(() => {
    write_file(
      "office/RENT.PY",
      """
        for t in tenants:
            if t.space:
                fee = t.space.fee
            bill(t, fee)
        """,
    )
    write_file(
      "office/late.pyw",
      """
        for t in tenants:
            if t.space:
                fee = t.space.fee
            bill(t, fee)
        """,
    )
    write_file("office/ok.py", "print(1)")
    write_file("office/old.pyc", "for")
    stdout = """
      office/RENT.PY:3: likely leak: `fee` in the loop at line 1
        assignment  line 3: fee = t.space.fee
        branch      line 2: if t.space:
        read        line 4: bill(t, fee)
        first pass
          line 1: `tenants` gives an item
          line 2: `t.space` is true
          line 3: `fee` is assigned
        next pass
          line 1: `tenants` gives an item
          line 2: `t.space` is false, which skips the assignment on line 3
          line 4: `fee` is read, and still has the first pass's value
      office/late.pyw:3: likely leak: `fee` in the loop at line 1
        assignment  line 3: fee = t.space.fee
        branch      line 2: if t.space:
        read        line 4: bill(t, fee)
        first pass
          line 1: `tenants` gives an item
          line 2: `t.space` is true
          line 3: `fee` is assigned
        next pass
          line 1: `tenants` gives an item
          line 2: `t.space` is false, which skips the assignment on line 3
          line 4: `fee` is read, and still has the first pass's value
      Checked 3 scripts: 2 likely leaks, 0 values carried on purpose.

      """
    expect run_command("office") == CommandResult { exit_code: 1, stdout }
  })
}

test "a folder's file is checked exactly if its name has a script's ending" with scenarios {
  (ending, is_script) = each(
    (".{each("p", "P")}{each("y", "Y")}{each("", "w", "W")}", true),
    (each(".pyc", ".PYI", ".pyww", ".py.bak", "py", "pyw"), false),
  )
  with_scripts(() => {
    write_file("office/ok.py", "")
    write_file("office/rent{ending}", billing)
    expect run_command("office").exit_code == if is_script { 1 } else { 0 }
  })
}

// The fake disk won't even describe a denied path, so it's the folder around it that can't be
// listed.
test "a folder isn't clean if it, or one inside it, can't be listed" with scenarios {
  (denied, unlisted, stdout) = each(
    ("office/old/late.py", "office/old", "office/{clean_report}"),
    ("office/old", "office", "{report.summary(0, [])}\n"),
  )
  with_scripts(() => {
    write_file("office/clean.py", "for t in ts: n += 1\n")
    write_file("office/old/late.py", "")
    main_host().edit_disk(disk => disk.denied.push(denied))
    stderr = "leftover: {unlisted}: access is denied\n"
    expect run_command("office") == CommandResult { exit_code: 2, stdout, stderr }
  })
}

const notebook =
  `{"cells": [{"cell_type": "code", "execution_count": null, "metadata": {}, "outputs": [], `
    + `"source": ["for t in tenants:\n", "    if t.space:\n", "        fee = 50\n", "    bill(t, fee)"]}], `
    + `"metadata": {}, "nbformat": 4, "nbformat_minor": 4}`

test "a notebook is refused, and the rest are still checked" with scenarios {
  with_scripts(() => {
    write_file("billing.ipynb", notebook)
    write_file("a.py", "total = 0\nfor t in tenants:\n    total += t.rent\n")
    expect run_command("billing.ipynb a.py") == CommandResult {
      exit_code: 2,
      stdout: "a.py:3: running total: `total` in the loop at line 2, read on line 3\n"
        + "Checked 1 script: 0 likely leaks, 1 value carried on purpose.\n",
      stderr: "leftover: billing.ipynb: notebooks can't be checked\n",
    }
  })
}

test "a leak in a named file never passes, whatever the file is called" with scenarios {
  (name, contents, exit_code) = each(
    ("a.{each("i", "I")}{each("py", "PY")}{each("nb", "Nb", "NB")}", notebook, 2),
    (each(".ipynb", "a.py.ipynb", "office/a.ipynb"), notebook, 2),
    (each("a", "ipynb", "a.ipynb.py", "a.ipynb/a"), "for t in ts:\n if t: fee = 5\n bill(fee)", 1),
  )
  with_scripts(() => {
    write_file(name, contents)
    ran = run_command(name)
    expect ran.exit_code == exit_code
    expect ran.stdout.contains("Checked 0 scripts") == (exit_code == 2)
  })
}

test "a folder's search leaves notebooks out, whatever the folder is called" with scenarios {
  folder = each("office", "office.ipynb")
  with_scripts(() => {
    write_file("{folder}/billing.ipynb", notebook)
    write_file("{folder}/clean.py", "for t in ts: n += 1\n")
    expect run_command(folder) == CommandResult { stdout: "{folder}/{clean_report}" }
  })
}
