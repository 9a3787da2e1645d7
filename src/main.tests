// These tests run the real main, and the real Python parser, on a simulated machine. So do those
// in scenes/, which has a file for each subject.
import server/scenarios { CommandResult, run_command, write_file }

pub const billing: [u8] = embed "../examples/billing.py"

pub fn with_scripts(scene: fn()) {
  scenarios.run(
    main,
    autostart: false,
    files: [("clean.py", "for t in ts: n += 1\n"), ("broken.py", "\nfor\n")],
    scene,
  )
}

pub const clean_report = "clean.py:1: running total: `n` in the loop at line 1, read on line 1\n"
  + "Checked 1 script: 0 likely leaks, 1 value carried on purpose.\n"

test "the parking fee" with scenarios {
  with_scripts(() => {
    write_file("billing.py", billing)
    stdout = """
      billing.py:8: likely leak: `parking_fee` in the loop at line 6
        assignment  line 8: parking_fee = tenant.space.fee
        branch      line 7: if tenant.space:
        read        line 9: amount = tenant.rent + parking_fee
        first pass
          line 6: `tenants` gives an item
          line 7: `tenant.space` is true
          line 8: `parking_fee` is assigned
        next pass
          line 6: `tenants` gives an item
          line 7: `tenant.space` is false, which skips the assignment on line 8
          line 9: `parking_fee` is read, and still has the first pass's value
      billing.py:12: running total: `total` in the loop at line 6, read on line 12
      billing.py:14: best-so-far: `highest` in the loop at line 6, read on line 13
      billing.py:17: remembered previous item: `previous` in the loop at line 6, read on line 15
      Checked 1 script: 1 likely leak, 3 values carried on purpose.

      """
    expect run_command("billing.py") == CommandResult { exit_code: 1, stdout }
  })
}

const readme: [u8] = embed "../README.md"

test "README.md's examples print what it shows" with scenarios {
  blocks = readme.utf8_lossy().split_text("```").map(block => "{block.cut('\n').1 else ""}")
  marked = blocks.first_where(block => block.starts_with("for row in")) else panic("it has a mark")
  with_scripts(() => {
    write_file("examples/billing.py", billing)
    write_file("rows.py", marked)
    for path in ["examples", "rows.py"] {
      printed = run_command(path).stdout
      expect printed.starts_with(path) and blocks.has(printed)
    }
  })
}

test "values that are carried on purpose don't fail the run" with scenarios {
  with_scripts(() => {
    expect run_command("clean.py") == CommandResult { stdout: clean_report }
  })
}

test "a script that can't be checked is an error, and the rest are still checked" with scenarios {
  with_scripts(() => {
    expect run_command("gone.py broken.py clean.py") == CommandResult {
      exit_code: 2,
      stdout: clean_report,
      stderr: "leftover: gone.py: no such file or folder\n"
        + "leftover: broken.py:2: can't be read as Python: invalid syntax\n",
    }
  })
}
