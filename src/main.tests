// These tests run the real main, and the real Python parser, on a simulated machine.
import server/scenarios { CommandResult, run_command }

fn with_scripts(scene: fn()) {
  scenarios.run(
    main,
    autostart: false,
    files: [("clean.py", "x = 1\n"), ("broken.py", "\nfor\n")],
    scene,
  )
}

test "a script that can't be checked is an error, and the rest are still checked" with scenarios {
  with_scripts(() => {
    expect run_command("clean.py") == CommandResult {}
    expect run_command("gone.py broken.py clean.py") == CommandResult {
      exit_code: 2,
      stderr: "leftover: gone.py: no such file or folder\n"
        + "leftover: broken.py:2: can't be read as Python: invalid syntax\n",
    }
  })
}
