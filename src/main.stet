// leftover SCRIPT...
//
// Checks each Python script, and goes on to the next if one can't be checked.
import cli
import io
import system
import ./findings
import ./syntax { InvalidScript, Syntax }

// Finds variables that carry one record's value into the next pass of a loop.
data Options { paths: Paths }

type Paths = List<cli.File> where it.size > 0

Options is cli.Cli { paths as "SCRIPT" }

const could_not_check: u8 = 2

fn complain(message: Str) -> u8 {
  io.report(could_not_check, "leftover: {system.unquoted_line(message)}")
}

fn check_script(path: Path, name: Str) -> u8 {
  contents = io.read(path) catch e { return complain(e.unquoted()) }
  script = Syntax.parse(contents) catch InvalidScript(e) {
    place = if e.line is some(line) { "{name}:{line}" } else { "{name}" }
    return complain("{place}: can't be read as Python: {e.reason}")
  }

  for finding in findings.find(script) {
    Console.print("{name}:{finding.loop_line}: `{finding.variable}` is carried to the next pass")
  }

  0
}

fn main() -> u8 {
  options = cli.read<Options>("leftover") catch e { return cli.report(e) }
  var worst: u8 = 0
  for file in options.paths { worst = max(worst, check_script(file.path(), file.text())) }
  worst
}
