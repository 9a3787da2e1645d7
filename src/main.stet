// leftover PATH...
//
// Checks each Python script or folder of scripts, and goes on to the next if one can't be checked.
import cli
import io
import system
import ./findings
import ./report
import ./syntax { InvalidScript, Syntax }
import ./verdict { Kind }

// Finds variables that carry one record's value into the next pass of a loop.
data Options { paths: Paths }

type Paths = List<cli.File> where it.size > 0

Options is cli.Cli { paths as "PATH" }

type Run { checked: Int = 0, kinds: List<Kind> = [], is_incomplete: Bool = false }

spec fn Run.keeps_bad_news(self, earlier: Run) -> Bool {
  (@is_incomplete or not earlier.is_incomplete)
    and (@kinds.has(:likely_leak) or not earlier.kinds.has(:likely_leak))
}

spec fn Run.notes_bad_news(self, found: findings.Outcome) -> Bool {
  (@is_incomplete or not found.has_too_many_holders)
    and (@kinds.has(:likely_leak)
      or every finding in found.findings { finding.kind is not :likely_leak })
}

fn Run.complain(edit self, message: Str) {
  Log.line("leftover: {system.unquoted_line(message)}")
  @is_incomplete = true
}

fn Run.check_script(edit self, path: Path, name: Str) {
  claim @keeps_bad_news(old self)
  claim @is_incomplete or (io.read never failed and Syntax.parse never failed)
  claim every findings.find(_) returned found { @notes_bad_news(found) }
  claim every Syntax.parse(_) returned script { @is_incomplete or not script.has_too_many_calls }

  contents = io.read(path) catch e { return @complain(e.unquoted()) }
  script = Syntax.parse(contents) catch InvalidScript(e) {
    place = if e.line is some(line) { "{name}:{line}" } else { "{name}" }
    return @complain("{place}: can't be read as Python: {e.reason}")
  }

  outcome = findings.find(script)
  for finding in outcome.findings {
    Console.print(report.describe(name, script.source, finding))
    @kinds.push(finding.kind)
  }

  @checked += 1
  if script.has_too_many_calls { @complain("{name}: too many calls to follow") }
  if outcome.has_too_many_holders { @complain("{name}: too many shared holders to follow") }
}

// Hidden folders and installed packages aren't the user's own scripts.
fn is_searched(folder: Str) -> Bool {
  not folder.split('/').any(name => name.starts_with(".") or name == "site-packages")
}

fn is_script(name: Str) -> Bool {
  lower = name.lower_ascii()
  lower.ends_with(".py") or lower.ends_with(".pyw")
}

// A notebook's JSON can be read as Python, but its code is all in strings.
fn is_notebook(name: Str) -> Bool { name.lower_ascii().ends_with(".ipynb") }

fn Run.check_folder(edit self, folder: Path, name: Str) {
  claim @keeps_bad_news(old self)
  claim @is_incomplete
    or (io.read never failed and Syntax.parse never failed and io.walk never failed)
  claim every findings.find(_) returned found { @notes_bad_news(found) }
  claim every Syntax.parse(_) returned script { @is_incomplete or not script.has_too_many_calls }

  entries = io.walk(folder, is_searched, on_failure: (_, e) => @complain(e.unquoted())) catch e {
    return @complain(e.unquoted())
  }

  scripts = entries.filter(entry => is_script(entry.name) and entry.stat.kind is not :folder)
  if scripts.is_empty() { @complain("{name}: there are no .py files in this folder") }
  for script in scripts {
    @check_script(script.path, "{name.trim_suffix("/")}/{script.name}")
  }
}

fn Run.check(edit self, path: Path, name: Str) {
  claim @keeps_bad_news(old self)
  claim @is_incomplete
    or (io.read never failed and Syntax.parse never failed and io.walk never failed)
  claim @is_incomplete or io.stat never failed
  claim every findings.find(_) returned found { @notes_bad_news(found) }
  claim every Syntax.parse(_) returned script { @is_incomplete or not script.has_too_many_calls }

  stat = io.stat(path) catch e { return @complain(e.unquoted()) }
  if stat?.kind == :folder {
    @check_folder(path, name)
  } else if is_notebook(name) {
    @complain("{name}: notebooks can't be checked")
  } else {
    @check_script(path, name)
  }
}

fn Run.exit_code(self) -> u8 {
  if @is_incomplete { 2 } else if @kinds.has(:likely_leak) { 1 } else { 0 }
}

fn main() -> u8 {
  // A script that couldn't be checked is never passed as clean, and nor is one with a leak.
  claim result == 2 or (io.read never failed and Syntax.parse never failed and io.walk never failed)
  claim result == 2 or io.stat never failed
  claim every Syntax.parse(_) returned script { result == 2 or not script.has_too_many_calls }
  claim every findings.find(_) returned found { result == 2 or not found.has_too_many_holders }
  claim every findings.find(_) returned found {
    result != 0 or every finding in found.findings { finding.kind is not :likely_leak }
  }

  options = cli.read<Options>("leftover") catch e { return cli.report(e) }
  var run = Run {}
  for file in options.paths { run.check(file.path(), file.text()) }
  Console.print(report.summary(run.checked, run.kinds))
  run.exit_code()
}
