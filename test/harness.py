"""What the random tests, against_*.py, have in common."""
import os
import re
import subprocess
import textwrap

# Patterns for `check_varied`.
NO_FINDINGS = "^$"
EVERY_OUTCOME = ["likely leak", "running total", "best-so-far", "previous item", NO_FINDINGS]


def draw_part(rng, parts, name, row=None):
    """Draws one of a part's choices, in which a line that's just a name in capitals stands for another part.

    If a row follows that name, as in `RESET self.row`, it's written in place of each @ in that part.
    """
    def fill(line):
        return textwrap.indent(draw_part(rng, parts, line[2], line[3]), line[1])

    choice = rng.choice(parts[name])
    return re.sub(r"^( *)([A-Z]+)(?: (\S+))?$", fill, choice.replace("@", row) if row else choice, flags=re.M)


class Answers:
    """Gives one run its answers to yes-or-no questions, with False for any that weren't planned."""

    def __init__(self, planned):
        self.planned, self.asked = planned, 0

    def next(self):
        if self.asked == len(self.planned):
            self.planned.append(False)
        self.asked += 1
        return self.planned[self.asked - 1]


def every_combination():
    """Yields the Answers for each run in turn, until every question has gone both ways."""
    planned = []
    while True:
        yield Answers(planned)
        while planned and planned[-1]:
            planned.pop()
        if not planned:
            return
        planned[-1] = True


def reports(folder, sources):
    """Returns what the built program, $PROGRAM, says of each script, as a list of its findings."""
    found, errors = reports_and_errors(folder, sources)
    assert not any(errors), [(number, each) for number, each in enumerate(errors) if each]
    return found


def reports_and_errors(folder, sources):
    """The same, and then a list of each script's errors."""
    os.mkdir(folder)
    for number, source in enumerate(sources):
        with open(f"{folder}/{number}.py", "w") as file:
            file.write(source)
    done = subprocess.run([os.environ["PROGRAM"], folder], capture_output=True, text=True)
    assert done.returncode == (2 if done.stderr else int("likely leak: " in done.stdout)), done.stderr
    found, errors = [[] for _ in sources], [[] for _ in sources]
    for finding in re.finditer(rf"^{folder}/(\d+)\.py.*\n(?:  .*\n)*", done.stdout, re.M):
        found[int(finding[1])].append(finding[0])
    for line in done.stderr.splitlines():
        error = re.fullmatch(rf"leftover: {folder}/(\d+)\.py: (.*)", line)
        assert error, line
        errors[int(error[1])].append(error[2])
    return found, errors


def check_each(check, sources, found, *more):
    """Gives `check` each script, its findings and its item of any more lists. Returns what that says of each."""
    results = []
    for source, findings, *rest in zip(sources, found, *more, strict=True):
        try:
            results.append(check(source, findings, *rest))
        except AssertionError:
            print(source, *findings, sep="\n")
            raise
    return results


def check_varied(results, outcomes, more_than):
    """Checks that enough scripts match each outcome's pattern. A result is a script's findings, or a verdict on it."""
    for outcome in outcomes:
        count = sum(bool(re.search(outcome, "".join(result), re.S)) for result in results)
        assert count > more_than, f"only {count} results match {outcome}, so the scripts aren't varied enough"


def source_and_read(finding):
    """The lines on which a finding says that the value is made, and is read in the next pass."""
    source = re.findall(r"(?:py:|value from +line )(\d+)", finding)[-1]
    return int(source), int(re.search(r"read +(?:on )?line (\d+)", finding)[1])
