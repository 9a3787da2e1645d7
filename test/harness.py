"""What the comparisons with Python's own runs have in common."""
import os
import re
import subprocess


class Answers:
    """Gives one run its answers to yes-or-no questions, with False for any that weren't planned."""

    def __init__(self, planned):
        self.planned, self.asked = planned, 0

    def next(self):
        if self.asked == len(self.planned):
            self.planned.append(False)
        self.asked += 1
        return self.planned[self.asked - 1]


def every_combination():
    """Yields the Answers for each run in turn, until every question has gone both ways."""
    planned = []
    while True:
        yield Answers(planned)
        while planned and planned[-1]:
            planned.pop()
        if not planned:
            return
        planned[-1] = True


def reports(folder, sources):
    """Returns what the built program, $PROGRAM, says of each script, as a list of its findings."""
    found, errors = reports_and_errors(folder, sources)
    assert not any(errors), [(number, each) for number, each in enumerate(errors) if each]
    return found


def reports_and_errors(folder, sources):
    """The same, and then a list of each script's errors."""
    os.mkdir(folder)
    for number, source in enumerate(sources):
        with open(f"{folder}/{number}.py", "w") as file:
            file.write(source)
    done = subprocess.run([os.environ["PROGRAM"], folder], capture_output=True, text=True)
    assert done.returncode == (2 if done.stderr else int("likely leak: " in done.stdout)), done.stderr
    found, errors = [[] for _ in sources], [[] for _ in sources]
    for finding in re.finditer(rf"^{folder}/(\d+)\.py.*\n(?:  .*\n)*", done.stdout, re.M):
        found[int(finding[1])].append(finding[0])
    for line in done.stderr.splitlines():
        error = re.fullmatch(rf"leftover: {folder}/(\d+)\.py: (.*)", line)
        assert error, line
        errors[int(error[1])].append(error[2])
    return found, errors


def check_each(check, sources, found):
    for source, findings in zip(sources, found):
        try:
            check(source, findings)
        except AssertionError:
            print(source, *findings, sep="\n")
            raise


def source_and_read(finding):
    """The lines on which a finding says that the value is made, and is read in the next pass."""
    source = re.findall(r"(?:py:|value from +line )(\d+)", finding)[-1]
    return int(source), int(re.search(r"read +(?:on )?line (\d+)", finding)[1])
