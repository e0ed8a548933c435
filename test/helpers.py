"""Writes plans, runs the built program, $PROGRAM, and reads its reports, for the other scripts."""
import os
import subprocess
from fractions import Fraction


def durations_text(durations):
    """Takes {weeks: chance}."""
    return ", ".join(f"{w} {p.numerator}/{p.denominator}" for w, p in durations.items())


def task_line(name, needs, durations):
    after = " after " + ", ".join(needs) if needs else ""
    return f"task {name}{after}: {durations_text(durations)}\n"


def done_line(name, weeks):
    return f"done {name} took {weeks}\n"


def run(plan, *options, seconds=None):
    command = [os.environ["PROGRAM"], *options]
    return subprocess.run(command, input=plan, text=True, capture_output=True, timeout=seconds)


def report(plan, *options, seconds=None):
    """Returns what's printed for a plan that has to be accepted."""
    result = run(plan, *options, seconds=seconds)
    assert (result.returncode, result.stderr) == (0, ""), (result.returncode, result.stderr)
    return result.stdout


def sections(printed):
    """Returns each section's rows of words."""
    return [[row.split() for row in section.splitlines()] for section in printed.split("\n\n")]


def chances(printed):
    """Takes an exact report with no deadline. Returns the chance of each week in which the project
    can finish, and each task's chance of lying on a longest path, by its name."""
    weeks, critical = sections(printed)
    finish = {int(week): Fraction(chance) for week, chance, _ in weeks[2:] if chance != "0"}
    assert sum(finish.values()) == 1
    return finish, {name: Fraction(chance) for name, chance in critical[1:]}
