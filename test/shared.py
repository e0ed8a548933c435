#!/usr/bin/env python3
"""Checks that the built program, $PROGRAM, is quick and right when many branches share tasks."""
import os
import resource
import subprocess
from pathlib import Path


def answer(plan, *options):
    """Returns the report, which has to come within seconds and in under 1 GB."""
    command = [os.environ["PROGRAM"], *options]
    done = subprocess.run(command, input=plan, text=True, capture_output=True, timeout=15)
    assert (done.returncode, done.stderr) == (0, "")
    assert resource.getrusage(resource.RUSAGE_CHILDREN).ru_maxrss < 1_000_000  # in KB
    return done.stdout


for name in ["nine-sites", "twenty-sites", "sites-after-review", "trials-after-parts"]:
    case = Path(__file__).parent / "cases" / name
    assert answer(case.with_suffix(".plan").read_text()) == case.with_suffix(".out").read_text(), name
