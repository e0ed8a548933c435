#!/usr/bin/env python3
"""Runs large plans through the built program, $PROGRAM, and checks its exact answers."""
import itertools
import math
import os
import random
import subprocess
from collections import Counter
from fractions import Fraction


def run(tasks):
    """Takes (needs, {weeks: chance}) for each task. Returns the weekly and the critical chances."""
    plan = ""
    for number, (needs, durations) in enumerate(tasks):
        after = " after " + ", ".join(f"t{need}" for need in needs) if needs else ""
        odds = ", ".join(f"{w} {p.numerator}/{p.denominator}" for w, p in durations.items())
        plan += f"task t{number}{after}: {odds}\n"
    command = [os.environ["PROGRAM"], "--exact"]
    output = subprocess.run(command, input=plan, text=True, stdout=subprocess.PIPE, check=True)
    weeks, critical = ([row.split() for row in s.splitlines()] for s in output.stdout.split("\n\n"))
    finish = {int(week): Fraction(chance) for week, chance, _ in weeks[2:] if chance != "0"}
    assert sum(finish.values()) == 1
    return finish, {int(name[1:]): Fraction(chance) for name, chance in critical[1:]}


def every_outcome(tasks):
    """The textbook critical path method, on every combination of durations."""
    finish, critical = Counter(), dict.fromkeys(range(len(tasks)), 0)
    for choice in itertools.product(*(durations.items() for _, durations in tasks)):
        chance = math.prod(p for _, p in choice if p != 1)
        ends = []
        for (needs, _), (weeks, _) in zip(tasks, choice):
            ends.append(max((ends[need] for need in needs), default=0) + weeks)
        finish[max(ends)] += chance
        latest = [max(ends)] * len(tasks)
        for task in reversed(range(len(tasks))):
            if latest[task] == ends[task]:
                critical[task] += chance
            for need in tasks[task][0]:
                latest[need] = min(latest[need], latest[task] - choice[task][0])
    return dict(finish), critical


def tangle(rng, size):
    """Each task needs up to three of the eight before it."""
    nearby = (range(max(task - 8, 0), task) for task in range(size))
    return [rng.sample(tasks, min(len(tasks), rng.choice([1, 1, 2, 2, 3]))) for tasks in nearby]


def uncertain(rng):
    least = rng.randint(1, 8)
    weeks = [least, least + rng.randint(1, 2), least + rng.randint(3, 6)]
    return dict(zip(weeks, [Fraction(3, 10), Fraction(5, 10), Fraction(2, 10)]))


# Large tangles in which only six tasks are uncertain, so that every outcome can be tried.
for seed in range(12):
    rng = random.Random(seed)
    tasks = [(needs, {rng.randint(0, 3): Fraction(1)}) for needs in tangle(rng, 120)]
    for task in rng.sample(range(120), 6):
        tasks[task] = (tasks[task][0], uncertain(rng))
    assert run(tasks) == every_outcome(tasks), f"seed {seed}"

# A tangle in which all 100 tasks are uncertain. Reversing every link leaves the paths as they were,
# but splits into quite different cases.
rng = random.Random(1)
tasks = [(needs, uncertain(rng)) for needs in tangle(rng, 100)]
finish, critical = run(tasks)
mirrored = [
    ([99 - other for other in range(100) if task in tasks[other][0]], tasks[task][1])
    for task in reversed(range(100))
]
assert run(mirrored) == (finish, {99 - task: chance for task, chance in critical.items()})

# A long chain, and many parallel tasks, whose answers have formulas.
size, half = 1000, Fraction(1, 2)
finish, critical = run([([task - 1] if task else [], {1: half, 2: half}) for task in range(size)])
assert finish == {size + late: math.comb(size, late) * half**size for late in range(size + 1)}
assert set(critical.values()) == {1}

size = 5000
finish, critical = run([([], {1: half, 2: half})] * size)
assert finish == {1: half**size, 2: 1 - half**size}
assert set(critical.values()) == {half + half**size}
