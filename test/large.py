#!/usr/bin/env python3
"""Runs large plans through the built program, $PROGRAM, and checks its exact answers."""
import itertools
import math
import os
import random
import subprocess
from collections import Counter
from fractions import Fraction


def odds_text(durations):
    return ", ".join(f"{w} {p.numerator}/{p.denominator}" for w, p in durations.items())


def report(tasks, more=""):
    """Takes (needs, {weeks: chance}) for each task. Returns each section's rows of words."""
    plan = ""
    for number, (needs, durations) in enumerate(tasks):
        after = " after " + ", ".join(f"t{need}" for need in needs) if needs else ""
        plan += f"task t{number}{after}: {odds_text(durations)}\n"
    command = [os.environ["PROGRAM"], "--exact"]
    done = subprocess.run(command, input=plan + more, text=True, stdout=subprocess.PIPE, check=True)
    return [[row.split() for row in section.splitlines()] for section in done.stdout.split("\n\n")]


def run(tasks, more=""):
    """Returns the weekly and the critical chances."""
    weeks, critical = report(tasks, more)
    finish = {int(week): Fraction(chance) for week, chance, _ in weeks[2:] if chance != "0"}
    assert sum(finish.values()) == 1
    return finish, {int(name[1:]): Fraction(chance) for name, chance in critical[1:]}


def check_speedups(tasks, deadline, speedups, finish_of):
    """Takes (task, price, durations) for each speedup, and a function that gives a plan's weekly
    chances. Checks all that's printed about the deadline, and returns the best speedup's number."""

    def on_time(plan):
        return sum(chance for week, chance in finish_of(plan).items() if week <= deadline)

    planned, more, rows, helpful = on_time(tasks), f"deadline {deadline}\n", [], []
    for number, (task, price, durations) in enumerate(speedups):
        more += f"speedup s{number} on t{task} costs {price}: {odds_text(durations)}\n"
        odds = on_time(tasks[:task] + [(tasks[task][0], durations)] + tasks[task + 1 :])
        change = "none" if odds == planned else f"{'+' if odds > planned else ''}{odds - planned}"
        rows.append([f"s{number}", f"t{task}", f"{price:,}.00", str(odds), change])
        if odds > planned:
            helpful.append((-odds, price, number))

    advice, best = "No speedup improves the deadline odds.", None
    if helpful:
        odds, price, best = min(helpful)
        advice = f"Best speedup: s{best}, for {price:,}.00, raises the deadline odds"
        advice += f" from {planned} to {-odds}."

    _, _, [odds_line], table, [last_line] = report(tasks, more)
    assert " ".join(odds_line) == f"Chance of finishing by the deadline, week {deadline}: {planned}"
    assert table[2:] == rows
    assert " ".join(last_line) == advice
    return best


def every_outcome(tasks):
    """The textbook critical path method, on every combination of durations."""
    finish, critical = Counter(), dict.fromkeys(range(len(tasks)), 0)
    for choice in itertools.product(*(durations.items() for _, durations in tasks)):
        chance = math.prod(p for _, p in choice if p != 1)
        ends = []
        for (needs, _), (weeks, _) in zip(tasks, choice):
            ends.append(max((ends[need] for need in needs), default=0) + weeks)
        finish[max(ends)] += chance
        latest = [max(ends)] * len(tasks)
        for task in reversed(range(len(tasks))):
            if latest[task] == ends[task]:
                critical[task] += chance
            for need in tasks[task][0]:
                latest[need] = min(latest[need], latest[task] - choice[task][0])
    return dict(finish), critical


def tangle(rng, size):
    """Each task needs up to three of the eight before it."""
    nearby = (range(max(task - 8, 0), task) for task in range(size))
    return [rng.sample(tasks, min(len(tasks), rng.choice([1, 1, 2, 2, 3]))) for tasks in nearby]


def uncertain(rng):
    least = rng.randint(1, 8)
    weeks = [least, least + rng.randint(1, 2), least + rng.randint(3, 6)]
    return dict(zip(weeks, [Fraction(3, 10), Fraction(5, 10), Fraction(2, 10)]))


# Large tangles in which only six tasks are uncertain, so that every outcome can be tried.
recommended = set()
for seed in range(12):
    rng = random.Random(seed)
    tasks = [(needs, {rng.randint(0, 3): Fraction(1)}) for needs in tangle(rng, 120)]
    doubtful = rng.sample(range(120), 6)
    for task in doubtful:
        tasks[task] = (tasks[task][0], uncertain(rng))
    finish, critical = every_outcome(tasks)
    assert run(tasks) == (finish, critical), f"seed {seed}"

    # Three of those can be made certain, and one may turn out slower.
    speedups = [(task, rng.choice([500, 1500]), {1: Fraction(1)}) for task in doubtful[:3]]
    speedups.append((doubtful[3], 0, {0: Fraction(1, 3), 20: Fraction(2, 3)}))
    deadline = sorted(finish)[len(finish) // 2 - 1]
    recommended.add(check_speedups(tasks, deadline, speedups, lambda plan: every_outcome(plan)[0]))
assert len(recommended) > 2

# A tangle in which all 100 tasks are uncertain. Reversing every link leaves the paths as they were,
# but splits into quite different cases.
rng = random.Random(1)
tasks = [(needs, uncertain(rng)) for needs in tangle(rng, 100)]
finish, critical = run(tasks)
mirrored = [
    ([99 - other for other in range(100) if task in tasks[other][0]], tasks[task][1])
    for task in reversed(range(100))
]
assert run(mirrored) == (finish, {99 - task: chance for task, chance in critical.items()})

# A long chain, and many parallel tasks, whose answers have formulas.
size, half = 1000, Fraction(1, 2)
finish, critical = run([([task - 1] if task else [], {1: half, 2: half}) for task in range(size)])
assert finish == {size + late: math.comb(size, late) * half**size for late in range(size + 1)}
assert set(critical.values()) == {1}

size = 5000
finish, critical = run([([], {1: half, 2: half})] * size)
assert finish == {1: half**size, 2: 1 - half**size}
assert set(critical.values()) == {half + half**size}

# Making any one of those certain doubles odds that are far too small for a float. The first of the
# two cheapest wins, over a free one that does less.
speedups = [(0, 0, {1: Fraction(3, 4), 2: Fraction(1, 4)})]
speedups += [(task, price, {1: Fraction(1)}) for task, price in [(7, 900), (4999, 800), (3, 800)]]
tasks = [([], {1: half, 2: half})] * size
assert check_speedups(tasks, 1, speedups, lambda plan: {1: math.prod(d[1] for _, d in plan)}) == 2


def check_budget(tasks, deadline, budget, speedups, on_time):
    """Takes speedups as above, and a function that gives a plan's chance of meeting the deadline.
    Checks the budget's table, and returns how many packages fit and how many rows there are."""
    more = f"deadline {deadline}\nbudget {budget}\n"
    for number, (task, price, durations) in enumerate(speedups):
        more += f"speedup s{number} on t{task} costs {price}: {odds_text(durations)}\n"

    ranked = []
    for size in itertools.count():
        before = len(ranked)
        for held in itertools.combinations(range(len(speedups)), size):
            price = sum(speedups[number][1] for number in held)
            changed = {speedups[number][0]: speedups[number][2] for number in held}
            if price <= budget and len(changed) == size:
                plan = [(needs, changed.get(task, own)) for task, (needs, own) in enumerate(tasks)]
                ranked.append((-on_time(plan), price, size, held))
        if len(ranked) == before:
            break

    # Going down from the best, a package is the best for some budget if it's the cheapest so far.
    rows, least, planned = [], budget + 1, on_time(tasks)
    for odds, price, _, held in sorted(ranked):
        if price < least and held:
            names = ", ".join(f"s{number}" for number in held)
            rows.insert(0, f"{price:,}.00 {-odds} +{-odds - planned} {names}".split())
        least = min(least, price)

    assert report(tasks, more)[5][2:] == rows
    return len(ranked), len(rows)


def all_quick(plan):
    return math.prod(durations[1] for _, durations in plan)


# The most packages that may fit. Each costs more than the last and does more, so all get a row.
tasks = [([], {1: Fraction(1, 2 ** 2**n), 2: 1 - Fraction(1, 2 ** 2**n)}) for n in range(12)]
speedups = [(n, 2**n, {1: Fraction(1)}) for n in range(12)]
assert check_budget(tasks, 1, 4095, speedups, all_quick) == (4096, 4095)

# Hundreds of speedups, of which few can be bought together.
rng = random.Random(2)
chances = [Fraction(rng.randint(1, 49), 50) for _ in range(60)]
tasks = [([], {1: chance, 2: 1 - chance}) for chance in chances]
speedups = [(rng.randrange(60), rng.randint(34, 160), {1: Fraction(1)}) for _ in range(300)]
packages, rows = check_budget(tasks, 1, 100, speedups, all_quick)
assert packages > 500 and rows > 2

# A large tangle that any of four tasks can make late, with two speedups for each of them.
rng = random.Random(3)
tasks = [(needs, {rng.randint(0, 3): Fraction(1)}) for needs in tangle(rng, 120)]
doubtful = rng.sample(range(120), 4)
for task in doubtful:
    tasks[task] = (tasks[task][0], {5: half, 100: half})
deadline = min(every_outcome(tasks)[0])
better = [{5: Fraction(1)}, {0: Fraction(3, 4), 100: Fraction(1, 4)}]
speedups = [(task, rng.randint(1, 9), odds) for task in doubtful for odds in better]


def by_deadline(plan):
    return sum(chance for week, chance in every_outcome(plan)[0].items() if week <= deadline)


packages, rows = check_budget(tasks, deadline, 20, speedups, by_deadline)
assert packages > 50 and rows > 2

# Too many packages are refused before any odds are worked out. This plan's odds are out of reach.
plan = "budget 2\ndeadline 1\n"
for crew, site in itertools.product(range(12), repeat=2):
    needs = [f"t{c}-{s}" for c, s in [(crew - 1, site), (crew, site - 1)] if min(c, s) >= 0]
    after = " after " + ", ".join(needs) if needs else ""
    plan += f"task t{crew}-{site}{after}: {odds_text(uncertain(rng))}\n"
    plan += f"speedup s{crew}-{site} on t{crew}-{site} costs 1: 1\n"
command = [os.environ["PROGRAM"]]
done = subprocess.run(command, input=plan, text=True, capture_output=True, timeout=10)
assert (done.returncode, done.stdout) == (1, "")
assert done.stderr.startswith("delays: line 1: more than 4,096 packages fit the budget;")

# That plan is within reach once most of it is done. Each task took longer than was estimated.
rng = random.Random(4)
tasks, more = [], ""
for crew, site in itertools.product(range(12), repeat=2):
    needs = [12 * c + s for c, s in [(crew - 1, site), (crew, site - 1)] if min(c, s) >= 0]
    tasks.append((needs, uncertain(rng)))
known = list(tasks)
for task, (needs, durations) in enumerate(tasks):
    if task // 12 + task % 12 < 20:
        weeks = max(durations) + 1
        known[task] = (needs, {weeks: Fraction(1)})
        more = f"done t{task} took {weeks}\n" + more
assert run(tasks, more) == every_outcome(known)

# With all of a long chain done, one week is certain.
size = 5000
tasks = [([task - 1] if task else [], {1: half, 2: half}) for task in range(size)]
finish, critical = run(tasks, "".join(f"done t{task} took {task}\n" for task in range(size)))
assert finish == {sum(range(size)): 1}
assert critical == dict.fromkeys(range(size), 1)
