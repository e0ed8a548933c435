#!/usr/bin/env python3
"""Runs large plans through the built program, $PROGRAM, and checks its exact answers."""
import itertools
import math
import random
from collections import Counter
from fractions import Fraction

import helpers

HALF = Fraction(1, 2)
COIN = {1: HALF, 2: HALF}
ONE_WEEK = {1: Fraction(1)}


def plan_text(tasks, speedups=()):
    """Takes (needs, {weeks: chance}) for each task, and (task, price, {weeks: chance}) for each
    speedup. They're named by their numbers, as t0 and s0."""
    plan = ""
    for number, (needs, durations) in enumerate(tasks):
        plan += helpers.task_line(f"t{number}", [f"t{need}" for need in needs], durations)
    for number, (task, price, durations) in enumerate(speedups):
        plan += f"speedup s{number} on t{task} costs {price}: {helpers.durations_text(durations)}\n"
    return plan


def exact_sections(plan):
    return helpers.sections(helpers.report(plan, "--exact"))


def forecast(tasks, done_lines=""):
    """Returns the program's weekly chances, and each task's of lying on a longest path."""
    finish, critical = helpers.chances(helpers.report(plan_text(tasks) + done_lines, "--exact"))
    return finish, {int(name[1:]): chance for name, chance in critical.items()}


def expect_speedups(tasks, deadline, speedups, finish_of):
    """Takes a function that gives a plan's weekly chances. Checks all that's printed about the
    deadline, and returns the best speedup's number."""

    def on_time(plan):
        return sum(chance for week, chance in finish_of(plan).items() if week <= deadline)

    planned, rows, helpful = on_time(tasks), [], []
    for number, (task, price, durations) in enumerate(speedups):
        odds = on_time(tasks[:task] + [(tasks[task][0], durations)] + tasks[task + 1 :])
        change = "none" if odds == planned else f"{'+' if odds > planned else ''}{odds - planned}"
        rows.append([f"s{number}", f"t{task}", f"{price:,}.00", str(odds), change])
        if odds > planned:
            helpful.append((-odds, price, number))

    advice, best = "No speedup improves the deadline odds.", None
    if helpful:
        odds, price, best = min(helpful)
        advice = f"Best speedup: s{best}, for {price:,}.00, raises the deadline odds"
        advice += f" from {planned} to {-odds}."

    plan = plan_text(tasks, speedups) + f"deadline {deadline}\n"
    _, _, [odds_line], table, [last_line] = exact_sections(plan)
    assert " ".join(odds_line) == f"Chance of finishing by the deadline, week {deadline}: {planned}"
    assert table[2:] == rows
    assert " ".join(last_line) == advice
    return best


def expect_budget(tasks, deadline, budget, speedups, on_time):
    """Takes a function that gives a plan's chance of meeting the deadline.
    Checks the budget's table, and returns how many packages fit and how many rows there are."""
    ranked = []
    for size in itertools.count():
        before = len(ranked)
        for held in itertools.combinations(range(len(speedups)), size):
            price = sum(speedups[number][1] for number in held)
            changed = {speedups[number][0]: speedups[number][2] for number in held}
            if price <= budget and len(changed) == size:
                sped = [(needs, changed.get(task, own)) for task, (needs, own) in enumerate(tasks)]
                ranked.append((-on_time(sped), price, size, held))
        if len(ranked) == before:
            break

    # Going down from the best, a package is the best for some budget if it's the cheapest so far.
    rows, least, planned = [], budget + 1, on_time(tasks)
    for odds, price, _, held in sorted(ranked):
        if price < least and held:
            names = ", ".join(f"s{number}" for number in held)
            rows.insert(0, f"{price:,}.00 {-odds} +{-odds - planned} {names}".split())
        least = min(least, price)

    plan = plan_text(tasks, speedups) + f"deadline {deadline}\nbudget {budget}\n"
    assert exact_sections(plan)[5][2:] == rows
    return len(ranked), len(rows)


def every_outcome(tasks):
    """The textbook critical path method, on every combination of durations."""
    finish, critical = Counter(), dict.fromkeys(range(len(tasks)), 0)
    for choice in itertools.product(*(durations.items() for _, durations in tasks)):
        chance = math.prod(p for _, p in choice if p != 1)
        ends = []
        for (needs, _), (weeks, _) in zip(tasks, choice):
            ends.append(max((ends[need] for need in needs), default=0) + weeks)
        finish[max(ends)] += chance
        latest = [max(ends)] * len(tasks)
        for task in reversed(range(len(tasks))):
            if latest[task] == ends[task]:
                critical[task] += chance
            for need in tasks[task][0]:
                latest[need] = min(latest[need], latest[task] - choice[task][0])
    return dict(finish), critical


def all_take_a_week(tasks):
    """The chance that parallel tasks are all over by week 1."""
    return math.prod(durations[1] for _, durations in tasks)


def tangle(rng, size):
    """Each task needs up to three of the eight before it."""
    nearby = (range(max(task - 8, 0), task) for task in range(size))
    return [rng.sample(tasks, min(len(tasks), rng.choice([1, 1, 2, 2, 3]))) for tasks in nearby]


def uncertain(rng):
    least = rng.randint(1, 8)
    weeks = [least, least + rng.randint(1, 2), least + rng.randint(3, 6)]
    return dict(zip(weeks, [Fraction(3, 10), Fraction(5, 10), Fraction(2, 10)]))


def certain_tangle(rng, size):
    return [(needs, {rng.randint(0, 3): Fraction(1)}) for needs in tangle(rng, size)]


def chain(size):
    return [([task - 1] if task else [], COIN) for task in range(size)]


def twelve_crews(rng):
    """Twelve crews follow each other through twelve sites. Its odds are out of reach."""
    tasks = []
    for crew, site in itertools.product(range(12), repeat=2):
        needs = [12 * c + s for c, s in [(crew - 1, site), (crew, site - 1)] if min(c, s) >= 0]
        tasks.append((needs, uncertain(rng)))
    return tasks


def check_tangles_against_every_outcome():
    """Only six tasks are uncertain, so that every outcome can be tried."""
    recommended = set()
    for seed in range(12):
        rng = random.Random(seed)
        tasks = certain_tangle(rng, 120)
        doubtful = rng.sample(range(120), 6)
        for task in doubtful:
            tasks[task] = (tasks[task][0], uncertain(rng))
        finish, critical = every_outcome(tasks)
        assert forecast(tasks) == (finish, critical), f"seed {seed}"

        # Three of those can be made certain, and one may turn out slower.
        speedups = [(task, rng.choice([500, 1500]), ONE_WEEK) for task in doubtful[:3]]
        speedups.append((doubtful[3], 0, {0: Fraction(1, 3), 20: Fraction(2, 3)}))
        deadline = sorted(finish)[len(finish) // 2 - 1]
        best = expect_speedups(tasks, deadline, speedups, lambda plan: every_outcome(plan)[0])
        recommended.add(best)
    assert len(recommended) > 2


def check_tangle_against_its_mirror():
    """All 100 tasks are uncertain. Reversing every link leaves the paths as they were, but splits
    into quite different cases."""
    rng = random.Random(1)
    tasks = [(needs, uncertain(rng)) for needs in tangle(rng, 100)]
    finish, critical = forecast(tasks)
    mirrored = [
        ([99 - other for other in range(100) if task in tasks[other][0]], tasks[task][1])
        for task in reversed(range(100))
    ]
    assert forecast(mirrored) == (finish, {99 - task: chance for task, chance in critical.items()})


def check_long_chain():
    size = 1000
    finish, critical = forecast(chain(size))
    assert finish == {size + more: math.comb(size, more) * HALF**size for more in range(size + 1)}
    assert set(critical.values()) == {1}


def check_many_parallel_tasks():
    size = 5000
    finish, critical = forecast([([], COIN)] * size)
    assert finish == {1: HALF**size, 2: 1 - HALF**size}
    assert set(critical.values()) == {HALF + HALF**size}


def check_speedups_on_tiny_odds():
    """Making one of 5,000 parallel tasks certain doubles odds that are far too small for a float.
    The first of the two cheapest wins, over a free one that does less."""
    tasks = [([], COIN)] * 5000
    speedups = [(0, 0, {1: Fraction(3, 4), 2: Fraction(1, 4)})]
    speedups += [(task, price, ONE_WEEK) for task, price in [(7, 900), (4999, 800), (3, 800)]]
    assert expect_speedups(tasks, 1, speedups, lambda plan: {1: all_take_a_week(plan)}) == 2


def check_most_packages_that_may_fit():
    """Each costs more than the last and does more, so all get a row."""
    tasks = [([], {1: Fraction(1, 2 ** 2**n), 2: 1 - Fraction(1, 2 ** 2**n)}) for n in range(12)]
    speedups = [(n, 2**n, ONE_WEEK) for n in range(12)]
    assert expect_budget(tasks, 1, 4095, speedups, all_take_a_week) == (4096, 4095)


def check_hundreds_of_speedups():
    """Few of them can be bought together."""
    rng = random.Random(2)
    chances = [Fraction(rng.randint(1, 49), 50) for _ in range(60)]
    tasks = [([], {1: chance, 2: 1 - chance}) for chance in chances]
    speedups = [(rng.randrange(60), rng.randint(34, 160), ONE_WEEK) for _ in range(300)]
    packages, rows = expect_budget(tasks, 1, 100, speedups, all_take_a_week)
    assert packages > 500 and rows > 2


def check_budget_for_tangle():
    """Any of four tasks can make it miss its deadline, and each of them has two speedups."""
    rng = random.Random(3)
    tasks = certain_tangle(rng, 120)
    doubtful = rng.sample(range(120), 4)
    for task in doubtful:
        tasks[task] = (tasks[task][0], {5: HALF, 100: HALF})
    deadline = min(every_outcome(tasks)[0])
    better = [{5: Fraction(1)}, {0: Fraction(3, 4), 100: Fraction(1, 4)}]
    speedups = [(task, rng.randint(1, 9), odds) for task in doubtful for odds in better]

    def by_deadline(plan):
        return sum(chance for week, chance in every_outcome(plan)[0].items() if week <= deadline)

    packages, rows = expect_budget(tasks, deadline, 20, speedups, by_deadline)
    assert packages > 50 and rows > 2


def check_too_many_packages_are_refused_before_any_odds():
    tasks = twelve_crews(random.Random(3))
    speedups = [(task, 1, ONE_WEEK) for task in range(len(tasks))]
    result = helpers.run("budget 2\ndeadline 1\n" + plan_text(tasks, speedups), seconds=10)
    assert (result.returncode, result.stdout) == (1, "")
    assert result.stderr.startswith("delays: line 1: more than 4,096 packages fit the budget;")


def check_crews_once_most_is_done():
    """That brings their odds within reach. Each task took longer than was estimated."""
    tasks = twelve_crews(random.Random(4))
    known, done_lines = list(tasks), ""
    for task, (needs, durations) in enumerate(tasks):
        if task // 12 + task % 12 < 20:
            weeks = max(durations) + 1
            known[task] = (needs, {weeks: Fraction(1)})
            done_lines = helpers.done_line(f"t{task}", weeks) + done_lines
    assert forecast(tasks, done_lines) == every_outcome(known)


def check_long_chain_that_is_all_done():
    size = 5000
    done_lines = "".join(helpers.done_line(f"t{task}", task) for task in range(size))
    finish, critical = forecast(chain(size), done_lines)
    assert finish == {sum(range(size)): 1}
    assert critical == dict.fromkeys(range(size), 1)


check_tangles_against_every_outcome()
check_tangle_against_its_mirror()
check_long_chain()
check_many_parallel_tasks()
check_speedups_on_tiny_odds()
check_most_packages_that_may_fit()
check_hundreds_of_speedups()
check_budget_for_tangle()
check_too_many_packages_are_refused_before_any_odds()
check_crews_once_most_is_done()
check_long_chain_that_is_all_done()
