#!/usr/bin/env python3
"""Checks that the built program, $PROGRAM, is quick and right when many branches share tasks."""
import itertools
import math
import random
import resource
from collections import Counter
from fractions import Fraction
from functools import cache, partial
from pathlib import Path

import helpers


def quick_report(plan, *options):
    """Returns the report, which has to come within seconds and in under 1 GB."""
    printed = helpers.report(plan, *options, seconds=15)
    assert resource.getrusage(resource.RUSAGE_CHILDREN).ru_maxrss < 1_000_000  # in KB
    return printed


# Below, a task's durations are a tuple of (weeks, tenths of a chance), or just ((weeks, 1),) if
# it's done. The weeks in which something can finish are a Counter of the ways to do so.
def estimate(rng, spread=4):
    least = rng.randint(0, 2 * spread)
    weeks = sorted(rng.sample(range(least, least + spread + 1), 3))
    return tuple(zip(weeks, rng.choice([(3, 5, 2), (1, 8, 1), (2, 7, 1)])))


def mean(finish):
    return Fraction(sum(week * ways for week, ways in finish.items()), finish.total())


def expect_formula(rng, needs, durations, finish_of):
    """Runs a plan, with its names and the order of its lines drawn, and checks every chance.
    `finish_of` is a formula for plans of its shape."""
    names = [f"n{number}" for number in rng.sample(range(10**6), len(needs))]
    lines = []
    for name, earlier, own in zip(names, needs, durations):
        after = [names[need] for need in earlier]
        if len(own) == 1:
            lines.append(helpers.task_line(name, after, {1: Fraction(1, 2), 9: Fraction(1, 2)}))
            lines.append(helpers.done_line(name, own[0][0]))
        else:
            lines.append(helpers.task_line(name, after, {w: Fraction(n, 10) for w, n in own}))
    rng.shuffle(lines)
    weekly, critical = helpers.chances(quick_report("".join(lines), "--exact"))

    finish = finish_of(durations)
    assert weekly == {week: Fraction(ways, finish.total()) for week, ways in finish.items() if ways}

    # A week more for a task makes the project a week later just when it's on a longest path.
    expected = {}
    for task, own in enumerate(durations):
        slower = durations[:task] + [tuple((w + 1, n) for w, n in own)] + durations[task + 1 :]
        expected[names[task]] = mean(finish_of(slower)) - mean(finish)
    assert critical == expected


@cache
def site_ways(site, designed, reviewed, week):
    """The ways for a site to have its design by one week and its build by another."""
    return sum(
        a * b * c
        for (design, a), (order, b), (build, c) in itertools.product(*site)
        if design <= designed and max(design + order, reviewed) + build <= week
    )


def finish_of_sites(durations):
    """Takes the designs, then the review, the orders and the builds. The sites are independent
    once it's known when the last design and the review end."""
    count = len(durations) // 3
    designs, review = durations[:count], durations[count]
    sites = list(zip(designs, durations[count + 1 :], durations[2 * count + 1 :]))
    latest = 3 * max(weeks for own in durations for weeks, _ in own)
    finish = Counter()
    for last, (weeks, ways) in itertools.product({w for own in designs for w, _ in own}, review):
        before = 0
        for week in range(last + weeks, latest + 1):
            by_last, sooner = (
                math.prod(site_ways(site, designed, last + weeks, week) for site in sites)
                for designed in (last, last - 1)
            )
            finish[week] += ways * (by_last - sooner - before)
            before = by_last - sooner
    return finish


def sites(count):
    orders = [[design] for design in range(count)]
    builds = [[count + 1 + site, count] for site in range(count)]
    return [[]] * count + [list(range(count))] + orders + builds


def finish_with_ends(durations):
    """Takes a permit that all the sites are after, then the sites, and then an opening."""
    finish, between = Counter(), finish_of_sites(durations[1:-1]).items()
    for choice in itertools.product(durations[0], between, durations[-1]):
        finish[sum(weeks for weeks, _ in choice)] += math.prod(ways for _, ways in choice)
    return finish


@cache
def finish_of_group(tasks):
    """Takes the week that each task is free to start, its needs in the group, and its durations."""
    finish = Counter()
    for choice in itertools.product(*(own for _, _, own in tasks)):
        ends = []
        for (free, earlier, _), (weeks, _) in zip(tasks, choice):
            ends.append(max([free] + [ends[need] for need in earlier]) + weeks)
        finish[max(ends)] += math.prod(ways for _, ways in choice)
    return finish


def finish_of_groups(needs, done, groups, durations):
    """The first `done` tasks are done, and each group is a range of the others."""
    ends = []
    for task in range(done):
        ends.append(max((ends[need] for need in needs[task]), default=0) + durations[task][0][0])
    parts = [Counter({max(ends): 1})]
    for group in groups:
        tasks = []
        for task in group:
            free = max((ends[need] for need in needs[task] if need < done), default=0)
            earlier = tuple(need - group.start for need in needs[task] if need >= done)
            tasks.append((free, earlier, durations[task]))
        parts.append(finish_of_group(tuple(tasks)))
    finish = Counter()
    for week in sorted(set().union(*parts)):
        by_week = math.prod(sum(ways for w, ways in part.items() if w <= week) for part in parts)
        finish[week] = by_week - finish.total()
    return finish


def check_saved_reports():
    for name in ["nine-sites", "twenty-sites", "sites-after-review", "trials-after-parts"]:
        case = Path(__file__).parent / "cases" / name
        plan, report = case.with_suffix(".plan").read_text(), case.with_suffix(".out").read_text()
        assert quick_report(plan) == report, name


def check_sites_with_one_review():
    """Has narrow estimates that often tie, wide ones, and some designs done."""
    shapes = [(12, 2, 0), (20, 4, 0), (20, 7, 0), (30, 3, 15)]
    for seed, (count, spread, done) in enumerate(shapes):
        rng = random.Random(seed)
        durations = [estimate(rng, spread) for _ in range(3 * count + 1)]
        durations[:done] = [((rng.randint(3, 5), 1),) for _ in range(done)]
        expect_formula(rng, sites(count), durations, finish_of_sites)


def check_sites_between_permit_and_opening():
    rng = random.Random(4)
    needs = [[]] + [[need + 1 for need in earlier] or [0] for earlier in sites(15)]
    needs.append(list(range(len(needs) - 15, len(needs))))
    expect_formula(rng, needs, [estimate(rng, 3) for _ in needs], finish_with_ends)


def check_groups_after_done_tasks():
    """Small groups are linked only through a tangle of tasks that are done. The groups are of three
    kinds, so that many of them can tie."""
    shapes = [(9, 80, 1), (40, 60, 3), (12, 40, 6), (60, 150, 4)]
    for seed, (done, count, size) in enumerate(shapes):
        rng = random.Random(seed)
        needs = [rng.sample(range(task), min(task, rng.randint(0, 2))) for task in range(done)]
        durations, groups = [((int(not earlier), 1),) for earlier in needs], []
        kinds = [
            [
                (rng.sample(range(n), min(n, rng.randint(1, 2))), estimate(rng, 2))
                for n in range(size)
            ]
            for _ in range(3)
        ]
        for _ in range(count):
            groups.append(range(len(needs), len(needs) + size))
            for earlier, own in rng.choice(kinds):
                shared = rng.sample(range(done), rng.randint(0 if earlier else 1, 3))
                needs.append([groups[-1][at] for at in earlier] + shared)
                durations.append(own)
        expect_formula(rng, needs, durations, partial(finish_of_groups, needs, done, groups))


check_saved_reports()
check_sites_with_one_review()
check_sites_between_permit_and_opening()
check_groups_after_done_tasks()
