# Notes

## Rules that must always hold
1. A shared task has the same duration on every path through it.
2. The chances of finishing in each week are exact, and total exactly one.
3. A task's chance of lying on a longest path counts just the outcomes in which it does.
4. A plan with circular dependencies is refused, and the circle shown is really in the plan.
5. A speedup, or a package of them together, is credited only with its effect on the whole project's
   finish.
6. No speedup that's passed over would have done more than the best, and I'm never told to pay for
   one that doesn't help.
7. The package that I'm told to buy fits my budget, and no package that fits has better odds, or the
   same for less. Leaving out any of its speedups would lower the odds.
8. A task that's done took just the weeks that its `done` line gives, whatever was estimated and
   whatever is bought. So I'm never told to pay for a speedup on it. Such a speedup is checked as any
   other, but it never changes which packages fit or which one I'm told to buy, and a budget spends no
   time on it.
9. Moving a `done` line to another place in the plan never changes the report.
10. Rounding never tells me that something is certain, or impossible, when it isn't.

## Other rules

### Reading a plan
- A line ends with LF or CR LF. One with any other line break in the middle, such as a CR by itself
  or U+2028, is refused, even if that's in a comment.
- Any kind of space that has a width parts words, including a no-break space, so a name can't hold one.
- Before the colon of a `task` or `speedup` line, and in a `budget` line, a comma parts words too. So
  `budget , 500` and `costs , 500` are read as 500. A comma that touches an amount or follows it gets
  the line refused, and so does any comma in a `deadline` or `done` line, outside its comment.
- Names are compared exactly, so case counts. They can't hold control characters. No two tasks share
  a name, and no two speedups do.
- A duration may be 0 weeks, for a milestone. One whose chance is 0 is ignored, and one that's listed
  twice for a task is refused.
- A price or a budget has up to two decimal places and no currency, and may be 0. So `15.000` is
  refused. Forms such as `.5`, `+5` and `1e3` are read too.
- A plan has at least one task, and at most one deadline and one budget.
- A `done` line has no colon. The task's own line is still needed and checked.
- A plan is refused if the longest durations of all its tasks and speedups total 2^63 weeks or more,
  either as estimated or with the weeks that were taken in place of those tasks' estimates.

### What a refusal shows
- Only the first mistake found is shown, and only one circle.
- A line that's refused for an invisible character is shown with the code of its first, as in
  `U+200B`. An odd line break in that line is shown before it, and any other mistake after.
- A circle is shown with the line of its first task, and only that task is named twice.
- A mistake in a `done` line is shown at that line. If its task is after some that aren't done, the
  refusal names the first of them in the `after` list. A circle is shown before that.
- A budget with no deadline is refused at the budget's line, even if the plan has speedups too.
- Too many packages, counting those that don't help, are refused at the budget's line, before any odds
  are worked out. Any other mistake is shown first.

### The report
- Finishing in the deadline's week is on time.
- The weekly table runs from the earliest possible finish to the latest. A run of weeks in which the
  project can't finish shares one row, such as `5-6`.
- Percentages are rounded one by one, so a column may not seem to total 100%. What would round to 0%
  or 100%, but isn't, is shown as `<0.01%` or `>99.99%`.
- Tasks are listed likeliest first, and equal ones in dependency order.
- A change is in percentage points from the plan's own odds. A speedup that makes things worse is
  shown with a minus.
- A package fits if the exact sum of its prices is no more than the budget. A sum that's too large to
  hold doesn't fit.
- The budget's table has no row for buying nothing, and a row's speedups are in the order listed.

### Time and memory
- Twenty sites that share a review are answered within seconds and in under 1 GB, whatever their tasks
  are called. So is unfinished work that falls into small groups, linked only through tasks that are done.
- Judging a package takes about as long as judging one speedup, and memory doesn't multiply with the
  number of packages.
