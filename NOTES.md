# Notes

## Open questions about the spec
- Should `budget , 500` and `costs , 500` be refused, as `deadline , 5` is? A digit may have been lost
  there too. They're read as 500, since the ticket allows no other new refusal.

## Rules that must always hold
1. A shared task has the same duration on every path through it.
2. The chances of finishing in each week are exact, and total exactly one.
3. A task's chance of lying on a longest path counts just the outcomes in which it does.
4. A plan with circular dependencies is refused, and the circle shown is really in the plan.
5. A speedup is credited only with its effect on the whole project's finish. None that's passed
   over would have done more, and I'm never told to pay for one that doesn't help.
6. Rounding never tells me that something is certain, or impossible, when it isn't.
7. The package that I'm told to buy fits my budget, and no package that fits has better odds, or the
   same for less. Leaving out any of its speedups would lower the odds.
8. A package is credited only with its joint effect on the whole project's finish.
9. A plan with no budget gets a report that says nothing of packages, and no time is spent on them.
10. A task that's done took just the weeks that its `done` line gives, whatever was estimated and
    whatever is bought. So I'm never told to pay for a speedup on it.
11. Moving a `done` line to another place in the plan never changes the report.
12. A plan with no `done` line gets its report from its estimates alone, and is no slower for it.
13. Adding a speedup on a task that's done never changes which packages fit, or which one I'm told
    to buy.

## Other rules
- Paths that tie are all longest, so the chances of parallel tasks can add up to more than one.
- Tasks are independent. One storm that delays two tasks has to be written as a task that both wait
  for.
- Twenty sites that share a review are answered within seconds and in under 1 GB, whatever their tasks
  are called. So is unfinished work that falls into small groups, linked only through tasks that are done.
- Any other tangled plan gets no limit, and never an estimate. README.md gives its cost.
- Finishing in the deadline's week is on time. A plan has one deadline at most, and its line is
  refused if it has a comma anywhere outside its comment.
- A duration may be 0 weeks, for a milestone. One whose chance is 0 is ignored, and one that's listed
  twice for a task is refused.
- A plan is refused if the longest durations of all its tasks and speedups total 2^63 weeks or more,
  either as estimated or with the weeks that were taken in place of those tasks' estimates.
- Names are compared exactly, so case counts. They can't hold control characters. No two tasks share
  a name, and no two speedups do.
- A line ends with LF or CR LF. One with any other line break in the middle, such as a CR by itself
  or U+2028, is refused, even if that's in a comment.
- Any kind of space that has a width parts words, including a no-break space, so a name can't hold one.
- A line that's refused for an invisible character is shown with the code of its first, as in
  `U+200B`. An odd line break in that line is shown before it, and any other mistake after.
- A circle is shown with the line of its first task, and only that task is named twice.
- A plan with no tasks is refused. Only the first mistake found is shown, and only one circle.
- The weekly table runs from the earliest possible finish to the latest. A run of weeks in which the
  project can't finish shares one row, such as `5-6`.
- Percentages are rounded half up, one by one, so a column may not seem to total 100%. What would
  round to 0% or 100%, but isn't, is shown as `<0.01%` or `>99.99%`.
- Tasks are listed likeliest first, and equal ones in dependency order.
- A price has up to two decimal places and no currency or commas, and may be 0. So `15.000` is
  refused. Forms such as `.5`, `+5` and `1e3` are read too.
- A speedup replaces one task's durations, unless that task is done. The best single speedup has the
  largest gain, even if it's over budget. Price only breaks ties.
- A speedup's change is in percentage points. One that makes things worse is shown with a minus, and
  never recommended. Of speedups with the same gain and price, the first listed is recommended.
- A plan has one budget at most, on any line. Its amount is written and checked as a price is. With no
  deadline, it's refused at the budget's line, even if the plan has speedups too.
- A package holds at most one speedup for each task, and may be empty. It fits if the exact sum of its
  prices is no more than the budget. A sum that's too large to hold doesn't fit.
- Of two packages, the better has the higher exact odds, then the lower price, then fewer speedups,
  and then the first-listed speedup that only one of them holds.
- The budget's table has a row, cheapest first, for each package that's the best for some budget from 0
  up to the plan's, but none for buying nothing. Its change is from the plan's own odds, and its
  speedups are in the order listed. The last row is recommended, and gets its own tables of weeks and
  longest paths. If buying nothing is best, one line says so in place of all that.
- If more than 4,096 packages fit, counting the empty one and those that don't help, the plan is
  refused at the budget's line, before any odds are worked out. Any other mistake is shown first.
- Judging a package takes about as long as judging one speedup, and memory doesn't multiply with the
  number of packages.
- `done TASK took WEEKS` has no commas or colon. Its weeks may be 0, or any that weren't estimated. The
  task's own line is still needed and checked, and the task keeps its rows.
- A plan is refused at a `done` line that's malformed, names no task, is its task's second, or names a
  task that's after one that isn't done. That last refusal names the first such task in the `after`
  list, and a circle is shown before it.
- A `done` line says nothing of today's date, so the other tasks keep all their durations, even those
  that would have ended by now.
- A speedup on a task that's done is checked as any other, and its row shows the change `none`. It
  belongs to no package, so it doesn't count toward the 4,096, and a budget spends no time on it.
