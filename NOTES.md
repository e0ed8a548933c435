# Notes

## Open questions about the spec
- **Ties.** When two paths tie for longest, is a task on either of them "on a longest path"? Here it
  is, so the chances of parallel tasks can add up to more than one.
- **What a speedup is.** The spec doesn't say. Here it has a price, and gives one task new durations
  and odds. Speedups are judged one at a time, and never in combination.
- **Whether price counts.** "Most improves the deadline odds" is read as the largest gain, whatever
  it costs. Price only breaks ties.
- **Linked delays.** Different tasks are taken to be independent. One storm that delays two tasks
  has to be written as a task that both wait for.
- **Plans that are too tangled to finish.** The spec gives no size, and asks for exact odds. So nothing
  is refused for its cost, and a plan of 60 tasks can take minutes and 10 GB (see README.md). Should
  it stop at a limit, or fall back on an estimate? A limit would refuse some plans that work today.
- **Names that look alike.** Two names that differ only by an invisible character, or by how an accent
  was typed, are different tasks. A need that matches no task is refused, but if both are declared
  the report has two rows that look the same. Should the second be refused as a repeat?

## Rules that must always hold
1. A shared task has the same duration on every path through it.
2. The chances of finishing in each week are exact, and total exactly one.
3. A task's chance of lying on a longest path counts just the outcomes in which it does.
4. A plan with circular dependencies is refused, and the circle shown is really in the plan.
5. A speedup is credited only with its effect on the whole project's finish. None that's passed
   over would have done more, and I'm never told to pay for one that doesn't help.
6. Rounding never tells me that something is certain, or impossible, when it isn't.

## Other rules
- Finishing in the deadline's week is on time. A plan has one deadline at most.
- A duration may be 0 weeks, for a milestone. One whose chance is 0 is ignored, and one that's listed
  twice for a task is refused.
- A plan is refused if the longest durations of all its tasks and speedups total 2^63 weeks or more.
- Names are compared exactly, so case counts. They can't hold control characters. No two tasks share
  a name, and no two speedups do.
- A line ends with LF or CR LF. One with any other line break in the middle, such as a CR by itself
  or U+2028, is refused, even if that's in a comment.
- Any kind of space parts words, including a no-break space, so a name can't hold one.
- A circle is shown with the line of its first task, and only that task is named twice.
- A plan with no tasks is refused. Only the first mistake found is shown, and only one circle.
- The weekly table runs from the earliest possible finish to the latest. A run of weeks in which the
  project can't finish shares one row, such as `5-6`.
- Percentages are rounded half up, one by one, so a column may not seem to total 100%. What would
  round to 0% or 100%, but isn't, is shown as `<0.01%` or `>99.99%`.
- Tasks are listed likeliest first, and equal ones in dependency order.
- A price has up to two decimal places and no currency or commas, and may be 0. So `15.000` is
  refused. Forms such as `.5`, `+5` and `1e3` are read too.
- A speedup's change is in percentage points. One that makes things worse is shown with a minus, and
  never recommended. Of speedups with the same gain and price, the first listed is recommended.
