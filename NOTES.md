# Notes

## Open questions about the spec
- **Ties.** When two paths tie for longest, is a task on either of them "on a longest path"? Here it
  is, so the chances of parallel tasks can add up to more than one.
- **What a speedup is.** The spec doesn't say. Here it has a price, and gives one task new durations
  and odds. Speedups are judged one at a time, and never in combination.
- **Whether price counts.** "Most improves the deadline odds" is read as the largest gain, whatever
  it costs. Price only breaks ties.
- **Linked delays.** Different tasks are taken to be independent. One storm that delays two tasks
  has to be written as a task that both wait for.

## Rules that must always hold
1. A shared task has the same duration on every path through it.
2. The chances of finishing in each week are exact, and total exactly one.
3. A task's chance of lying on a longest path counts just the outcomes in which it does.
4. A plan with circular dependencies is refused, and the circle shown is really in the plan.
5. A speedup is credited only with its effect on the whole project's finish. None that's passed
   over would have done more, and I'm never told to pay for one that doesn't help.
6. Rounding never tells me that something is certain, or impossible, when it isn't.
