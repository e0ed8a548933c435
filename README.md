# Where Project Delays Meet

`delays` computes exact completion odds for a network of uncertain tasks. It prints the chance of
finishing by each week, each task's chance of lying on a longest path, and the paid speedup that
most improves the odds of meeting a deadline.

    stet build
    tmp/main sample/bridge.plan            # prints what's in sample/bridge.out
    tmp/main --exact sample/bridge.plan    # fractions in place of rounded percentages

With no file, or `-`, it reads standard input. It exits with 1 if the plan is refused, 2 for a wrong
command line or a file that can't be read, and 3 if the output can't be written.

## Writing a plan
Each line gives a task, a speedup or the deadline, in any order. `#` starts a comment.

    task survey: 1
    task road after survey: 2 50%, 4 50%
    task rail after survey: 2 1/2, 4 1/2
    task opening after road, rail: 1
    deadline 5
    speedup crew on road costs 1200: 2 90%, 3 10%

- A task starts as soon as all that it's `after` have finished, or at week 0.
- After the colon come its possible durations in whole weeks, each with a percentage or a fraction.
  These have to total exactly one. A duration by itself is certain.
- A speedup gives one task new durations for a price, and needs a deadline to be judged by.
- A name is one word, with no `,`, `:` or `#`.

Road and rail each average 3 weeks, so the averages meet that deadline. But the opening waits for
whichever is later:

    Chance of finishing
      week  in that week  by that week
         4        25.00%        25.00%
         5            0%        25.00%
         6        75.00%          100%

    Chance of lying on a longest path
      survey     100%
      opening    100%
      road     75.00%
      rail     75.00%

    Chance of finishing by the deadline, week 5: 25.00%

    Speedups, each bought alone
      speedup  task     price  on time   change
      crew     road  1,200.00   50.00%  +25.00%

    Best speedup: crew, for 1,200.00, raises the deadline odds from 25.00% to 50.00%.

Paths that tie are all longest. A circle is refused, as in
`delays: line 1: circular dependency: a after b after a`.

## How it works, and how large a plan can be
It collapses chains and parallel branches (src/collapse.stet), and then splits what's left into
cases where branches share a task (src/cases.stet). All chances are fractions of any size.

There's no limit on a plan, but the cases grow exponentially with the number of uncertain branches
that are cross-linked at the same time. With three durations for every task:

| Plan | Time | Memory |
|-|-|-|
| 50 tasks, linked at random | under 1 s | 30 MB |
| 100 tasks, each after up to three of the eight before it | 1 s | 200 MB |
| 5,000 parallel tasks | 1 s | 60 MB |
| A chain of 1,000 tasks | 4 s | 800 MB |
| 100 tasks, linked at random | 5 to 50 s | 1 to 5 GB |
| Five cross-linked teams of 20 tasks | 1 s to over 100 s | up to 6 GB or more |

A plan that's more tangled than these can run out of memory. Each speedup works out the finish again.

## What's proved, and what's only tested
Proved, for every run that gives an answer:
- The chances of finishing in each week total exactly one, as do the cases at every step. The chance
  by a week is the sum of the chances up to it.
- Combining two independent sets of odds counts each pair of outcomes once, with the product of
  their chances.
- Given each speedup's deadline odds, the one that's recommended improves on the plan's, and no other
  does more, or as much for less. None is recommended only if none helps.
- A chance is rounded to the nearest 0.01%, and is called 0% or 100% only if it's exactly that.

Checked on every run: each task's chances total one, and each task is worked out after all that it
needs, so no circle gets through.

Only tested, against a model that tries every combination of durations and measures every path:
- that collapsing and splitting give the right finishing odds, with a shared task taking the same
  time on every path
- each task's chance of lying on a longest path
- each speedup's deadline odds, and the text of the report

The model is run on every network of five tasks, and on random ones of up to eight. test/large.py
checks plans of 100 to 5,000 tasks. Reading a plan, and that a circle which is shown is really in
it, are tested too.
