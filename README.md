# Where Project Delays Meet

`delays` computes exact completion odds for a network of uncertain tasks. It prints the chance of
finishing by each week, each task's chance of lying on a longest path, and the paid speedup that
most improves the odds of meeting a deadline. Given a budget, it also finds the best package of
speedups to spend it on.

    stet build
    tmp/main sample/bridge.plan            # prints what's in sample/bridge.out
    tmp/main --exact sample/bridge.plan    # fractions in place of rounded percentages

With no file, or `-`, it reads standard input. It exits with 1 if the plan is refused, 2 for a wrong
command line or a file that can't be read, and 3 if the output can't be written. A pipe that
its reader has closed ends it quietly with 141.

## Writing a plan
Each line gives a task, a speedup, the deadline, the budget or a task that's done, in any order. `#`
starts a comment.

    task survey: 1
    task road after survey: 2 50%, 4 50%
    task rail after survey: 2 1/2, 4 1/2
    task opening after road, rail: 1
    deadline 5
    speedup crew on road costs 1200: 2 90%, 3 10%

- A task starts as soon as all that it's `after` have finished, or at week 0.
- After the colon come its possible durations in whole weeks, each with a percentage or a fraction.
  These have to total exactly one. A duration by itself is certain.
- A speedup gives one task new durations for a price, and needs a deadline to be judged by.
- A name is one word, with no `,`, `:` or `#`.
- A line is refused if it has U+200B, U+2060 or U+FEFF outside its comment. These invisible
  characters come with pasted text, and can lose a link. One U+FEFF at the very start of the plan is
  allowed. So are U+200C and U+200D, which some languages need in names.
- Other invisible characters aren't looked for. Names that only look alike, such as `café` typed in
  two ways, are different names.

Road and rail each average 3 weeks, so the averages meet that deadline. But the opening waits for
whichever is later:

    Chance of finishing
      week  in that week  by that week
         4        25.00%        25.00%
         5            0%        25.00%
         6        75.00%          100%

    Chance of lying on a longest path
      survey     100%
      opening    100%
      road     75.00%
      rail     75.00%

    Chance of finishing by the deadline, week 5: 25.00%

    Speedups, each bought alone
      speedup  task     price  on time   change
      crew     road  1,200.00   50.00%  +25.00%

    Best speedup: crew, for 1,200.00, raises the deadline odds from 25.00% to 50.00%.

Paths that tie are all longest. A circle is refused, as in
`delays: line 1: circular dependency: a after b after a`.

## Recording the tasks that are done
As tasks finish, leave their estimates as they are, and add a line `done TASK took WEEKS` for each,
anywhere in the plan.

    task survey: 1 50%, 2 50%
    task road after survey: 2 50%, 4 50%
    done survey took 3

The report then gives the odds from what's now known. Weeks still count from the project's start:

    Chance of finishing
      week  in that week  by that week
         5        50.00%        50.00%
         6            0%        50.00%
         7        50.00%          100%

- WEEKS is a whole number. It may be 0, and needn't be one that was estimated.
- A task that's done keeps its row in the tables of longest paths.
- A speedup can't change a task that's done. It keeps its row, with the change `none`, and is never
  recommended. It belongs to no package, so it doesn't count toward the limit on packages.
- A `done` line is refused if it names no task, is the second for its task, or names a task that's
  after one that isn't done, as in `delays: line 3: road is done, but it's after survey, which isn't`.

## Spending a budget
Speedups that do nothing alone may help together. A line `budget AMOUNT` has every package of them
judged, with at most one speedup for each task. It needs a deadline too.

    task road: 6
    task rail: 6
    deadline 4
    budget 1000
    speedup crew on road costs 400: 4
    speedup crane on rail costs 600: 4 75%, 6 25%

The report begins as it would with no budget, and goes on:

    What a budget of 1,000.00 can buy
         price  on time   change  speedups
      1,000.00   75.00%  +75.00%  crew, crane

    Best package: crew, crane, for 1,000.00, raises the deadline odds from 0% to 75.00%.

That table has a row for each package that's the best for some budget up to this one, so it shows
what less money would do. The best has the highest odds, then the lowest price, then the fewest
speedups, and then the first-listed speedup that the other lacks. After it come the weekly chances
and the longest paths with the best package bought. If no package helps, one line says so instead.

A plan is refused if more than 4,096 packages fit its budget, counting the empty one. That allows all
the combinations of twelve speedups, or hundreds of speedups if few can be bought together.

## How it works, and how large a plan can be
It collapses chains and parallel branches (src/collapse.stet), and then splits what's left into
cases where branches share a task (src/cases.stet). All chances are fractions of any size.

There's no limit on a plan's tasks, but the cases grow exponentially with the number of branches
that are cross-linked at the same time. So when they get too many, it tries another way, which is
just as exact (src/groups.stet). It sets aside the tasks that are done, and up to five that are
widely shared, such as a review. If what's left falls into four or more small groups, it works those
out one at a time. Such plans are quick, whatever their tasks are called. With three durations for
every task:

| Plan | Time | Memory |
|-|-|-|
| 20 sites, each with a design, an order and a build, and one review between designs and builds | under 1 s | 30 to 250 MB |
| The same with durations anywhere from 1 to 52 weeks | 4 s | 170 MB |
| The same with five durations for every task, or seven | 2 to 9 s, or 22 s | 130 MB |
| 200 such sites | 1 to 3 s | 20 to 210 MB |
| 200 such sites, with the designs and the review done | 0.4 s | 4 MB |
| 1,000 of those | 13 s | 40 MB |
| 30 groups of 12 tasks, linked only through tasks that are done | 1 s | 10 MB |
| 300 groups of 5, linked that way | 2 s | 15 MB |

Other tangles are costly, and get no limit and no estimate. A plan is one of those if any of its
groups has more than 24 tasks, or too many outcomes: about 16 cross-linked tasks can be too many,
and so can a site with ten durations for every task. It may be one if its sites go through several
reviews in turn, or if many unfinished tasks are shared. With three durations for every task:

| Plan | Time | Memory |
|-|-|-|
| 50 tasks, linked at random | usually under 1 s, up to 4 s | 20 to 350 MB |
| 100 tasks, each after up to three of the eight before it | under 1 s to 8 s | 20 to 650 MB |
| 5,000 parallel tasks | 1 to 2 s | 60 MB |
| A chain of 1,000 tasks | 4 to 7 s | 800 MB |
| Five crews that follow each other through ten sites (50 tasks) | 9 s | 400 MB |
| The same with six crews (60 tasks) | over 5 minutes | 10 GB |
| 100 tasks, linked at random | 5 to 50 s | 1 to 5 GB |
| Five cross-linked teams of 20 tasks | 1 s to over 100 s | up to 6 GB or more |

These are samples, and not bounds. A plan that's more tangled can run out of memory, with no warning.
Each speedup works out the finish again. Just choosing the order of work takes about 6 s for 1,000
tasks that are linked at random, even if all their durations are certain.

Each package that fits a budget works out the finish again too, so multiply by their number. A tangle
of 32 tasks took 0.4 s with twelve speedups, and 110 s with a budget for all 4,096 of their packages.
It needed under 20 MB both times, since only the odds of the table's rows are kept. Twenty sites with a
review took 17 s with a budget for 256 packages.

## What's proved, and what's only tested
The proofs cover the working out, from the plan as it was read to the numbers for the report. Reading
the text and writing the report are only tested. The proofs hold for every run that gives an answer,
however large the plan, but don't promise that it will give one.

An *outcome* gives each task one duration, so a shared task takes the same time on every path. Its
chance is the product of those durations' chances. src/outcomes.stet and src/paths.stet define this
and the longest paths, src/forecast.stet has the main claims, and src/proofs/ has the reasons.

Proved about the plan:
- Each duration keeps exactly the chance that was read for it. A task's chances are accepted only if
  they total one, and are never refused for their total if they do.
- Putting the tasks in order loses no task and no link, so no circle is accepted. It changes no name,
  price, deadline or budget, and each speedup stays on its own task. Durations change only for a task
  that's done.
- A task that's done takes just the weeks on its `done` line, whatever is bought.
- A plan is accepted only if each `done` line names a task, and all the tasks that it's after are done
  too.

Proved about the odds:
- The chance of finishing in a week, or by it, is exactly that of the outcomes whose longest path
  ends in that week, or by it. So collapsing, splitting and going by groups change nothing. The longest
  path ends just when the work does if each task starts as soon as it can, and no schedule ends sooner.
- A task's chance of lying on a longest path is exactly that of the outcomes in which it lies on
  one, counting ties.
- The finishing chances total exactly one. Each week in which the project can finish gets one row,
  in order, with that week's own chance and the sum of the chances up to it.
- A chance is rounded to the nearest 0.01%, with a half going up. It counts as impossible or certain
  only if it's exactly that.

Proved about speedups and budgets:
- A speedup's odds are the whole project's chance of meeting the deadline, with only its own task's
  durations replaced. The subtraction that gives its change is exact.
- The best speedup raises the odds, and no other raises them more, or as much for less. Of equal ones
  it's the first listed. There's no best speedup only if none helps.
- A package's odds are the whole project's chance of meeting the deadline, with all of its speedups'
  durations in place at once. Its price is the exact sum of theirs, and it has at most one for each
  task.
- The best package fits the budget. No other that fits has better odds, or the same for less, and
  leaving out any of its speedups would lower the odds. Ties are broken as "Spending a budget" says.
- The budget's table is made from just the packages that are the best for some budget from 0 up to
  yours, cheapest first. The last is the best package.
- A speedup on a task that's done leaves the odds as they were, and is in no package at all.
- The search for packages gives up if more than 4,096 fit, and only then.

Checked on every run, which stops with a panic if one is false:
- A circle that's found really is one. Given that, it's proved that the names in it follow the plan's
  own `after` lists.
- Splitting takes each task once, after all the tasks that it waits for.
- Going by groups takes each task once, and no task that's still uncertain links two groups unless it
  was set aside.

Only tested:
- reading the plan's text, including refusing a task's second `done` line, and the words and line
  number of a refusal
- that moving a `done` line doesn't change the report
- that the report asks the proved code the right questions: with the plan's own deadline and odds,
  about every speedup, with the plan's own budget, and about the project with the best package bought
- that a plan with too many packages is refused, before any odds are worked out
- writing the report: which number and name go where, including the best speedup's and the best
  package's, leaving out the row for buying nothing, the rows for weeks with no chance, the order of
  the tasks, the sign of a change, and the text of a percentage, fraction or price
- that a valid plan gets an answer at all, with no panic, and the time and memory that it takes,
  including that groups are found and used when they should be

The proofs take as given the claims of Stet's own libraries, such as its big numbers.

The tests compare with a model that tries every combination of durations and measures every path, on
every network of five tasks and on random ones of up to eight. For the random ones they compare
whole reports, row by row, in both notations. For a budget, the model tries every set of six
speedups on up to five tasks. Whole reports are compared with some tasks done too, and with their
lines moved. Circles are drawn at random, and their message is read back against the plan's text.
Line endings, prices, deadlines, budgets and the weeks taken are drawn too, and invisible characters
are tried at every place in a plan. The small networks are also worked out by groups, which are
drawn at random. test/sites_and_groups.py checks sites with a review, and groups that share only tasks that
are done, against formulas and a limit on time and memory. test/large.py checks plans of 100 to
5,000 tasks, some with a deadline and speedups or with tasks done, and budgets for up to 4,096
packages or 300 speedups.
