# Where Project Delays Meet

`delays` tells a project office how likely its project is to finish on time. You list the tasks, what
each waits for, and how long each may take. It prints the exact chance of finishing by each week, how
often each task decides the finish, and the paid speedup that most improves the odds of meeting a
deadline. Given a budget, it also finds the best package of speedups to spend it on.

## An example
This plan is in sample/opening.plan. The road and the rail each take 2 or 4 weeks, and an extra crew
could speed up the road.

    task survey: 1
    task road after survey: 2 50%, 4 50%
    task rail after survey: 2 1/2, 4 1/2
    task opening after road, rail: 1
    deadline 5
    speedup crew on road costs 1200: 2 90%, 3 10%

Build the program and run it, from the top of this project:

    stet build
    tmp/main sample/opening.plan

It prints this report:

    Chance of finishing
      week  in that week  by that week
         4        25.00%        25.00%
         5            0%        25.00%
         6        75.00%          100%

    Chance of lying on a longest path
      survey     100%
      opening    100%
      road     75.00%
      rail     75.00%

    Chance of finishing by the deadline, week 5: 25.00%

    Speedups, each bought alone
      speedup  task     price  on time   change
      crew     road  1,200.00   50.00%  +25.00%

    Best speedup: crew, for 1,200.00, raises the deadline odds from 25.00% to 50.00%.

The road and the rail each average 3 weeks, so the averages meet the deadline. But the opening waits
for whichever is later, so the odds are only 25%. A task on a longest path is one that can't take a
week more without delaying the project. Paths that tie are all longest, so the chances of parallel
tasks can add up to more than 100%. There's a larger example in sample/bridge.plan.

## Running it
The program reads the plan from the file that you name. With no file, or `-`, it reads standard input.
With `--exact`, it prints fractions in place of rounded percentages.

It exits with 1 if the plan is refused, with 2 if the command line is wrong or the file can't be read,
and with 3 if the output can't be written. If the reader of its pipe has gone, it ends quietly with 141.

## Four limits to know before you rely on a report
- **A plan has no date for today.** An unfinished task keeps all its durations, even those that have
  been ruled out. If a permit is listed as `2 90%, 20 10%` and hasn't come after ten weeks, the report
  still gives it a 90% chance of taking two. The office has to revise such durations itself.
- **Tasks are independent.** If one cause, such as a hard winter, delays several tasks, the odds can be
  too hopeful. Write such a cause as a task that they all wait for.
- **"Best speedup" ignores the budget.** It's the speedup with the largest gain, even if you can't
  afford it. With a budget, follow "Best package".
- **Price only breaks ties.** So a gain that's too small to show can be recommended at any price. A
  speedup for 1,000,000 beats one for 10 if it does the least bit more, even when both are shown as
  `+<0.01%`. Look at the prices and changes in the table before you buy.

## Writing a plan
Each line gives a task, a speedup, the deadline, the budget or a task that's done, in any order. A `#`
starts a comment.

- A task starts as soon as all that it's `after` have finished, or at week 0.
- After the colon come its possible durations in whole weeks, each with a percentage or a fraction.
  These have to total exactly one. A duration by itself is certain.
- A speedup gives one task new durations for a price, and needs a deadline to be judged by.
- Tasks can't wait for each other in a circle. Such a plan is refused, as in
  `delays: line 1: circular dependency: a after b after a`.
- A name is one word, with no `,`, `:` or `#`.
- A line is refused if it has U+200B, U+2060 or U+FEFF outside its comment. These invisible
  characters come with pasted text, and can lose a link. One U+FEFF at the very start of the plan is
  allowed. So are U+200C and U+200D, which some languages need in names.
- Other invisible characters aren't looked for. Names that only look alike, such as `café` typed in
  two ways, are different names.

## Recording the tasks that are done
As tasks finish, leave their estimates as they are, and add a line `done TASK took WEEKS` for each,
anywhere in the plan.

    task survey: 1 50%, 2 50%
    task road after survey: 2 50%, 4 50%
    done survey took 3

The report then gives the odds from what's now known, and weeks still count from the project's start.
It begins like this:

    Chance of finishing
      week  in that week  by that week
         5        50.00%        50.00%
         6            0%        50.00%
         7        50.00%          100%

- WEEKS is a whole number. It may be 0, and needn't be one that was estimated.
- A task that's done keeps its row in the tables of longest paths.
- A speedup can't change a task that's done. It keeps its row, with the change `none`, and is never
  recommended. It belongs to no package, so it doesn't count toward the limit on packages.
- A `done` line is refused if it names no task, is the second for its task, or names a task that's
  after one that isn't done, as in `delays: line 3: road is done, but it's after survey, which isn't`.

## Spending a budget
Speedups that do nothing alone may help together. A line `budget AMOUNT` has every package of them
judged, with at most one speedup for each task. It needs a deadline too.

    task road: 6
    task rail: 6
    deadline 4
    budget 1000
    speedup crew on road costs 400: 4
    speedup crane on rail costs 600: 4 75%, 6 25%

The report begins as it would with no budget, and goes on:

    What a budget of 1,000.00 can buy
         price  on time   change  speedups
      1,000.00   75.00%  +75.00%  crew, crane

    Best package: crew, crane, for 1,000.00, raises the deadline odds from 0% to 75.00%.

That table has a row for each package that's the best for some budget up to this one, so it shows
what less money would do. The best has the highest odds, then the lowest price, then the fewest
speedups, and then the first-listed speedup that the other lacks. After it come the weekly chances
and the longest paths with the best package bought. If no package helps, one line says so instead.

A plan is refused if more than 4,096 packages fit its budget, counting the empty one. That allows all
the combinations of twelve speedups, or hundreds of speedups if few can be bought together.

## What's proved, and what's only tested
The proofs cover the working out, from the plan as it was read to the numbers for the report. Reading
the text and writing the report are only tested. The proofs hold for every run that gives an answer,
however large the plan, but don't promise that it will give one.

An *outcome* gives each task one duration, so a shared task takes the same time on every path. Its
chance is the product of those durations' chances. src/outcomes.stet and src/paths.stet define this
and the longest paths, src/forecast.stet has the main claims, and src/proofs/ has the reasons. Run
`stet prove` to check the proofs, and `stet test --scripts` to run the tests.

These things are proved about the plan:
- Each duration keeps exactly the chance that was read for it. A task's chances are accepted only if
  they total one, and are never refused for their total if they do.
- Putting the tasks in order loses no task and no link, so no circle is accepted. It changes no name,
  price, deadline or budget, and each speedup stays on its own task. Durations change only for a task
  that's done.
- A task that's done takes just the weeks on its `done` line, whatever is bought.
- A plan is accepted only if each `done` line names a task, and all the tasks that it's after are done
  too.

These are proved about the odds:
- The chance of finishing in a week, or by it, is exactly that of the outcomes whose longest path
  ends in that week, or by it. That holds whichever way the odds are worked out.
- The finish is the length of the longest path (`finish_is_longest_path`). That's just when the work
  ends if each task starts as soon as it can, and no schedule ends sooner (`finish_is_when_work_ends`).
- A task's chance of lying on a longest path is exactly that of the outcomes in which it lies on
  one, counting ties.
- The finishing chances total exactly one. Each week in which the project can finish gets one row,
  in order, with that week's own chance and the sum of the chances up to it.
- A chance is rounded to the nearest 0.01%, with a half going up. It counts as impossible or certain
  only if it's exactly that.

These are proved about speedups and budgets:
- A speedup's odds are the whole project's chance of meeting the deadline, with only its own task's
  durations replaced. The subtraction that gives its change is exact.
- The best speedup raises the odds, and no other raises them more, or as much for less. Of equal ones
  it's the first listed. There's no best speedup only if none helps.
- A package's odds are the whole project's chance of meeting the deadline, with all of its speedups'
  durations in place at once. Its price is the exact sum of theirs, and it has at most one for each
  task.
- The best package fits the budget. No other that fits has better odds, or the same for less, and
  leaving out any of its speedups would lower the odds. Ties are broken as "Spending a budget" says.
- The budget's table is made from just the packages that are the best for some budget from 0 up to
  yours, cheapest first. The last is the best package.
- A speedup on a task that's done leaves the odds as they were, and is in no package at all.
- The search for packages gives up if more than 4,096 fit, and only then.

These are checked on every run, which stops with a panic if one is false:
- A circle that's found really is one. Given that, it's proved that the names in it follow the plan's
  own `after` lists.
- Splitting into cases takes each task once, after all the tasks that it waits for.
- Going by groups takes each task once, and no task that's still uncertain links two groups unless it
  was set aside.

These are only tested:
- The plan's text is read correctly. A task's second `done` line is refused, and each refusal has the
  right words and line number.
- Moving a `done` line doesn't change the report.
- The report asks the proved code the right questions: with the plan's own deadline and odds, about
  every speedup, with the plan's own budget, and about the project with the best package bought.
- A plan with too many packages is refused before any odds are worked out.
- The report is written correctly. That covers which number and name go where, including the best
  speedup's and the best package's, leaving out the row for buying nothing, the rows for weeks with no
  chance, the order of the tasks, the sign of a change, and the text of a percentage, fraction or price.
- A valid plan gets an answer at all, with no panic, in reasonable time and memory. Groups are found
  and used when they should be.

The proofs take as given the claims of Stet's own libraries, such as its big numbers.

The tests compare the odds with a slow model that tries every combination of durations and measures
every path (src/model.tests). They do so on every network of five tasks, and on random plans of up to
eight, for which they compare whole reports, with speedups, budgets and tasks that are done. They also
draw circles, line endings, amounts and invisible characters. test/large.py checks plans of up to 5,000
tasks and budgets for up to 4,096 packages. test/sites_and_groups.py checks plans with widely shared
tasks against formulas, and against a limit on time and memory.

## How it works, and what it costs
The program reads a plan's lines (src/reading.stet) and checks that they fit together (src/draft.stet).
It collapses chains and parallel branches (src/collapse.stet), and splits what's left into cases where
branches share a task (src/cases.stet and src/critical.stet). Then it writes the report
(src/report.stet).

The cases grow exponentially with the number of branches that are cross-linked at once. So if the plan
falls into four or more small groups around its done tasks and up to five shared ones, splitting gives
up when it gets costly, and the groups are worked out one at a time (src/forecast.stet and
src/groups.stet). That's just as exact. A plan may take longer when splitting gives up just before it
would have finished.

These are samples, and not bounds. Each task has three durations, unless it says otherwise.

| Plan | Time | Memory |
|-|-|-|
| 50 tasks, linked at random | usually under 1 s, up to 4 s | 20 to 350 MB |
| 20 to 200 sites of three tasks each, which share one review | up to 4 s | up to 250 MB |
| 20 such sites, with seven durations for every task | 22 s | 130 MB |
| A chain of 1,000 tasks | 4 to 7 s | 800 MB |
| 100 tasks, linked at random | 5 to 50 s | 1 to 5 GB |
| Six crews that follow each other through ten sites | over 5 minutes | 10 GB |

A tangled plan gets no limit and never an estimate, so it can run out of memory with no warning. A group
is too large to help if it has over 24 tasks, about 16 cross-linked ones, or as many outcomes as a site
with ten durations for every task. Each speedup, and each package that fits a budget, works out the
finish again. So one plan that took 0.4 s with twelve speedups took 110 s with a budget for them all.
