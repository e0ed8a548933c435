# Reviews

## 2027-01-09, at 41d7d1c
One bug, about cost. I found no wrong answer and no panic.

### What I tried
- 10,000 random plans of up to nine tasks, against a brute force of my own. Whole reports matched, in
  both notations. They had ties, durations of 0 and of 10^15 weeks, tasks that are done, speedups,
  budgets, shuffled lines and names such as `done` and `after`. Moving the `done` lines changed nothing.
  A damaged copy of each was answered or refused.
- By hand: each refusal of a `done` line, 2^63 weeks, odd prices and chances, odd spaces and scripts,
  a plan given twice, a report piped back in, a folder or a missing file, and a full disk.
- The time and memory for 14 shapes of plan, such as sites that share a permit, phases, trees, 5,000
  parallel tasks and 1,000 linked tasks that are all done.

### Bug: a plan of 28 tasks with one shared review takes over 14 GB
Each of nine sites has a design, an order and a build. One review waits for all the designs, and every
build waits for it.

    for i in $(seq 9); do
      echo "task design$i: 2 30%, 3 50%, 5 20%"
      echo "task order$i after design$i: 3 30%, 4 50%, 7 20%"
      echo "task build$i after order$i, review: 6 30%, 8 50%, 11 20%"
    done > sites.plan
    echo "task review after $(seq -s ', ' -f 'design%g' 9): 1 30%, 2 50%, 4 20%" >> sites.plan
    tmp/main sites.plan    # watch its memory, or begin with 7 in place of both 9s

**The right answer** is a report within seconds: 36.04% for week 20, 6.97% for week 23, and 27.40% for
`review` lying on a longest path. A short Python script got every exact weekly and longest-path chance
in 0.13 s. It agrees exactly with the program for 2, 4, 6 and 7 sites. This is an ordinary plan, and
shared tasks are what SPEC.md is about.

**What the program did:**

| Sites | Tasks | Result |
|-|-|-|
| 6 | 19 | 0.3 s and 100 MB |
| 7 | 22 | 2.5 s and 800 MB |
| 8 | 25 | 19 s and 6 GB |
| 9 | 28 | I stopped it at 14 GB, after 27 s, with nothing printed |
| 10 | 31 | I stopped it at 14 GB, after 47 s, with nothing printed |

README.md does warn that tangled plans cost exponentially, and can run out of memory. I count this one
because seconds would do, and because nobody would expect it from that table, where plans of 50 tasks
need 400 MB at most.

### For the owner to decide
README.md or NOTES.md names each of these, so they aren't counted as bugs.

1. **The odds can rest on durations that are already ruled out.** Here it's at least week 10, so if the
   office has recorded all that's done, the permit can't take 2 weeks, and the deadline is lost. The
   report gives it 90.00%, with no warning. The ticket's cases ask for this. Should a plan be able to
   give today's week, or should the README warn of it? Today only NOTES.md does.

       task survey: 10
       task permit: 2 90%, 20 10%
       task build after permit: 9
       done survey took 10
       deadline 12

2. **Speedups on tasks that are done still cost time, and can get a plan refused.** A plan of 100 tasks,
   half of them done, had twelve speedups, all on done tasks. It took 0.4 s, and 92 s with a budget
   for all twelve, only to say that no package helps. Twelve such speedups and one live one, with a
   budget for all, are refused for having over 4,096 packages, though there's only one thing to buy.
   This bears on the open question in NOTES.md.
3. **"Best speedup" can be one that's over budget, and doesn't say so.** With `budget 100`, the report
   says `Best speedup: big, for 5,000.00`, and further down recommends a package for 50.00.
4. **Text that looks right can lose a link.** `café` with its accent typed in two ways is two tasks, if
   both are declared. `task b after a: 2`, with a zero-width space (U+200B) on each side of `after` in
   place of the spaces, is one task that waits for nothing. Neither gets a warning.

## 2027-01-09, second review, at f97a2cc
One bug, again about cost. I found no wrong answer and no panic.

### What I tried
I kept to what the first review left out.
- 8,000 random plans against a brute force of my own, with `--exact`. Half had 15 to 70 tasks and many
  ties, and half had durations that total just under 2^63. The weekly, longest-path and speedup chances
  all matched, and the tasks were in the right order.
- Circles of up to 200,000 tasks, which are shown whole, a chain of 100,000, a 200 MB comment, a 2 MB
  name, chances of 20,000 digits, and an exact report of 34 MB.
- The sample cut short at every byte, UTF-16 and Latin-1, a link, a slow pipe, closed input and output,
  and odd command lines.
- The cost of 64 plans with their lines shuffled, with one rare long delay, and at three stages of being
  done. Line order hardly mattered, and one rare delay cost up to 15 times as much.
- The cost of plans whose shared tasks are all done, which found the bug.

### Bug: a plan can take over 12 GB even when all its shared tasks are done
These are the first review's sites, some months on. The designs and the review are done, so all that's
left is an order and then a build at each of 14 sites, and no site can delay another.

    for i in $(seq 14); do
      echo "task design$i: 2 30%, 3 50%, 5 20%"
      echo "task order$i after design$i: 3 30%, 4 50%, 7 20%"
      echo "task build$i after order$i, review: 6 30%, 8 50%, 11 20%"
      echo "done design$i took 3"
    done > sites.plan
    echo "task review after $(seq -s ', ' -f 'design%g' 14): 1 30%, 2 50%, 4 20%" >> sites.plan
    echo "done review took 4" >> sites.plan
    tmp/main sites.plan    # watch its memory, or begin with 12 in place of both 14s

**The right answer** is a report at once: 55.79% for week 18 and 43.53% for week 21. The chance of lying
on a longest path is 19.47% for each build, 15.90% for each order and 52.26% for `review`. The sites are
independent now, so the chance of finishing by a week is one site's, to the power of 14. My formulas
agree exactly with the program for 10, 12 and 13 sites. The program itself gives the weekly chances of
16 sites in under 0.01 s, if each is given its own copy of the finished review.

**What the program did:**

| Sites | Tasks | Result |
|-|-|-|
| 10 | 31 | 0.15 s and 75 MB |
| 12 | 37 | 2.7 s and 1.2 GB |
| 13 | 40 | 11 s and 5 GB |
| 14 | 43 | I stopped it at 12 GB, after 13 s, with nothing printed |

It happens with no uncertain link at all, too. Here seven parts are done, and all that's left is 35
trials that can start at once, one for each three parts:

    for a in $(seq 7); do
      echo "task part$a: 2 30%, 3 50%, 5 20%"
      echo "done part$a took 3"
      for b in $(seq $((a-1))); do for c in $(seq $((b-1))); do
        echo "task trial$a$b$c after part$a, part$b, part$c: 6 30%, 8 50%, 11 20%"
      done; done
    done > trials.plan

The right answer is 99.96% for week 14, which is 1 - 0.8^35, with 20.03% for each trial and 96.52% for
each part. I stopped the program at 12 GB, after 36 s, with nothing printed. Six parts took 0.2 s.

README.md puts the exponential cost down to "uncertain branches that are cross-linked", and here all that
the branches share is known. In the first review's bug the shared tasks were uncertain, so a cure for
that one should be tried on these as well.

### For the owner to decide
These are in addition to the first review's four, and aren't counted as bugs.

1. **Delays with one cause are taken as independent, and README.md never uses that word.** Only NOTES.md
   warns of it. Say that one bad winter, with a chance of 10%, would delay both of these tasks. The
   deadline's true odds are 90%, and the report gives 99.00%. Should "Writing a plan" warn of it?

       task a: 2 90%, 9 10%
       task b after a: 2 90%, 9 10%
       deadline 11

2. **A gain too small to show can be recommended at any price.** This plan gets `Best speedup: dear, for
   1,000,000.00, raises the deadline odds from >99.99% to >99.99%`. The row for `cheap` shows the same
   odds and change. That follows the rule that price only breaks ties.

       task a: 1 99.999%, 9 0.001%
       task b: 1 99.9989%, 9 0.0011%
       deadline 5
       speedup cheap on a costs 10: 1
       speedup dear on b costs 1000000: 1

3. **A plan that's cut short can look safe.** With its lines after `task roads` lost, sample/bridge.plan
   gives 100% for the deadline, in place of 52.83%. What's left is a valid plan, so only a closing line or
   a count of tasks could catch it.
4. **`deadline ,5` is read as week 5,** though `done a took ,5` is refused.
