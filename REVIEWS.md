# Reviews

## 2027-01-09, at 41d7d1c
One bug, about cost. I found no wrong answer and no panic.

### What I tried
- 10,000 random plans of up to nine tasks, against a brute force of my own. Whole reports matched, in
  both notations. They had ties, durations of 0 and of 10^15 weeks, tasks that are done, speedups,
  budgets, shuffled lines and names such as `done` and `after`. Moving the `done` lines changed nothing.
  A damaged copy of each was answered or refused.
- By hand: each refusal of a `done` line, 2^63 weeks, odd prices and chances, odd spaces and scripts,
  a plan given twice, a report piped back in, a folder or a missing file, and a full disk.
- The time and memory for 14 shapes of plan, such as sites that share a permit, phases, trees, 5,000
  parallel tasks and 1,000 linked tasks that are all done.

### Bug: a plan of 28 tasks with one shared review takes over 14 GB
Each of nine sites has a design, an order and a build. One review waits for all the designs, and every
build waits for it.

    for i in $(seq 9); do
      echo "task design$i: 2 30%, 3 50%, 5 20%"
      echo "task order$i after design$i: 3 30%, 4 50%, 7 20%"
      echo "task build$i after order$i, review: 6 30%, 8 50%, 11 20%"
    done > sites.plan
    echo "task review after $(seq -s ', ' -f 'design%g' 9): 1 30%, 2 50%, 4 20%" >> sites.plan
    tmp/main sites.plan    # watch its memory, or begin with 7 in place of both 9s

**The right answer** is a report within seconds: 36.04% for week 20, 6.97% for week 23, and 27.40% for
`review` lying on a longest path. A short Python script got every exact weekly and longest-path chance
in 0.13 s. It agrees exactly with the program for 2, 4, 6 and 7 sites. This is an ordinary plan, and
shared tasks are what SPEC.md is about.

**What the program did:**

| Sites | Tasks | Result |
|-|-|-|
| 6 | 19 | 0.3 s and 100 MB |
| 7 | 22 | 2.5 s and 800 MB |
| 8 | 25 | 19 s and 6 GB |
| 9 | 28 | I stopped it at 14 GB, after 27 s, with nothing printed |
| 10 | 31 | I stopped it at 14 GB, after 47 s, with nothing printed |

README.md does warn that tangled plans cost exponentially, and can run out of memory. I count this one
because seconds would do, and because nobody would expect it from that table, where plans of 50 tasks
need 400 MB at most.

### For the owner to decide
README.md or NOTES.md names each of these, so they aren't counted as bugs.

1. **The odds can rest on durations that are already ruled out.** Here it's at least week 10, so if the
   office has recorded all that's done, the permit can't take 2 weeks, and the deadline is lost. The
   report gives it 90.00%, with no warning. The ticket's cases ask for this. Should a plan be able to
   give today's week, or should the README warn of it? Today only NOTES.md does.

       task survey: 10
       task permit: 2 90%, 20 10%
       task build after permit: 9
       done survey took 10
       deadline 12

2. **Speedups on tasks that are done still cost time, and can get a plan refused.** A plan of 100 tasks,
   half of them done, had twelve speedups, all on done tasks. It took 0.4 s, and 92 s with a budget
   for all twelve, only to say that no package helps. Twelve such speedups and one live one, with a
   budget for all, are refused for having over 4,096 packages, though there's only one thing to buy.
   This bears on the open question in NOTES.md.
3. **"Best speedup" can be one that's over budget, and doesn't say so.** With `budget 100`, the report
   says `Best speedup: big, for 5,000.00`, and further down recommends a package for 50.00.
4. **Text that looks right can lose a link.** `café` with its accent typed in two ways is two tasks, if
   both are declared. `task b after a: 2`, with a zero-width space (U+200B) on each side of `after` in
   place of the spaces, is one task that waits for nothing. Neither gets a warning.
