Chance of finishing
  week  in that week  by that week
     4        25.00%        25.00%
     5            0%        25.00%
     6        75.00%          100%

Chance of lying on a longest path
  survey     100%
  opening    100%
  road     75.00%
  rail     75.00%

Chance of finishing by the deadline, week 5: 25.00%

Speedups, each bought alone
  speedup  task     price  on time   change
  crew     road  1,200.00   50.00%  +25.00%

Best speedup: crew, for 1,200.00, raises the deadline odds from 25.00% to 50.00%.
