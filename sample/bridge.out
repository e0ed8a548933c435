Chance of finishing
  week  in that week  by that week
    17        11.38%        11.38%
    18         2.63%        14.00%
    19        21.00%        35.00%
    20        17.83%        52.83%
    21        11.83%        64.67%
    22        24.08%        88.75%
    23         3.75%        92.50%
    24         3.75%        96.25%
    25         3.75%          100%

Chance of lying on a longest path
  opening    100%
  deck     92.54%
  survey   84.96%
  design   84.96%
  piers    69.88%
  permits  27.33%
  steel    23.83%
  roads    11.83%

Chance of finishing by the deadline, week 20: 52.83%

Speedups, each bought alone
  speedup      task        price  on time   change
  drones       survey  15,000.00   64.75%  +11.92%
  second-mill  steel   40,000.00   60.33%   +7.50%
  night-shift  roads   25,000.00   57.67%   +4.83%

Best speedup: drones, for 15,000.00, raises the deadline odds from 52.83% to 64.75%.
