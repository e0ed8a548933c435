Chance of finishing
  week  in that week  by that week
    13        <0.01%        <0.01%
    14        <0.01%        <0.01%
    15        <0.01%        <0.01%
    16         0.02%         0.02%
    17         0.86%         0.88%
    18        10.29%        11.17%
    19        22.37%        33.54%
    20        29.08%        62.63%
    21        22.97%        85.59%
    22         4.71%        90.30%
    23         7.71%        98.01%
    24         1.74%        99.75%
    25         0.25%          100%

Chance of lying on a longest path
  design7   32.46%
  build7    31.93%
  order7    31.60%
  build20   25.50%
  design20  25.10%
  order20   25.08%
  build8    22.55%
  design16  20.72%
  design8   18.94%
  order8    18.94%
  build16   17.02%
  order16   16.97%
  review    12.16%
  design6    6.99%
  build6     6.85%
  order6     6.75%
  build19    5.68%
  design10   5.60%
  design19   5.12%
  order19    5.11%
  build10    4.38%
  order10    4.38%
  build2     4.28%
  build3     4.23%
  design17   4.03%
  build11    3.63%
  build18    3.48%
  design18   3.48%
  order18    3.48%
  build12    3.19%
  design12   3.14%
  order12    3.12%
  build14    2.47%
  design5    2.38%
  design14   2.36%
  order14    2.36%
  design2    2.30%
  build5     2.26%
  order2     2.24%
  build15    2.17%
  order5     2.15%
  design15   2.11%
  order15    2.10%
  build4     1.98%
  design4    1.82%
  order4     1.81%
  design3    1.80%
  order3     1.80%
  design11   1.60%
  order11    1.59%
  build17    1.31%
  order17    1.31%
  build9     1.02%
  build1     0.99%
  design13   0.61%
  build13    0.60%
  order13    0.60%
  design9    0.12%
  order9     0.12%
  design1    0.09%
  order1     0.09%

Chance of finishing by the deadline, week 20: 62.63%

Speedups, each bought alone
  speedup  task        price  on time  change
  panel    review  40,000.00   62.12%  -0.50%
  crew     build2  25,000.00   62.78%  +0.16%

Best speedup: crew, for 25,000.00, raises the deadline odds from 62.63% to 62.78%.
