Chance of finishing
  week  in that week  by that week
    11        <0.01%        <0.01%
    12        <0.01%        <0.01%
    13        <0.01%        <0.01%
    14         0.02%         0.02%
    15         0.62%         0.64%
    16         1.01%         1.65%
    17         6.64%         8.29%
    18        28.91%        37.20%
    19         4.21%        41.41%
    20        36.04%        77.45%
    21        15.58%        93.03%
    22            0%        93.03%
    23         6.97%          100%

Chance of lying on a longest path
  review   27.40%
  design1  18.58%
  design2  18.58%
  design3  18.58%
  design4  18.58%
  design5  18.58%
  design6  18.58%
  design7  18.58%
  design8  18.58%
  design9  18.58%
  build1   17.37%
  build2   17.37%
  build3   17.37%
  build4   17.37%
  build5   17.37%
  build6   17.37%
  build7   17.37%
  build8   17.37%
  build9   17.37%
  order1   13.42%
  order2   13.42%
  order3   13.42%
  order4   13.42%
  order5   13.42%
  order6   13.42%
  order7   13.42%
  order8   13.42%
  order9   13.42%
