Chance of finishing
   week  in that week  by that week
     13        <0.01%        <0.01%
     14            0%        <0.01%
     15         0.19%         0.19%
     16         0.48%         0.68%
     17            0%         0.68%
     18        55.79%        56.47%
  19-20            0%        56.47%
     21        43.53%          100%

Chance of lying on a longest path
  design1   56.87%
  design2   56.87%
  design3   56.87%
  design4   56.87%
  design5   56.87%
  design6   56.87%
  design7   56.87%
  design8   56.87%
  design9   56.87%
  design10  56.87%
  design11  56.87%
  design12  56.87%
  design13  56.87%
  design14  56.87%
  review    52.26%
  build1    19.47%
  build2    19.47%
  build3    19.47%
  build4    19.47%
  build5    19.47%
  build6    19.47%
  build7    19.47%
  build8    19.47%
  build9    19.47%
  build10   19.47%
  build11   19.47%
  build12   19.47%
  build13   19.47%
  build14   19.47%
  order1    15.90%
  order2    15.90%
  order3    15.90%
  order4    15.90%
  order5    15.90%
  order6    15.90%
  order7    15.90%
  order8    15.90%
  order9    15.90%
  order10   15.90%
  order11   15.90%
  order12   15.90%
  order13   15.90%
  order14   15.90%
