Chance of finishing
   week  in that week  by that week
      9        <0.01%        <0.01%
     10            0%        <0.01%
     11         0.04%         0.04%
  12-13            0%         0.04%
     14        99.96%          100%

Chance of lying on a longest path
  part1       96.52%
  part2       96.52%
  part3       96.52%
  part4       96.52%
  part5       96.52%
  part6       96.52%
  part7       96.52%
  trial1-2-3  20.03%
  trial1-2-4  20.03%
  trial1-2-5  20.03%
  trial1-2-6  20.03%
  trial1-2-7  20.03%
  trial1-3-4  20.03%
  trial1-3-5  20.03%
  trial1-3-6  20.03%
  trial1-3-7  20.03%
  trial1-4-5  20.03%
  trial1-4-6  20.03%
  trial1-4-7  20.03%
  trial1-5-6  20.03%
  trial1-5-7  20.03%
  trial1-6-7  20.03%
  trial2-3-4  20.03%
  trial2-3-5  20.03%
  trial2-3-6  20.03%
  trial2-3-7  20.03%
  trial2-4-5  20.03%
  trial2-4-6  20.03%
  trial2-4-7  20.03%
  trial2-5-6  20.03%
  trial2-5-7  20.03%
  trial2-6-7  20.03%
  trial3-4-5  20.03%
  trial3-4-6  20.03%
  trial3-4-7  20.03%
  trial3-5-6  20.03%
  trial3-5-7  20.03%
  trial3-6-7  20.03%
  trial4-5-6  20.03%
  trial4-5-7  20.03%
  trial4-6-7  20.03%
  trial5-6-7  20.03%
