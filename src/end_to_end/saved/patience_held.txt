tick  job  move         its pages  running pages
   0  b    held                 8        4 of 10
  40  a    rotated out          4        0 of 10
  40  b    started              8        8 of 10
  60  b    rotated out          8        0 of 10
  60  a    returned             4        4 of 10
 100  a    rotated out          4        0 of 10
 100  b    returned             8        8 of 10
 108  a    returned             4        4 of 10

ticks to complete  without control  with control  speedup  times parked  ticks out  ticks held  size  measured
a                              125           160    0.78x             2         28           0     4         4
b                              139           108    1.29x             1         40          40     8         8

whole machine      without control  with control
mean completion                132           134
all done at tick               139           160
page faults                     12            24
pages written out                0             0
processor busy               97.8%         85.0%
