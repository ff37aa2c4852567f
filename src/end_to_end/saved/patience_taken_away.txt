tick  job  move     its pages  running pages
   0  b    held             8        4 of 10
 124  b    started          8        8 of 10

ticks to complete  without control  with control  speedup  times parked  ticks out  ticks held  size  measured
a                              125           124    1.01x             0          0           0     4         4
b                              139           148    0.94x             0          0         124     8         8

whole machine      without control  with control
mean completion                132           136
all done at tick               139           148
page faults                     12            12
pages written out                0             0
processor busy               97.8%         91.9%
