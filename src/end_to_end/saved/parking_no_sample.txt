tick  job   move         its pages  running pages
   0  huge  held                 5         0 of 4
   2  slow  rotated out          0         0 of 4
   2  huge  started              5         5 of 4
  12  slow  returned             0         0 of 4

ticks to complete  without control  with control  speedup  times parked  ticks out  ticks held  size  measured
quick                            2             2    1.00x             0          0           0     0         0
slow                            22            32    0.69x             1         10           0     0         0
huge                            30            12    2.50x             0          0           2     5         0

whole machine      without control  with control
mean completion                 18            15
all done at tick                30            32
page faults                      7             7
pages written out                0             0
processor busy               86.7%         81.3%
