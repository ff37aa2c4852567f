ticks to complete  without control  with control  speedup  times parked  ticks out
a                               30            30    1.00x             0          0

whole machine      without control  with control
mean completion                 30            30
all done at tick                30            30
page faults                      5             5
pages written out                0             0
processor busy               16.7%         16.7%
