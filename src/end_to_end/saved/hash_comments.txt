ticks to complete  without control  with control  speedup  times parked  ticks out
tile#7                         302           302    1.00x             0          0
tile#8                         201           201    1.00x             0          0

whole machine      without control  with control
mean completion                252           252
all done at tick               302           302
page faults                      6             6
pages written out                0             0
processor busy                2.0%          2.0%
