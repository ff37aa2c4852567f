ticks to complete  without control  with control  speedup  times parked  ticks out
a                            6,120         6,120    1.00x             0          0

whole machine      without control  with control
mean completion              6,120         6,120
all done at tick             6,120         6,120
page faults                    120           120
pages written out                0             0
processor busy                2.0%          2.0%
