ticks to complete  without control  with control  speedup  times parked  ticks out
a                               35            35    1.00x             0          0

whole machine      without control  with control
mean completion                 35            35
all done at tick                35            35
page faults                      5             5
pages written out                0             0
processor busy               14.3%         14.3%

Warning: 1 of 1 jobs thrashed with too low an estimate.
Worst is a: pages used 4, largest estimate 0, faults 5.
Try a sample that makes sample x window about one pass over its pages.
