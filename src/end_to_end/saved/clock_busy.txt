ticks to complete  without control  with control  speedup  times parked  ticks out
late                           100           100    1.00x             0          0
early                          200           200    1.00x             0          0

whole machine      without control  with control
mean completion                150           150
all done at tick       100,001,000   100,001,000
page faults                      2             2
pages written out                0             0
processor busy               20.0%         20.0%
