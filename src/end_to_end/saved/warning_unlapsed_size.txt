Nobody sat out.

ticks to complete  without control  with control  speedup  times parked  ticks out  ticks held  size  measured
right                        1,421         1,421    1.00x             0          0           0     8         4
low                          2,784         2,784    1.00x             0          0           0     8         4
none                         2,081         2,081    1.00x             0          0           0     0         4

whole machine      without control  with control
mean completion              2,095         2,095
all done at tick             2,784         2,784
page faults                    272           272
pages written out                0             0
processor busy                9.8%          9.8%

Warning: 2 of 3 jobs thrashed with too low an estimate.
Worst is low: pages used 24, largest estimate 8, faults 144.
Try a sample that makes sample x window about one pass over its pages.
