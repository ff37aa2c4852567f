ticks to complete  without control  with control  speedup  times parked  ticks out
t0                      39,999,851    39,999,851    1.00x             0          0
t1                      39,999,901    39,999,901    1.00x             0          0
t2                      39,999,951    39,999,951    1.00x             0          0
t3                      40,000,001    40,000,001    1.00x             0          0

whole machine      without control  with control
mean completion         39,999,926    39,999,926
all done at tick        40,000,001    40,000,001
page faults                800,000       800,000
pages written out                0             0
processor busy                2.0%          2.0%

Warning: 4 of 4 jobs thrashed with too low an estimate.
Worst is t0: pages used 5,000, largest estimate 1,600, faults 200,000.
Try a sample that makes sample x window about one pass over its pages.
