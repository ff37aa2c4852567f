ticks to complete  without control  with control  speedup  times parked  ticks out
s0                           1,890         1,890    1.00x             0          0
s1                           3,723         3,723    1.00x             0          0
s2                           4,351         4,351    1.00x             0          0
s3                           3,732         3,732    1.00x             0          0

whole machine      without control  with control
mean completion              3,424         3,424
all done at tick             5,351         5,351
page faults                    105           105
pages written out                0             0
processor busy                7.5%          7.5%

Warning: 3 of 4 jobs thrashed with too low an estimate.
Worst is s2: pages used 20, largest estimate 0, faults 32.
Try a sample that makes sample x window about one pass over its pages.
