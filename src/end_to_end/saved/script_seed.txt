 tick  job  move      its pages  running pages
2,023  b    parked           30       30 of 40
3,938  b    returned         30       30 of 40

ticks to complete  without control  with control  speedup  times parked  ticks out
a                            5,253         3,938    1.33x             0          0
b                            3,501         5,538    0.63x             1      1,915

whole machine      without control  with control
mean completion              4,377         4,738
all done at tick             5,253         5,538
page faults                    309           322
pages written out              107           136
processor busy               76.1%         72.2%
