 tick  job   move      its pages  running pages
  513  wide  parked           12       20 of 30
1,160  wide  returned         12       26 of 30

ticks to complete  without control  with control  speedup  times parked  ticks out
small                        5,147         1,160    4.44x             0          0
wide                         4,672         4,360    1.07x             1        647
twice                        5,323         4,541    1.17x             0          0
late                         5,141         4,359    1.18x             0          0

whole machine      without control  with control
mean completion              5,071         3,605
all done at tick             5,441         4,659
page faults                    409           326
pages written out               88            86
processor busy               19.8%         23.1%

Warning: 3 of 4 jobs thrashed with too low an estimate.
Worst is twice: pages used 22, largest estimate 6, faults 110.
Try a sample that makes sample x window about one pass over its pages.
