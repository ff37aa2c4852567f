tick  job  move    its pages  running pages
  22  a    parked          2         2 of 3

ticks to complete  without control  with control  speedup  times parked  ticks out
a                               31            31    1.00x             1          9
b                               43            43    1.00x             0          0

whole machine      without control  with control
mean completion                 37            37
all done at tick                43            43
page faults                      4             4
pages written out                0             0
processor busy               14.0%         14.0%
