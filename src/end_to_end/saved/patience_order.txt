tick  job   move     its pages  running pages
   3  x     held             3        8 of 10
   3  y     held             3        8 of 10
  10  late  held             4        8 of 10
  45  vip   held             8        8 of 10
  48  x     started          3        3 of 10
  48  y     started          3        6 of 10
  48  late  started          4       10 of 10
  64  vip   started          8        8 of 10

ticks to complete  without control  with control  speedup  times parked  ticks out  ticks held  size  measured
first                           57            48    1.19x             0          0           0     8         8
vip                             28            35    0.80x             0          0          19     8         8
late                            13            54    0.24x             0          0          38     4         4
x                                8            53    0.15x             0          0          45     3         0
y                                9            54    0.17x             0          0          45     3         0

whole machine      without control  with control
mean completion                 23            49
all done at tick                73            80
page faults                     28            26
pages written out                0             0
processor busy               84.9%         77.5%
