tick  job    move         its pages  running pages
   1  a      held                 6       10 of 10
   2  b      held                 8       10 of 10
   3  small  held                 2       10 of 10
  15  first  rotated out         10        0 of 10
  15  a      started              6        6 of 10
 117  a      rotated out          6        0 of 10
 117  b      started              8        8 of 10
 117  small  started              2       10 of 10
 141  first  returned            10       10 of 10
 142  a      returned             6        6 of 10

ticks to complete  without control  with control  speedup  times parked  ticks out  ticks held  size  measured
first                           25           142    0.18x             1        126           0    10         8
a                              206           231    0.89x             1         25          14     6         6
b                               41           139    0.29x             0          0         115     8         8
small                            7           119    0.06x             0          0         114     2         0

whole machine      without control  with control
mean completion                 70           158
all done at tick               207           232
page faults                     43            30
pages written out                0             0
processor busy               99.5%         88.8%
