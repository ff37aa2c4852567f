tick  job  move         its pages  running pages
   0  b    held                 8        8 of 10
  24  a    rotated out          8        0 of 10
  24  b    started              8        8 of 10
  30  c    held                 8        8 of 10
  80  b    rotated out          8        0 of 10
  80  c    started              8        8 of 10
 112  b    returned             8        8 of 10
 168  a    returned             8        8 of 10

ticks to complete  without control  with control  speedup  times parked  ticks out  ticks held  size  measured
a                              216           256    0.84x             1        144           0     8         8
b                              217           168    1.29x             1         32          24     8         8
c                               71            82    0.87x             0          0          50     8         8

whole machine      without control  with control
mean completion                168           169
all done at tick               217           256
page faults                    216            40
pages written out                0             0
processor busy               99.5%         84.4%
