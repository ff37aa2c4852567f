tick  job   move         its pages  running pages
   0  huge  held                12        6 of 10
  51  a     rotated out          3        3 of 10
  51  b     rotated out          3        0 of 10
  51  huge  started             12       12 of 10
  76  huge  rotated out         12        0 of 10
  76  b     returned             3        3 of 10
  76  a     returned             3        6 of 10
 128  a     rotated out          3        3 of 10
 128  b     rotated out          3        0 of 10
 128  huge  returned            12       12 of 10
 132  b     returned             3        3 of 10
 132  a     returned             3        6 of 10

ticks to complete  without control  with control  speedup  times parked  ticks out  ticks held  size  measured
a                               66           149    0.44x             2         29           0     3         3
b                              123           143    0.86x             2         29           0     3         3
huge                           141           132    1.07x             1         52          51    12         8

whole machine      without control  with control
mean completion                110           141
all done at tick               141           149
page faults                     18            30
pages written out                0             6
processor busy               93.6%         88.6%
