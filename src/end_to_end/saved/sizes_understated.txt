tick  job  move      its pages  running pages
   0  a    held              3       10 of 10
   0  b    held              3       10 of 10
  12  b    started           3        3 of 10
  12  a    started           3        6 of 10
  40  b    parked            8        3 of 10
 120  b    returned          8        8 of 10

ticks to complete  without control  with control  speedup  times parked  ticks out  ticks held  size  measured
first                           21            12    1.75x             0          0           0    10         0
a                              327           120    2.73x             0          0          12     3         8
b                              329           208    1.58x             1         80          12     3         8

whole machine      without control  with control
mean completion                226           113
all done at tick               329           208
page faults                    164            29
pages written out                0             0
processor busy               49.8%         78.8%
