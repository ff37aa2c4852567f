     tick  job  move     its pages  running pages
1,000,000  b    held           100     250 of 256
1,002,100  b    started        100     100 of 256

ticks to complete  without control  with control  speedup  times parked  ticks out  ticks held  size  measured
a                            2,149         2,100    1.02x             0          0           0   250         2
b                              101         2,151    0.05x             0          0       2,100   100         0

whole machine      without control  with control
mean completion              1,125         2,126
all done at tick         1,002,149     1,002,151
page faults                      3             3
pages written out                0             0
processor busy               93.1%         93.0%
