tick  job  move     its pages  running pages
   0  b    held             5        9 of 10
  38  b    started          5        9 of 10

ticks to complete  without control  with control  speedup  times parked  ticks out  ticks held  size  measured
a                              212           209    1.01x             0          0           0     9         4
b                              257           266    0.97x             0          0          38     5         5

whole machine      without control  with control
mean completion                235           238
all done at tick               257           266
page faults                      9             9
pages written out                0             0
processor busy               97.3%         94.0%
