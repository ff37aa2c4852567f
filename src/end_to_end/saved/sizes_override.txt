tick  job  move     its pages  running pages
   0  b    held             6        6 of 10
  50  b    started          6        6 of 10

ticks to complete  without control  with control  speedup  times parked  ticks out  ticks held   size  measured
a                               69            50    1.38x             0          0           0      6         0
b                               92            92    1.00x             0          0          50      6         0
c                               21            17    1.24x             0          0           0      0         0
d                               28            28    1.00x             0          0           0  5,000         0

whole machine      without control  with control
mean completion                 53            47
all done at tick             1,028         1,028
page faults                     30            18
pages written out                0             0
processor busy                8.8%          8.8%
