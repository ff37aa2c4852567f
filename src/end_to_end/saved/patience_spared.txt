tick  job  move         its pages  running pages
   0  b    held                 5        9 of 10
  62  mid  rotated out          4        5 of 10
  62  b    started              5       10 of 10
  82  b    rotated out          5        5 of 10
  82  mid  returned             4        9 of 10
 144  mid  rotated out          4        5 of 10
 144  b    returned             5       10 of 10
 164  b    rotated out          5        5 of 10
 164  mid  returned             4        9 of 10
 224  mid  rotated out          4        4 of 10
 224  b    returned             5        9 of 10
 244  b    rotated out          5        4 of 10
 244  mid  returned             4        8 of 10
 284  b    returned             5        9 of 10

ticks to complete  without control  with control  speedup  times parked  ticks out  ticks held  size  measured
tiny                           206           204    1.01x             0          0           0     1         1
mid                            301           364    0.83x             3         60           0     4         4
top                            370           284    1.30x             0          0           0     4         4
b                              231           371    0.62x             3        162          62     5         5

whole machine      without control  with control
mean completion                277           306
all done at tick               370           371
page faults                     33            18
pages written out                0             0
processor busy              100.0%         99.7%
