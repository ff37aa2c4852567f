tick  job  move         its pages  running pages
   0  b    held                 5        9 of 10
  62  mid  rotated out          4        4 of 10
  62  b    started              5        9 of 10
  84  b    rotated out          5        4 of 10
  84  mid  returned             4        8 of 10
 144  b    returned             5        9 of 10

ticks to complete  without control  with control  speedup  times parked  ticks out  ticks held  size  measured
tiny                            63            62    1.02x             0          0           0     1         1
mid                            161           227    0.71x             1         22           0     4         4
top                            230           144    1.60x             0          0           0     4         4
b                               91           231    0.39x             1         60          62     5         5

whole machine      without control  with control
mean completion                136           166
all done at tick               230           231
page faults                     33            18
pages written out                0             0
processor busy              100.0%         99.6%
