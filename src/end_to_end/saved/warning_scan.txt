ticks to complete  without control  with control  speedup  times parked  ticks out
scan                     1,070,780     1,078,720    0.99x             1     31,640
a                           69,089        68,931    1.00x             0          0
b                           69,130        68,971    1.00x             0          0

whole machine      without control  with control
mean completion            403,000       405,541
all done at tick         1,070,780     1,078,720
page faults                 20,120        20,120
pages written out                0             0
processor busy                7.5%          7.4%
