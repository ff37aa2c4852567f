ticks to complete  without control  with control  speedup  times parked  ticks out  ticks held  size  measured
tile#7                  19,993,847       214,948   93.02x             0          0           0   200       200
other                   19,995,149       429,748   46.53x             1    204,898           0     0       200

whole machine      without control  with control
mean completion         19,994,498       322,348
all done at tick        19,998,847       429,748
page faults                399,973           599
pages written out                0             0
processor busy                2.0%         93.1%
