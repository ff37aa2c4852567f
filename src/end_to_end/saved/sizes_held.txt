  tick  job    move     its pages  running pages
     0  slope  held           100     200 of 256
33,258  slope  started        100     100 of 256

ticks to complete  without control  with control  speedup  times parked  ticks out  ticks held  size  measured
dem                         40,218        33,258    1.21x             0          0           0   200       200
slope                       17,817        43,258    0.41x             0          0      33,258   100       100
thumb                        9,434         6,634    1.42x             0          0           0    56        56

whole machine      without control  with control
mean completion             22,490        27,717
all done at tick            40,218        43,258
page faults                    356           356
pages written out                0             0
processor busy               64.9%         60.4%
