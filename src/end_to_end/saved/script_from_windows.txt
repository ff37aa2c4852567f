 tick  job  move      its pages  running pages
2,002  dem  parked            9        8 of 12
2,471  dem  returned          9        9 of 12

ticks to complete  without control  with control  speedup  times parked  ticks out
dem                         19,855         3,153    6.30x             1        469
shade                       20,061         2,471    8.12x             0          0

whole machine      without control  with control
mean completion             19,958         2,812
all done at tick            20,061         3,153
page faults                    362            50
pages written out               38             4
processor busy                2.5%         15.9%
