   tick  job     move         its pages  running pages
 40,512  mosaic  parked             250      10 of 256
240,512  watch   rotated out         10       0 of 256
240,512  mosaic  returned           250     250 of 256
343,411  mosaic  rotated out        250       0 of 256
343,411  watch   returned            10      10 of 256
543,511  watch   rotated out         10       0 of 256
543,511  mosaic  returned           250     250 of 256
646,411  mosaic  rotated out        250       0 of 256
646,411  watch   returned            10      10 of 256
846,511  watch   rotated out         10       0 of 256
846,511  mosaic  returned           250     250 of 256
927,811  watch   returned            10      10 of 256

ticks to complete  without control  with control  speedup  times parked  ticks out
watch                    5,051,930     5,290,911    0.95x             3    287,099
mosaic                   5,252,111       927,811    5.66x             3    600,200

whole machine      without control  with control
mean completion          5,152,021     3,109,361
all done at tick         5,252,111     5,290,911
page faults                 50,043         1,201
pages written out                0             0
processor busy              100.0%         99.2%
