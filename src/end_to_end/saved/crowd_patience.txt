ticks to complete  without control  with control  speedup  times parked  ticks out
j1                      19,998,051    18,916,140    1.06x           154  9,530,782
j2                      19,998,101    18,862,658    1.06x           153  9,508,495
j3                      19,998,151    18,388,001    1.09x           147  8,309,327
j4                      19,998,201    18,614,951    1.07x           150  8,391,127
j5                      19,998,251    18,604,001    1.07x           150  8,391,127
j6                      19,998,301    18,486,306    1.08x           147  8,309,327
j7                      19,998,351    18,924,213    1.06x           154  9,552,205
j8                      19,998,401    18,918,317    1.06x           154  9,530,864
j9                      19,998,451    18,863,811    1.06x           153  9,507,679
j10                     19,998,501    18,841,701    1.06x           152  8,471,850
j11                     19,998,551    18,801,913    1.06x           152  8,414,818
j12                     19,998,601    18,759,514    1.07x           151  8,414,727
j13                     19,998,651    18,661,335    1.07x           149  8,337,831
j14                     19,998,701    18,925,294    1.06x           154  9,552,343
j15                     19,998,751    18,918,608    1.06x           154  9,530,946
j16                     19,998,801    18,865,016    1.06x           153  9,507,815
j17                     19,998,851    18,859,197    1.06x           152  8,471,850
j18                     19,998,901    18,859,335    1.06x           152  8,471,850
j19                     19,998,951    18,759,594    1.07x           151  8,414,727
j20                     19,999,001    18,702,391    1.07x           149  8,369,777
j21                     19,999,051    18,925,699    1.06x           154  9,552,581
j22                     19,999,101    18,918,929    1.06x           154  9,531,028
j23                     19,999,151    18,890,785    1.06x           153  9,491,613
j24                     19,999,201    18,864,738    1.06x           153  9,445,145
j25                     19,999,251    18,859,573    1.06x           152  8,471,850
j26                     19,999,301    18,759,676    1.07x           151  8,414,727
j27                     19,999,351    18,702,482    1.07x           149  8,369,777
j28                     19,999,401    18,925,716    1.06x           154  9,552,820
j29                     19,999,451    18,890,947    1.06x           153  9,534,010
j30                     19,999,501    18,918,824    1.06x           153  9,530,702
j31                     19,999,551    18,864,901    1.06x           152  9,496,246
j32                     19,999,601    18,859,812    1.06x           152  8,471,850
j33                     19,999,651    18,759,758    1.07x           151  8,414,727
j34                     19,999,701    18,661,471    1.07x           149  8,370,727
j35                     19,999,751    18,925,733    1.06x           154  9,552,960
j36                     19,999,801    18,919,063    1.06x           154  9,534,709
j37                     19,999,851    18,919,044    1.06x           153  9,530,702
j38                     19,999,901    18,864,965    1.06x           153  9,497,545
j39                     19,999,951    18,859,952    1.06x           152  8,471,850
j40                     20,000,001    18,759,840    1.07x           151  8,414,727

whole machine      without control  with control
mean completion         19,999,026    18,814,605
all done at tick        20,000,001    18,925,733
page faults                400,000       378,350
pages written out                0             0
processor busy                2.0%          2.1%
