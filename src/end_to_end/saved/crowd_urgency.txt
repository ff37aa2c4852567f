ticks to complete  without control  with control  speedup  times parked  ticks out
j1                       5,997,051     3,513,509    1.71x            57  2,479,371
j2                       5,997,101     3,453,923    1.74x            74  2,301,377
j3                       5,997,151     2,901,162    2.07x            54  1,851,100
j4                       5,997,201     2,727,918    2.20x            58  1,663,548
j5                       5,997,251     2,478,301    2.42x            53  1,172,317
j6                       5,997,301     2,217,388    2.70x            49    942,861
j7                       5,997,351     3,533,610    1.70x             6  2,877,730
j8                       5,997,401     3,515,476    1.71x            57  2,480,446
j9                       5,997,451     3,490,749    1.72x            77  2,321,385
j10                      5,997,501     3,197,451    1.88x            73  1,985,860
j11                      5,997,551     2,983,801    2.01x            71  1,821,442
j12                      5,997,601     2,536,235    2.36x            55  1,211,439
j13                      5,997,651     2,175,465    2.76x            46    911,168
j14                      5,997,701     3,536,300    1.70x             7  2,900,386
j15                      5,997,751     3,515,567    1.71x            56  2,488,373
j16                      5,997,801     3,491,050    1.72x            76  2,330,300
j17                      5,997,851     2,951,081    2.03x            56  1,891,978
j18                      5,997,901     2,931,584    2.05x            67  1,791,695
j19                      5,997,951     2,698,754    2.22x            62  1,319,867
j20                      5,998,001     2,640,851    2.27x            67  1,242,351
j21                      5,998,051     3,536,042    1.70x             7  2,892,026
j22                      5,998,101     3,516,285    1.71x            56  2,500,216
j23                      5,998,151     3,501,448    1.71x            76  2,312,472
j24                      5,998,201     3,259,425    1.84x            76  2,065,654
j25                      5,998,251     2,838,572    2.11x            61  1,731,774
j26                      5,998,301     2,810,451    2.13x            67  1,401,649
j27                      5,998,351     2,526,440    2.37x            61  1,141,258
j28                      5,998,401     3,536,220    1.70x             6  2,900,882
j29                      5,998,451     3,516,544    1.71x            55  2,502,985
j30                      5,998,501     3,500,491    1.71x            75  2,340,042
j31                      5,998,551     3,417,950    1.76x            86  2,144,902
j32                      5,998,601     3,216,668    1.86x            83  1,964,064
j33                      5,998,651     2,020,251    2.97x            35  1,124,453
j34                      5,998,701     1,940,012    3.09x            35    745,014
j35                      5,998,751     3,536,256    1.70x             6  2,896,669
j36                      5,998,801     3,516,591    1.71x            55  2,532,671
j37                      5,998,851     3,501,133    1.71x            75  2,335,174
j38                      5,998,901     3,289,301    1.82x            76  2,105,326
j39                      5,998,951     3,186,099    1.88x            81  1,961,753
j40                      5,999,001     2,611,864    2.30x            57  1,531,756
j41                      5,999,051     2,288,486    2.62x            49    992,359
j42                      5,999,101     3,535,561    1.70x             6  2,613,973
j43                      5,999,151     3,514,733    1.71x            53  2,250,774
j44                      5,999,201     3,490,901    1.72x            74  2,034,370
j45                      5,999,251     3,366,385    1.78x            80  1,882,456
j46                      5,999,301     3,007,001    2.00x            69  1,573,782
j47                      5,999,351     2,593,020    2.31x            55  1,248,242
j48                      5,999,401     2,389,911    2.51x            53  1,054,299
j49                      5,999,451     3,535,613    1.70x             6  2,615,189
j50                      5,999,501     3,513,770    1.71x            53  2,243,807
j51                      5,999,551     3,500,397    1.71x            73  2,072,550
j52                      5,999,601     3,278,778    1.83x            73  1,814,417
j53                      5,999,651     3,014,901    1.99x            70  1,565,880
j54                      5,999,701     2,470,901    2.43x            50  1,207,516
j55                      5,999,751     2,759,490    2.17x            72  1,281,935
j56                      5,999,801     3,536,175    1.70x             6  2,605,885
j57                      5,999,851     3,515,599    1.71x            54  2,240,390
j58                      5,999,901     3,501,227    1.71x            73  2,067,301
j59                      5,999,951     3,476,107    1.73x            87  1,941,266
j60                      6,000,001     3,149,371    1.91x            76  1,661,458

whole machine      without control  with control
mean completion          5,998,526     3,111,776
all done at tick         6,000,001     3,536,300
page faults                120,000        70,387
pages written out                0             0
processor busy                2.0%          3.4%
