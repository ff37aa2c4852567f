ticks to complete  without control  with control  speedup  times parked  ticks out
t0                      39,999,851     2,249,173   17.78x             1    742,059
t1                      39,999,901     2,247,997   17.79x             1    554,569
t2                      39,999,951     1,366,711   29.27x             0          0
t3                      40,000,001     1,366,771   29.27x             0          0

whole machine      without control  with control
mean completion         39,999,926     1,807,663
all done at tick        40,000,001     2,249,173
page faults                800,000        29,578
pages written out                0             0
processor busy                2.0%         35.6%
