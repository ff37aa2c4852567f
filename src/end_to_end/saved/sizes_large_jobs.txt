ticks to complete  without control  with control  speedup  times parked  ticks out  ticks held   size  measured
t0                      39,999,851       889,851   44.95x             0          0           0  5,000     1,600
t1                      39,999,901       889,951   44.95x             0          0           0  5,000     1,600
t2                      39,999,951     1,779,802   22.47x             0          0     889,851  5,000     1,600
t3                      40,000,001     1,779,902   22.47x             0          0     889,951  5,000     1,600

whole machine      without control  with control
mean completion         39,999,926     1,334,877
all done at tick        40,000,001     1,779,902
page faults                800,000        20,000
pages written out                0             0
processor busy                2.0%         44.9%
