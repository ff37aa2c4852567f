# Notes

## Rules that must always hold
1. A parked job returns only when its estimated pages fit, unless it would run alone.
2. A job that has just returned keeps its place for a minimum stay.
3. Free frames and resident pages always add up to the machine's memory exactly.
4. A job's estimate is the number of pages that it used lately, even if they've been stolen since.
5. No job is lost or left out for good, and the machine is never empty while a job is parked.
6. The comparison is fair: a job makes the same references with and without control.
