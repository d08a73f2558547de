#!/bin/sh
# No pattern in the items turns seconds of solving into minutes. This is apart from
# solve_time_ties.sh so that the two can run side by side.
set -e
mkdir -p tmp
stet build test/programs/solve_time.stet -o tmp/solve_time_patterns
seq 0 59 | STET_CORES=1 xargs -n 1 -P 2 tmp/solve_time_patterns pattern chain
seq 100 139 | STET_CORES=1 xargs -n 1 -P 2 tmp/solve_time_patterns pattern alike
