#!/bin/sh
# An item with no partner, items that are alike or a finer unit doesn't turn seconds into minutes.
set -e
mkdir -p tmp
stet build test/programs/solve_time.stet -o tmp/solve_time_ties

for name in blank_row cheap_blank_row odd_left odd_right forbidden_left missing_left \
  one_courier_out depot fine_depot finest_depot; do
  STET_CORES=1 tmp/solve_time_ties ties $name
done > tmp/solve_time_ties.printed

diff - tmp/solve_time_ties.printed <<END
blank_row: 4999 pairs, total 20000000000
[0] left over, and (1, 2) would add 1000000
cheap_blank_row: 4999 pairs, total 2000000
odd_left: 4999 pairs, total 20000000000
odd_right: 4999 pairs, total 20000000000
forbidden_left: 4999 pairs, total 20000000000
missing_left: 4999 pairs, total 10000000000
one_courier_out: 5000 pairs, total 41654157602980
left item 0 has right item 4999
depot: 10000 pairs, total 49995000
fine_depot: 10000 pairs, total 499950000000
finest_depot: 10000 pairs, total 49995000000000000000
END
