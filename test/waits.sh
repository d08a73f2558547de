#!/bin/sh
# The owner's problems that once took minutes are solved in seconds. Each gets one core, since a
# core that waits for the others uses time too.
set -e
mkdir -p tmp
stet build bench/waits.stet -o tmp/waits

for shape in blank_row cheap_blank_row odd_left odd_right forbidden_left missing_left \
  one_courier_out depot fine_depot finest_depot; do
  STET_CORES=1 tmp/waits $shape
done > tmp/waits.printed

diff - tmp/waits.printed <<END
blank_row: 4999 pairs, total 20000000000
[0] left over, and (1, 2) would add 1000000
cheap_blank_row: 4999 pairs, total 2000000
odd_left: 4999 pairs, total 20000000000
odd_right: 4999 pairs, total 20000000000
forbidden_left: 4999 pairs, total 20000000000
missing_left: 4999 pairs, total 10000000000
one_courier_out: 5000 pairs, total 41654157602980
left item 0 has right item 4999
depot: 10000 pairs, total 49995000
fine_depot: 10000 pairs, total 499950000000
finest_depot: 10000 pairs, total 49995000000000000000
END
