#!/bin/sh
# Large tables and long lists of quotes are solved in under 1 GB. Each takes a second or two, and the
# time limit leaves room for a slow machine.
set -e
mkdir -p tmp
stet build test/programs/tables_and_quotes.stet -o tmp/tables_and_quotes

for shape in scattered bids river wages twins skills zones crowded_bids dense_bids \
  pinned mostly_pinned; do
  STET_CORES=4 timeout 30 tmp/tables_and_quotes $shape
done > tmp/tables_and_quotes.printed

diff - tmp/tables_and_quotes.printed <<END
scattered: total 19945
bids: total 28540789
river: total 100177758
wages: total 818999639524577
twins: total 10000
skills: total 3520953396
zones: total 226033
crowded_bids: total 13688033889284
dense_bids: total 18185
pinned: total 2576126
pinned: 5000 pairs
mostly_pinned: total 22846200
mostly_pinned: 5000 pairs
END
