#!/bin/sh
# A small problem doesn't pay for the rest of a large table, though it's refused for a fault there.
set -e
mkdir -p tmp
stet build test/programs/shared_table.stet -o tmp/shared_table
STET_CORES=1 timeout 60 tmp/shared_table > tmp/shared_table.printed

diff - tmp/shared_table.printed <<END
sound: total 9420
huge_entry: these weights, attributes, entries and quotes could give a cost beyond ±100000000000000000
short_row: rows 0 and 4999 of table 0 differ in length
END
