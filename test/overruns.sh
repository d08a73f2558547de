#!/bin/sh
# The extra costs of the owner's lopsided and much forbidden problems take no more memory than is
# promised. Each core has some of its own, so their number is fixed.
set -e
mkdir -p tmp
stet build bench/overruns.stet -o tmp/overruns

for shape in long_right long_left half_forbidden; do
  STET_CORES=4 tmp/overruns $shape || echo "$shape: failed"
done > tmp/overruns.printed

diff - tmp/overruns.printed <<END
long_right: total 0, extra costs 2, 199998
long_left: total 999968000001632, extra costs 11842
half_forbidden: total 257520, extra costs 15738, none, 4
END
