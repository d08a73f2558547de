#!/bin/sh
# The same problem gets the same answer on any number of cores, and with narrower vectors. These
# workloads have many pairings that tie, and countless valid prices.
set -e
mkdir -p tmp
stet build bench/fingerprint.stet -o tmp/fingerprint
STET_CORES=1 tmp/fingerprint > tmp/fingerprint.printed
test -s tmp/fingerprint.printed

for cores in 1 2 3 4 4 16; do
  STET_CORES=$cores tmp/fingerprint | diff tmp/fingerprint.printed -
done

if [ "$(uname -m)" = x86_64 ]; then
  stet build bench/fingerprint.stet --no-avx512 -o tmp/fingerprint_avx2
  tmp/fingerprint_avx2 | diff tmp/fingerprint.printed -
fi
