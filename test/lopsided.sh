#!/bin/sh
# The extra costs take no more memory than is promised, whatever the lists' lengths and however many
# pairs are forbidden. Each core has some of its own, so their number is fixed.
set -e
mkdir -p tmp
stet build bench/lopsided.stet -o tmp/lopsided

failed=
for seed in $(seq 0 47); do
  tmp/lopsided $seed solve | STET_CORES=4 tmp/lopsided $seed measure || failed="$failed $seed"
done

test -z "$failed" || { echo "failed:$failed"; exit 1; }
