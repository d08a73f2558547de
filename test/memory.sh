#!/bin/sh
# The extra costs take no more memory than the cost table may, whatever the problem's shape. Each
# core has some of its own, so their number is fixed.
set -e
mkdir -p tmp
stet build bench/memory.stet -o tmp/memory

failed=
for seed in "" $(seq 0 35); do
  STET_CORES=4 tmp/memory $seed || failed="$failed ${seed:-same_ids}"
done

for form in table quotes pins; do
  for seed in "" $(seq 0 5); do
    STET_CORES=4 tmp/memory $seed $form || failed="$failed ${seed:-same_ids}_$form"
  done
done

test -z "$failed" || { echo "failed:$failed"; exit 1; }
