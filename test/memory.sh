#!/bin/sh
# The extra costs take no more memory than is promised, however closely the lists match, whatever
# their lengths and however many pairs are forbidden.
set -e
mkdir -p tmp
stet build test/programs/memory.stet -o tmp/memory

# Each core has some memory of its own, so their number is fixed.
measure() { STET_CORES=4 tmp/memory "$@" || echo "failed: $*"; }

{
  for seed in same_ids $(seq 0 35); do measure matched $seed terms; done
  for form in table quotes pins; do
    for seed in same_ids $(seq 0 5); do measure matched $seed $form; done
  done

  for seed in $(seq 0 47); do tmp/memory solve_lopsided $seed | measure lopsided $seed; done
  for name in long_right long_left half_forbidden; do measure extreme $name; done
} > tmp/memory.printed

diff - tmp/memory.printed <<END
long_right: total 0, extra costs 2, 199998
long_left: total 999968000001632, extra costs 11842
half_forbidden: total 257520, extra costs 15738, none, 4
END
