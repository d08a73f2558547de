#!/bin/sh
# The same problem gets the same answer on any number of cores, and with narrower vectors. These
# workloads have many pairings that tie, and countless valid prices.
set -e
mkdir -p tmp
stet build test/programs/same_answers.stet -o tmp/same_answers
STET_CORES=1 tmp/same_answers > tmp/same_answers.printed
test -s tmp/same_answers.printed

for cores in 1 2 3 4 4 16; do
  STET_CORES=$cores tmp/same_answers | diff tmp/same_answers.printed -
done

if [ "$(uname -m)" = x86_64 ]; then
  stet build test/programs/same_answers.stet --no-avx512 -o tmp/same_answers_avx2
  tmp/same_answers_avx2 | diff tmp/same_answers.printed -
fi
