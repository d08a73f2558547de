#!/bin/sh
# Large problems get the right answers in an optimized build, which has the real vector instructions
# and uses all the cores. The rounds' answers here are from a solver that scanned every whole row.
set -e
mkdir -p tmp
stet build test/programs/large_answers.stet -o tmp/large_answers
tmp/large_answers > tmp/large_answers.printed

diff - tmp/large_answers.printed <<END
even: total 5516155, and the extra costs add up to 85274204
quiet: total 3005467, and the extra costs add up to 84618702
rush: total 23618362, and the extra costs add up to 115119318
must_serve: total 5189266, and the extra costs add up to 963734647
district: total 1967383, and the extra costs add up to 2441949276
staffing: total 275782235, and the extra costs add up to 1295446689
END
