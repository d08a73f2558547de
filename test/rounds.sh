#!/bin/sh
# Plays the six rounds. The totals and extra costs are those that the package gave before it was
# tuned, when it scanned a whole row at every step.
set -e
mkdir -p tmp
stet build bench/day.stet -o tmp/day
tmp/day > tmp/day.printed

diff - tmp/day.printed <<END
even: total 5516155, and the extra costs add up to 85274204
quiet: total 3005467, and the extra costs add up to 84618702
rush: total 23618362, and the extra costs add up to 115119318
must_serve: total 5189266, and the extra costs add up to 963734647
district: total 1967383, and the extra costs add up to 2441949276
staffing: total 275782235, and the extra costs add up to 1295446689
END
