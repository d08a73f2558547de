#!/bin/sh
# A program that makes every public call can be proved and released, and its extra costs are exact.
set -e
mkdir -p tmp
test/callers/release.sh test/callers/every_call.stet > tmp/every_call.printed

# There are 40 problems of each shape, and one of each has 1,009 pairs in all.
# The twins have 6,400, and come with pins and without.
diff - tmp/every_call.printed <<END
53160 extra costs are exact
END
