#!/bin/sh
# Releases README.md's example as a program of its own, and runs it.
set -e
mkdir -p tmp
awk '/^```/ { inside = /stet/; next } inside' README.md > tmp/readme.example
tests/programs/release.sh tmp/readme.example > tmp/readme.printed

diff - tmp/readme.printed <<END
0 does 0
1 does 1
[2] left over, total 160
worker 1 on job 0 would add 20
END
