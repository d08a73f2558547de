#!/bin/sh
# Releases each of README.md's examples as a program of its own, and runs it.
set -e
mkdir -p tmp

prints() {
  awk -v wanted="$1" '/^```/ { inside = /stet/ && ++seen == wanted; next } inside' README.md \
    > tmp/readme.example
  test/callers/release.sh tmp/readme.example > tmp/readme.printed
  diff - tmp/readme.printed
}

prints 1 <<END
0 does 0
1 does 1
[2] left over, total 160
worker 1 on job 0 would add 20
END

prints 2 <<END
0 takes 2, 1 takes 0, total 120
0 takes 1, 1 takes 0, total 114
1 takes 1, total 230
END

prints 3 <<END
0 takes 0, 1 takes 1, total 148
courier 0 on order 2 would add 6
END
