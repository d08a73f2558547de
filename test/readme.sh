#!/bin/sh
# Releases each of README.md's examples as a program of its own, and runs it.
set -e
mkdir -p tmp

# README.md's fenced block in the language $1, at position $2 among those.
block() {
  awk -v fence="\`\`\`$1" -v wanted="$2" \
    '/^```/ { inside = $0 == fence && ++seen == wanted; next } inside' README.md
}

prints() {
  block stet "$1" > tmp/readme.example
  test/callers/release.sh tmp/readme.example > tmp/readme.printed
  diff - tmp/readme.printed
}

block text 1 | prints 1

prints 2 <<END
0 takes 2, 1 takes 0, total 120
0 takes 1, 1 takes 0, total 114
1 takes 1, total 230
END

prints 3 <<END
0 takes 0, 1 takes 1, total 148
courier 0 on order 2 would add 6
END
