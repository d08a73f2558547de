#!/bin/sh
# Adds the package to an empty program, as a user would, and runs README.md's example there.
set -e
package=$PWD
program=$(mktemp -d)
trap 'rm -rf "$program"' EXIT

cd "$program"
mkdir src
cp "$package/package.stet" .
awk '/^```/ { inside = /stet/; next } inside' "$package/README.md" > src/main.stet
stet add "$package" local/pairing
stet build src/main.stet -o example
./example > printed

diff - printed <<END
0 does 0
1 does 1
[2] left over, total 160
worker 1 on job 0 would add 20
END
