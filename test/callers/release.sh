#!/bin/sh
# Usage: release.sh MAIN [MODULE…]
#
# Does what a user would: adds the package to an empty program with these files, proves it, releases
# it and runs the release. Only what that prints goes to standard output.
#
# That program proves some of the package's code again, and not always as the package itself does.
# So nothing inside the package can stand in for this.
set -e
package=$PWD
program=$(mktemp -d)
trap 'rm -rf "$program"' EXIT

mkdir "$program/src"
cp package.stet "$program"
add_source() { sed 's,^import pairing,import local/pairing,' "$1" > "$program/src/$2"; }
add_source "$1" main.stet
shift
for module in "$@"; do add_source "$module" "$(basename "$module")"; done

cd "$program"
stet add "$package" local/pairing >&2
stet prove >&2
stet release >&2
out/main
