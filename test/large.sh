#!/bin/sh
# Only an optimized build has the real vector instructions and uses all the cores.
set -e
mkdir -p tmp
stet build bench/cross_check.stet -o tmp/cross_check
tmp/cross_check
