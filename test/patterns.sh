#!/bin/sh
# No pattern in the items turns seconds of solving into minutes. Each problem gets one core, since a
# core that waits for the others uses time too.
set -e
mkdir -p tmp
stet build bench/patterns.stet -o tmp/patterns
{ seq 0 59; seq 100 139; } | STET_CORES=1 xargs -n 1 -P 2 tmp/patterns
