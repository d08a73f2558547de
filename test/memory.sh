#!/bin/sh
# The extra costs take no more memory than the cost table may. Each core has some of its own, so
# their number is fixed.
set -e
mkdir -p tmp
stet build bench/memory.stet -o tmp/memory
STET_CORES=4 tmp/memory
