#!/bin/sh
# On four cores, a large copy that collects is no slower than one by hand, whatever else is alive.
set -e
stet build bench/crowded_copies.stet -o tmp/crowded_copies_four_cores
STET_CORES=4 tmp/crowded_copies_four_cores
