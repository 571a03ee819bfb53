#!/bin/sh
# On one core, a large copy that collects is no slower than one by hand, whatever else is alive.
set -e
stet build bench/crowded_copies.stet -o tmp/crowded_copies_one_core
STET_CORES=1 tmp/crowded_copies_one_core
