#!/bin/sh
# A large copy that collects is no slower than one that's made by hand, whatever else is alive.
set -e
stet build bench/crowded_copies.stet -o tmp/crowded_copies
for cores in 1 4; do
  STET_CORES=$cores tmp/crowded_copies
done
