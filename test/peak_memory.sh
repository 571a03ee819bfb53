#!/bin/sh
# A copy in a full heap takes little more memory than a collection and the copied words do.
set -e
stet build support/peak_memory.stet -o tmp/peak_memory
for cores in 1 4; do
  export STET_CORES=$cores
  tmp/peak_memory one_target
  tmp/peak_memory many_targets
  for seed in $(seq 12); do
    peak=$(tmp/peak_memory collect "$seed")
    tmp/peak_memory copy "$seed" "$peak"
  done
done
