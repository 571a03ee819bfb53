#!/bin/sh
# A million weak references and watches give the same answers on one core as on several.
set -e
stet build bench/million_deaths.stet -o tmp/million_deaths
for cores in 1 4; do
  STET_CORES=$cores tmp/million_deaths > tmp/million_deaths.out
  diff - tmp/million_deaths.out <<'END'
8000000 bytes moved, 2500000 words live
500000 cleared, 500000 notices
END
done
