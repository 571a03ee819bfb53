#!/bin/sh
# Every survivor of a large heap is right, with real threads.
set -e
stet build bench/large_heaps.stet -o tmp/large_heaps
tmp/large_heaps
