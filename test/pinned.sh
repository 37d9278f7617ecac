#!/bin/sh
# Faults in 2^20 frames, of which nearly all are pinned. The benchmark checks its answers and times.
set -e
stet build bench/pinned.stet -o tmp/pinned
tmp/pinned
