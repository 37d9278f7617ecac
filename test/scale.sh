#!/bin/sh
# Fills 4 GiB of simulated memory from 10,000 tasks. The benchmark checks its own answers.
set -e
stet build bench/scale.stet -o tmp/scale
tmp/scale 1048576
