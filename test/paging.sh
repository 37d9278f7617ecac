#!/bin/sh
# Pages 16 GiB through 4 GiB of simulated memory. The benchmark checks its own answers.
set -e
stet build bench/paging.stet -o tmp/paging
tmp/paging 1048576
