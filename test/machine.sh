#!/bin/sh
# Runs a machine simulator's 60 million calls. The digest covers every frame number, every evicted
# page and the ends of every read, and was taken before the package was tuned.
set -e
stet build bench/machine.stet -o tmp/machine
answer=$(tmp/machine 10000)
echo "$answer"
test "$answer" = "digest 4de86b0a5da287e8, 505227 faults, 7 frames free"
