#!/bin/sh
# Frees up to 3 GiB of pages, a few at a time. The benchmark checks that no single call is slow.
set -e
if [ ! -r /proc/self/status ]; then
  echo "this host doesn't report a process's memory as Linux does" > "$SKIP_FILE"
  exit 0
fi

stet build bench/pauses.stet -o tmp/pauses
tmp/pauses
