#!/bin/sh
# Writes and frees up to 520 MiB of pages. The benchmark checks what that takes of the host.
set -e
if [ ! -r /proc/self/status ]; then
  echo "this host doesn't report a process's memory as Linux does" > "$SKIP_FILE"
  exit 0
fi

stet build bench/footprint.stet -o tmp/footprint
tmp/footprint peak
tmp/footprint kept
