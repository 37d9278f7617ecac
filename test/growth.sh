#!/bin/sh
# Makes each call among 256 of everything, and then among 131,072. The benchmark compares their times.
set -e
stet build bench/growth.stet -o tmp/growth
tmp/growth
