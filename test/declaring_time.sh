#!/bin/sh
# Times the slowest declarations in an optimized build, as a user would run them.
set -e
stet build bench/main.stet -o tmp/bench
tmp/bench
