#!/bin/sh
# Checks the peak memory of planning in both kinds of build. A process's peak never falls, so each
# case has a process of its own. The first six are fixed, and the rest are drawn. To try more, give
# the last one's number.
set -eu
mkdir -p tmp
stet build test/programs/peak.stet --dev -o tmp/peak_development
stet build test/programs/peak.stet -o tmp/peak_optimized

status=0
for build in development optimized; do
  for number in $(seq 0 "${1:-30}"); do
    tmp/peak_$build "$number" || { echo "FAILED: case $number, in the $build build"; status=1; }
  done
done

exit $status
