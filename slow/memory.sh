#!/bin/sh
# Compares the estimate with the process's peak memory. It must never be below that. If the peak is
# over 100 MB, the estimate may be at most twice as much, or 2.5 times in the two cases that say so.
# Run this from the project's top. It takes 15 minutes and 2.7 GB.
set -eu
mkdir -p tmp
stet build bench/main.stet -o tmp/optimized
stet build bench/main.stet --dev -o tmp/development

check() { check_within 2 "$@"; }

# An estimate allows for many of the largest plans, and each case here has just one. So two that
# aren't README.md's examples have a factor of over 2.
check_within() {
  factor=$1
  shift
  echo "$@"
  "$@" | awk -v factor="$factor" '
    { print "  " $0 }
    /estimated/ { is_right = $1 <= $4 && ($1 <= 100000000 || $4 <= factor * $1) }
    END { exit !is_right }'
}

# The examples in README.md.
for steps in 1000 5000 20000; do
  check tmp/optimized uneven $steps 20
  check tmp/optimized uneven $steps 20 5000 5000
done

check tmp/optimized equal 1000000 20
check tmp/development equal 1000000 20
for charge in 5000 500000 50000000; do
  check tmp/optimized equal 1000000 20 $charge $charge
  check tmp/development equal 1000000 20 $charge $charge
done

check tmp/optimized equal 1000000 1000 5000 5000

for steps in 20000 100000 1000000; do
  check tmp/optimized quick $steps 20
  check tmp/optimized quick $steps 20 5000 5000
done

# A quick search with a store that takes every state, and then with many slots.
for slots in 0 1 20; do
  check tmp/development quick 1050000 $slots 0 1
done

check tmp/development quick 5000 5000 100 100

# At these sizes the allocator rounds each slot's lists up by about a fifth.
check tmp/development quick 18301 655 0 1
check tmp/development quick 61800 194 5000 5000

# Many slots.
check tmp/optimized uneven 2000 2000
check tmp/development equal 1000000 1000000

# A store that takes every state.
check_within 2.5 tmp/optimized equal 1000000 2000 15 10
check tmp/development equal 1000000 2000 15 10

# At these sizes the allocator keeps much of what a search has freed.
check tmp/development equal 2242816 0 0 35
check tmp/development equal 3317643 0 3 0

# The last number is a longest advance. These plans have a few extra pieces, and then very many.
check_within 2.5 tmp/development equal 1000000 0 5000 5000 12
check tmp/development quick 1000000 20 1000
check tmp/development equal 1000000 20 1
check tmp/development equal 12000 1 1
check tmp/development quick 100000 3 500000 500000 1
check tmp/development uneven 5000 1 1

# Many more planners that give plan after plan.
test/peak.sh 300
echo passed
