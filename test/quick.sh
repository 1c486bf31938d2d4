#!/bin/sh
# The quick search's times are promised for an optimized build, which a .stet script doesn't get.
set -eu
mkdir -p tmp
stet build test/programs/quick.stet -o tmp/quick
tmp/quick
