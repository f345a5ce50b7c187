#!/bin/sh
# Runs each program in bench/. They need an optimized build, since a development one would take far
# too long to make their trees (see support/large_trees.stet).
set -eu
mkdir -p tmp
work=$(mktemp -d tmp/bench.XXXXXX)
trap 'rm -rf "$work"' EXIT

for source in bench/*.stet; do
  stet build "$source" -o "$work/program"
  "$work/program"
done
