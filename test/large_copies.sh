#!/bin/sh
# Runs bench/copies.stet. It needs an optimized build, as large_plans.sh does.
set -eu
mkdir -p tmp
work=$(mktemp -d tmp/copies.XXXXXX)
trap 'rm -rf "$work"' EXIT
stet build bench/copies.stet -o "$work/copies"
"$work/copies"
