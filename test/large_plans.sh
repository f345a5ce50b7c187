#!/bin/sh
# Runs bench/plans.stet. It needs an optimized build, since a development one would take far too
# long to make 500,000 files (see large.stet).
set -eu
mkdir -p tmp
work=$(mktemp -d tmp/plans.XXXXXX)
trap 'rm -rf "$work"' EXIT
stet build bench/plans.stet -o "$work/plans"
"$work/plans"
