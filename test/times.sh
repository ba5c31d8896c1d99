#!/bin/sh
# Runs bench/times.stet as an optimized build, which is what its limits are for.
set -eu
folder=$(mktemp -d)
trap 'rm -rf "$folder"' EXIT
stet build bench/times.stet -o "$folder/times"
"$folder/times"
