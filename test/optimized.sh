#!/bin/sh
# Runs the programs in optimized/ as optimized builds. As plain scripts, peak.stet would take over a
# minute, and times.stet wouldn't be timing the code that its limits are for.
set -eu
folder=$(mktemp -d)
trap 'rm -rf "$folder"' EXIT
for program in test/optimized/*.stet; do
  stet build "$program" -o "$folder/program"
  "$folder/program"
done
