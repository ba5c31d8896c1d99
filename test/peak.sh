#!/bin/sh
# Runs bench/peak.stet as an optimized build, since it takes over a minute as a plain script.
set -eu
folder=$(mktemp -d)
trap 'rm -rf "$folder"' EXIT
stet build bench/peak.stet -o "$folder/peak"
"$folder/peak"
