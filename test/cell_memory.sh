#!/bin/sh
# Compares the history with the heap, for cells of many shapes.
set -eu
. test/support/importer.sh
enter_importer cell_memory
stet build
tmp/main
