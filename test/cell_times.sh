#!/bin/sh
# Times cells that can hold their own kind. It's apart from cell_memory.sh so that the two can run
# side by side.
set -eu
. test/support/importer.sh
enter_importer cell_times
stet build
tmp/main
