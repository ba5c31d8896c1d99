#!/bin/sh
# A new program that adds the package has to run and to prove. The package's claims aren't proved
# for every cell type, so none of them may fall to its importers.
set -eu
. test/support/importer.sh
enter_importer importer
test "$(stet run)" = reef
stet prove
