#!/bin/sh
# Checks that README.md's first example proves and runs as it's shown, and prints what's shown.
set -e
. test/site.sh

readme_block 'A first run' stet > src/main.stet
readme_block 'A first run' text > shown
passes prove
stet run > printed
diff shown printed
