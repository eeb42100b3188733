#!/bin/sh
# Sites copy README.md's `Station` example. This checks that it's the code which example/ tests, and
# that a site can prove it, build it and run it.
set -e
. test/site.sh

sed 's|^import pigtrap |import acme/pigtrap |' "$package/example/main.stet" > src/main.stet
{ readme_block 'Driving a real trap' stet; echo; } > shown
sed '\|^// README.md shows all|,$d' src/main.stet | diff shown -

passes prove
passes build
[ "$(tmp/main)" = "aborted(gauge_fault)" ]
