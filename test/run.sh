#!/bin/sh
# Runs the built program, $PROGRAM, in an empty folder.
set -eu

echo '{"id":"h1","name":"Inn","city":"Oslo","price_cents":9900}' > catalog
echo '{"id":"h2","name":"Inn","city":"Oslo","price_cents":9900}' > feed
"$PROGRAM" run catalog feed > out
grep -qx '1 added, 0 changed, 1 removed' out
