#!/bin/sh
# Runs the built program, $PROGRAM, in an empty folder.
set -eu

echo '{"id":"h1","name":"Inn","city":"Oslo","price_cents":9900}' > feed
"$PROGRAM" feed | grep -qx 'hotels: 1'
