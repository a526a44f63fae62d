#!/bin/sh
# Has the built program, $PROGRAM, share one line of 100 MB among 1,000 workers, as it would if a
# supplier sent a JSON array. That takes well under a second, unless each of them searches all of it.
set -eu
. "$(dirname "$0")/helpers.sh"

head -c 100000000 /dev/zero > feed
: > catalog

(ulimit -t 4; exits_with 1 "$PROGRAM" run catalog feed --workers 1000) > out
grep -q '^100,000,000 of 100,000,000 bytes and 1 line imported' out
