#!/bin/sh
# Has the built program, $PROGRAM, share one line of 100 MB among 1,000 workers, as it would if a
# supplier sent a JSON array. That takes well under a second, unless each of them searches all of it.
set -eu

head -c 100000000 /dev/zero > feed
: > catalog

code=0
(ulimit -t 4; exec "$PROGRAM" run catalog feed --workers 1000) > out || code=$?
test "$code" = 1
grep -q '^100,000,000 of 100,000,000 bytes and 1 line imported' out
