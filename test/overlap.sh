#!/bin/sh
# Changes the files of the built program, $PROGRAM, while it runs. It runs in an empty folder.
set -eu
. "$(dirname "$0")/helpers.sh"

"$PROGRAM" sample catalog > catalog
"$PROGRAM" sample feed > feed
{ cat feed; echo '{"id":"newest","name":"Inn","city":"Lima","price_cents":100}'; } > newer
mkfifo slow

# overtaken FILE [OPTION...] holds a run at its feed until Lima's run has saved to the same FILE.
overtaken() {
  "$PROGRAM" run catalog slow --save-catalog "$@" > out 2> error &
  {
    "$PROGRAM" run catalog newer --city Lima --save-catalog "$1" > /dev/null
    cp "$1" lima
    cat feed
  } > slow
  exits_with 2 wait $!
  cmp "$1" lima
  test "$(cat error)" = "feedsplit: \"$1\": it has changed since it was read"
  tail -n 1 out | grep -q ' removed$'
}

overtaken new --city Oslo
overtaken new --city Oslo  # This time Lima's run saves the bytes that were there already.
overtaken catalog

# Of two like commands that share a progress file and a catalog, the second exits with 2.
shared='--progress progress --save-catalog catalog'
"$PROGRAM" run catalog slow $shared > out 2> error &
{ "$PROGRAM" run catalog feed $shared > /dev/null; cat feed; } > slow
exits_with 2 wait $!
grep -q '^run 2 began with [1-9]' out
grep -q '"catalog": it has changed' error

# An edit is noticed even if it keeps the file's size and time.
sed s/Lima/Rome/ new > edited
touch -r new edited
"$PROGRAM" run catalog slow --save-catalog new > out 2> error &
{ cp -p edited new; cat feed; } > slow
exits_with 2 wait $!
cmp new edited

# A feed from a pipe has no size to check, even if the pipe is gone before the workers stop.
"$PROGRAM" run catalog feed > expected
cat feed | "$PROGRAM" run catalog /dev/stdin | cmp - expected
"$PROGRAM" run catalog /dev/stdin < feed | cmp - expected
"$PROGRAM" run catalog slow > out &
{ rm slow; cat feed; } > slow
wait $!
cmp out expected
