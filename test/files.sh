#!/bin/sh
# Has the built program, $PROGRAM, save its files among real links and pipes. It runs in an empty
# folder.
set -eu
. "$(dirname "$0")/helpers.sh"

"$PROGRAM" sample catalog > catalog
"$PROGRAM" sample feed > feed
mkdir folder
ln feed hard_feed
ln -s feed soft_feed
ln -s folder soft_folder
ln -s ../progress folder/dangling
ln -s folder/dangling chain

state() { ls -AR; cksum catalog feed; }
before=$(state)

# refused FILE [OPTION...] expects that saving the catalog to FILE is refused.
refused() {
  output=$(exits_with 2 "$PROGRAM" run catalog feed --save-catalog "$@" 2>&1)
  test "$(echo "$output" | wc -l)" -eq 1
  echo "$output" | grep -q "^feedsplit: .*$1.*so the catalog can't be saved there\$"
  test "$(state)" = "$before"
}

refused hard_feed
refused soft_feed
refused folder/../feed

# The progress file doesn't exist yet, so these links lead to nothing.
refused "$PWD/progress" --progress progress
refused soft_folder/progress --progress folder/progress
refused chain --progress progress
refused progress --progress chain
refused chain --progress folder/dangling

# Results that nobody saw leave the catalog alone. With nothing known, they overflow any pipe.
"$PROGRAM" sample feed --hotels 50000 > large
: > empty
{ "$PROGRAM" run empty large --save-catalog new || echo $? > code; } | true
test "$(cat code)" = 141
test ! -e new

if [ -w /dev/full ]; then
  exits_with 2 "$PROGRAM" run catalog feed -q --save-catalog new > /dev/full 2> /dev/null
  test ! -e new
fi

# A catalog can be saved to /dev/null, but not to a pipe.
"$PROGRAM" run catalog feed -q --save-catalog /dev/null > expected
mkfifo pipe
exits_with 2 "$PROGRAM" run catalog feed -q --save-catalog pipe > out 2> error
test -p pipe
cmp out expected
grep -q "it's a pipe" error
