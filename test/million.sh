#!/bin/sh
# Has the built program, $PROGRAM, import a million hotels through crashes and a bad network, and
# compares what it prints with what awk finds. It runs in an empty folder.
set -eu
. "$(dirname "$0")/helpers.sh"
export LC_ALL=C

"$PROGRAM" sample catalog --hotels 1000000 > catalog
"$PROGRAM" sample feed --hotels 1000000 > feed

# Split at quotes, a sample line's fourth field is its id.
awk -F'"' '
  NR == FNR { known[$4] = $0; next }
  !($4 in known) { print "add " $0; next }
  known[$4] != $0 { print "change " $0 }
  { delete known[$4] }
  END { for (id in known) print "remove \"" id "\"" }
' catalog feed | sort > expected

"$PROGRAM" run catalog feed --workers 50 --loss 30 --repeats 20 --delay 300ms \
  --crash 3@2s --crash 18@40s --isolate 7@1s..30s --join 10s > out
grep -E '^(add|change|remove) ' out | sort | cmp - expected

# The map's rows follow each other to the last byte, and their lines add up to the file's.
mapped=$(tr -d , < out | awk '
  $4 == "worker" && $1 ~ /^[0-9]+$/ { if ($1 != end + 0) exit; end = $2; lines += $3 }
  END { print end, lines }
')
test "$mapped" = "$(($(wc -c < feed))) $(($(wc -l < feed)))"

# An import that's stopped twice finds the same, and its new catalog has just the feed's lines.
for stop in '--deadline 20s --loss 30' '--deadline 20s --crash 2@1s'; do
  exits_with 1 "$PROGRAM" run catalog feed -q --workers 50 $stop \
    --progress progress --save-catalog new > out
  test ! -e new
done

"$PROGRAM" run catalog feed --workers 20 --progress progress --save-catalog new > out
grep -q '^run 3 began with [1-9]' out
grep -E '^(add|change|remove) ' out | sort | cmp - expected
test "$(sort new | cksum)" = "$(sort feed | cksum)"

# One city goes live from that same progress, and the others stay as they were.
in_oslo() { grep "$@" -e '"city":"Oslo"'; }
"$PROGRAM" run catalog feed --city Oslo --progress progress --save-catalog new > out
grep -q '^run 4 began with [1-9]' out
test "$(in_oslo < new | sort | cksum)" = "$(in_oslo < feed | sort | cksum)"
test "$(in_oslo -v < new | cksum)" = "$(in_oslo -v < catalog | cksum)"

# A download that was cut off removes nothing.
head -c 50000000 feed | sed '$s/}$//' > cut
exits_with 1 "$PROGRAM" run catalog cut --workers 1000 > out
test "$(grep -c '^remove ' out)" = 0
grep -q "removals withheld: some lines weren't understood" out

# Nor does one that was cut between lines, unless the user allows that many removals.
head -n 500000 feed > cut
absent=$(awk -F'"' 'NR == FNR { listed[$4]; next } !($4 in listed) { n++ } END { print n }' cut catalog)
exits_with 1 "$PROGRAM" run catalog cut > out
test "$(grep -c '^remove ' out)" = 0
tail -n 1 out | tr -d , | grep -q "withheld: $absent absent over the limit of $(($(wc -l < catalog) / 10))\$"

"$PROGRAM" run catalog cut --max-removals "$absent" > out
test "$(grep -c '^remove ' out)" = "$absent"
