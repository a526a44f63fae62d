# Notes

## Rules that must always hold
1. Every line is imported once, and whole, even when a split falls inside it. While one worker lives
   and some messages get through, the import finishes, with the results that one reader would find
   alone. That holds however often it's stopped and carried on, and no worker rereads a line that an
   earlier map showed as read.
2. A worker never gives away a line that it has already committed.
3. No hotel is removed as absent until the runs together have covered every byte of this same feed,
   and understood every line. A hotel that the feed lists, in whatever city, is never absent.
4. Once that's so, an import removes all of the absent hotels and exits with 0, unless the feed
   lists no hotels or more are absent than the limit. With `--city`, the hotels and the limit are
   that city's, and without `--max-removals` it removes nothing if a whole import of the same files
   would withhold removals. An import that withholds removes none, doesn't exit with 0, and gives a
   reason that's true, as are its numbers.
5. The additions and changes are just those of each id's last covered line. With `--city`, they're
   just those of a whole import whose hotel is in that city, and a hotel that neither the catalog
   nor the feed has there is never added, changed or removed.
6. The map is true: each byte is in one range, and shows as read only if its lines were saved, by
   the worker that it names.
7. A saved catalog holds just the feed's hotels, each as its last line gives it. With `--city`, it's
   the whole catalog with just that city's results applied. Either way, the same import then
   changes nothing. It's saved last, and only if removals weren't withheld.
8. Each file is replaced whole or not at all, even if the program is killed, and no save of a
   catalog undoes one that was made after its command began.
9. A feed that was an ordinary file is refused if, when the workers stop, it's gone or has another
   size than was read. This and every other refusal prints no results and changes no file.

## Other rules
Lines and hotels:
- A line with an unknown, missing or repeated field or an empty id is garbled, and is named in the
  output. Ids are compared byte for byte.
- Only LF ends a line. A CR before it, or a byte-order mark before a hotel, is skipped.
- A line describes the whole hotel, so one without `photos` drops those that the catalog had.
- Controls, Unicode line breaks and direction marks in a hotel are printed as JSON escapes.

Options, removals and cities:
- An option that takes one value is refused if it's given twice, even with equal values. `--crash`,
  `--isolate` and `--join` add up, and a flag may be repeated.
- For the limit on removals, an id that the catalog repeats counts once, and additions don't offset
  absences. The whole catalog's limit never holds back a city that has no absent hotel.
- Only one reason is given for withholding removals: unread bytes first, then garbled lines, then a
  feed with no hotels (or none in the named city), then more absent hotels than the limit, and last
  more in all cities than the whole catalog's limit.
- `--max-removals` is written in digits alone, with no sign or commas, and may be of any size.
- `--city` is matched once the JSON is read, so `Zürich` matches `"Z\u00fcrich"`. It isn't trimmed or
  normalized, and `--city ""` means the hotels whose city is empty.
- A hotel that moves to the named city keeps its place in the saved catalog. Until then it counts
  toward its old city's default limit on removals.

The simulation:
- Only workers crash, and a crashed one never returns. One that restarts is a new worker, added by
  `--join`.
- Messages carry everything but the final read of the store's lines, which takes no time. Nor does
  getting an earlier run's lines back from the feed.
- A line takes 1 ms to import, and 20 ms more for each photo.
- Workers report and commit every 100 ms, and pause at 1,000 unconfirmed lines.
- A worker that's silent for over 1 s loses its range. Each time, it gets twice as long in future.
- A first share is the feed's size over `--workers`, rounded up, so the last may be short and some
  workers may get none. They go to workers in the order that they're first heard from.
- The worker with the most unread bytes is asked for half of them. It refuses a request that another
  cut has overtaken, so no tail is below `--min-tail` when it's given away.
- A repeated message counts once in the totals, and as lost only if neither copy was delivered.
- So that a run ends in reasonable time, it starts with at most 1,000 workers, loses at most 90% of
  messages, delays each by at most 10 s (a repeat by as much again), and schedules faults, joins
  and the deadline within 24 hours.

Carrying on:
- Each run has its own clock, options and workers. Its results come from all the runs' lines, with
  the catalog and the limit that it's given. Its totals of bytes and lines count all the runs, and
  its other totals only this one.
- A progress file that's empty, cut short, damaged or some other file is refused.
- At `--deadline`, lines that are saved but not yet reported count as unread, so the next run reads
  them again.
- From run 2 on there are no first shares. Each unread row of the last map is one range, even if it
  touches another, and they're handed out in the feed's order.
- Every run that saves its progress takes a number, even one that reads nothing.
- An earlier run's row keeps its words, so "given by worker 3" there means that run's worker 3.
- Commands that share a progress file take turns: the second waits, and then carries on.

Files:
- A saved catalog's hotels keep their order, and the additions follow.
- The feed's size is checked whenever the workers stop, even at a deadline or with nothing to read.
  It's looked up by its name, so a feed that was renamed is gone.
- `--save-catalog` is refused for the feed or the progress file before anything is imported, even
  if the progress file doesn't exist yet. A hard or symbolic link to either counts as that file.
- A command begins when it first looks at the `--save-catalog` file, before any other. If that's an
  ordinary file, it has to be readable. It has changed if its bytes or its modification time differ,
  or another file has taken its name, so a save of the same bytes counts.
- A catalog can be saved to /dev/null, but not to a pipe or another device.
- If the results can't be printed, or the pipe is closed, no catalog is saved. If the catalog can't
  be saved, the results and the progress stand, and the exit code is 2.
