# feedsplit

Simulated workers share the import of one large hotel feed. When some run out of work, the busy
ones give away their unread tails. The command prints the additions, changes and removals for a
catalog, and a map of who read which bytes. It changes no files, unless you ask it to keep its
progress or to save the new catalog.

    stet build -o tmp/feedsplit && cd tmp
    ./feedsplit sample catalog > catalog.jsonl
    ./feedsplit sample feed > feed.jsonl
    ./feedsplit run catalog.jsonl feed.jsonl --crash 2@1s --loss 20 --quiet

```text
worker 1  ################......++.++.....................................
worker 2  ................####+...........................................
worker 3  ....................+#+...+#####################################
worker 4  .......................+#+......################################

   from       to  lines  read by   how it got them
      0   43,398    510  worker 1  first share
 43,398   56,943    156  worker 2  first share, cut mid-line
 56,943   61,666     38  worker 3  rescued from worker 2
 61,666   64,121     20  worker 1  given by worker 3, cut mid-line
 64,121   64,455      2  worker 4  given by worker 1, cut mid-line
 64,455   68,213     31  worker 4  given by worker 3, cut mid-line
 68,213   71,821     40  worker 1  given by worker 4, cut mid-line
 71,821   86,796    175  worker 3  given by worker 2, cut mid-line
 86,796  130,194    504  worker 4  first share, cut mid-line
130,194  173,592    503  worker 3  first share, cut mid-line

173,592 of 173,592 bytes and 1,979 lines imported in 6.4s
5 splits, 1 rescue, 95 of 465 messages lost
20 added, 24 changed, 21 removed
```

A column of the picture is `#` if that worker read all of it, and `+` if it read some. Without
`--quiet`, a line comes first for each `add`, `change` and `remove`. With no faults this import
takes 3.8 simulated seconds, or 10.7 with `--no-splits`. `./feedsplit run --help` lists the other
faults, and the same options always give the same run.

The catalog and the feed both have one hotel on each line, and one without `photos` has none:

    {"id":"h1","name":"Old Lodge","city":"Oslo","price_cents":9900,"photos":["1.jpg"]}

The exit code is 0 for a full import, 1 if removals were withheld, and 2 for a bad option, a file
that's refused or can't be read or written, a garbled catalog or results that can't be written. It's
141 for a closed pipe. An option that takes one value is refused if it's given twice, even with
equal values. `--crash`, `--isolate` and `--join` add up.

Both files are held in memory: two million hotels (180 MB in each file) take about 4 seconds
and 1.3 GB. Idle workers take time too: with 1,000, about 2 seconds for each 100 simulated ones.

## Carrying on a stopped import, through to the new catalog
`--progress FILE` keeps what has been read, and `--save-catalog FILE` writes the catalog with the
results applied. Each also works alone. Here a deadline stops the first run, which exits with 1 and
leaves the catalog as it was. The second reads the rest, and replaces the catalog.

    ./feedsplit run catalog.jsonl feed.jsonl --workers 2 --quiet --deadline 1s \
      --progress import.progress --save-catalog catalog.jsonl
    ./feedsplit run catalog.jsonl feed.jsonl --workers 2 --quiet \
      --progress import.progress --save-catalog catalog.jsonl

```text
earlier   ####################+...........#######################+........
worker 1  ....................+##+........................................
worker 2  .......................+########.......................+########

   from       to  lines  read by            how it got them
      0   56,302    661  worker 1 in run 1  first share
 56,302   62,991     53  worker 1           carried over
 62,991   64,505     13  worker 2           given by worker 1, cut mid-line
 64,505   71,821     70  worker 2           given by worker 1, cut mid-line
 71,821   86,796    175  worker 2           given by worker 1, cut mid-line
 86,796  150,032    734  worker 2 in run 1  first share, cut mid-line
150,032  173,592    273  worker 2           carried over

run 2 began with 119,538 bytes and 1,395 lines
173,592 of 173,592 bytes and 1,979 lines imported in 5.9s
3 splits, 0 rescues, 0 of 320 messages lost
20 added, 24 changed, 21 removed
```

Each run has its own clock, options and workers. Its results come from all the runs' lines, with the
catalog and the limit that it's given, so raising `--max-removals` needs no second reading by the
workers. The totals of bytes and lines count all the runs, and the others only this one.

**When the next feed comes, delete the progress file, or name a new one.** It belongs to the feed's
bytes, and not its name. It's refused if any byte of the feed differs, as after a garbled line is
mended, or if it's empty, cut short, damaged or some other file. A refusal prints no results,
changes no file and exits with 2. The program never deletes the file, even when the import is done.

**Carrying on with the same short deadline may never finish.** If a line can't be imported and
reported within the deadline, every run begins it again, and exits with 1. So if a run ends with
just the bytes that it began with, give the next a longer `--deadline`, or none.

The progress is saved when a run ends, before it prints, so a program that's killed sooner loses
that run's work. The catalog is saved last, and only if removals weren't withheld. Its hotels keep
their order, and the additions follow. It may replace the old catalog, but not the feed or the
progress file. Each file is replaced whole or not at all.

If the `--save-catalog` file is created, changed or deleted after the command begins, the command
leaves it alone, names it on standard error and exits with 2. Its results and its progress stand.
So of two commands that save one file at once, the slower exits with 2, and may have printed the
same lines as the other. To see changes, the old file is held in memory too, which makes 1.6 GB for
two million hotels. Only a change by some other program, in the instant before the save, can be
missed.

## One city at a time
`--city NAME` compares just the catalog's and the feed's hotels in that city, and `--save-catalog`
then writes the whole catalog with just those results applied. The workers still read the whole
feed, so the map and the totals above the last line are as usual, and one progress file serves every
city. From fresh samples, this puts the feed live for Oslo and then for Lima, and reads it once:

    ./feedsplit sample catalog > catalog.jsonl
    ./feedsplit sample feed > feed.jsonl
    for city in Oslo Lima; do
      ./feedsplit run catalog.jsonl feed.jsonl --city "$city" \
        --progress cities.progress --save-catalog catalog.jsonl > "$city.txt"
      tail -n 1 "$city.txt"
    done

```text
6 added, 4 changed, 4 removed
1 added, 3 changed, 1 removed
```

To check a city before it goes live, run it without `--save-catalog` first.

- The name has to match exactly, once the JSON is read. So `oslo` isn't `Oslo`, and `Zürich` matches
  `"Z\u00fcrich"`.
- If the feed has no hotel there, the exit code is 1, and the last line ends `removals withheld: the
  feed lists no hotels in that city`. So only a run without `--city` can remove a whole city.
- The limit on removals counts only that city's absent hotels. By default it's a tenth of the
  catalog's hotels there, rounded down, or 10 if that's larger.
- Without `--max-removals`, a city that has an absent hotel also withholds removals if the whole
  catalog's absent hotels are over the whole catalog's default limit. The last line then ends like
  `removals withheld: 500 absent in all cities, over the limit of 55`. `--max-removals` replaces
  both limits, and counts only the city's hotels.
- **A hotel that the feed moves to another city isn't removed.** Its old city's run leaves it as it
  is. Its new city's run shows it as a `change`, which replaces its line in the saved catalog.
- **Save each city over the catalog that it read.** If Oslo and then Lima each read `catalog` and
  save to `new`, both exit with 0, but `new` has lost Oslo's results. To keep the old catalog, begin
  with `cp catalog new`, and then use `run new feed --city NAME --save-catalog new` for each city.
- Save one city after another. If two overlap, the slower exits with 2, and has to be run again.

## When removals are withheld
Nothing is removed if some bytes weren't read, some lines weren't understood or the feed lists no
hotels. No option lifts those three.

A feed that was cut between two lines looks like a shorter feed, so there's also a limit on
removals. It's a tenth of the catalog's hotels, rounded down, or 10 if that's larger. An id that the
catalog repeats counts once, and additions don't offset absences. Up to the limit, all of the absent
hotels are removed. Over it, none is, the exit code is 1, and the last line reads:

    0 added, 0 changed, removals withheld: 1,979 absent, over the limit of 198

If the supplier confirms that those hotels are gone, run it again with `--max-removals 1979`. That
option sets the limit to any whole number, 0 or more.

**A cut that leaves the absences within the limit still goes unnoticed.** The hotels after the cut
are removed, and the exit code is 0.

A feed may also still be arriving. So if it was an ordinary file, and when the workers stop it's
gone or has another size than was read, it's refused. The command names it on standard error, prints
no results, changes no file, not even the progress file, and exits with 2. A pipe isn't checked.

**An upload that's stalled for the whole run, or a rewrite of the same size, goes unnoticed.** So
does whatever arrives after the workers stop. To be safe, upload the feed under another name, and
rename it once it's whole.

Additions and changes are printed even when removals are withheld. So **when bytes are unread or
lines garbled, a repeated id may show its earlier line,** though the later one would have won.

## How it works
A line belongs to the byte range that holds its first byte, so a cut can fall anywhere.

- A **worker** (src/worker.stet) reads its range, commits lines to the store, and reports its
  position and its end. It agrees to a cut only beyond the last line that it has begun.
- The **store** (src/store.stet) saves a range's lines and its position in one step. Once a range
  is sealed, it takes no more lines for it.
- The **coordinator** (src/coordinator.stet) merges reports into a ledger, and hands a tail to an
  idle worker once its owner has reported giving it up. If a worker goes silent, it has the store
  seal that range, and hands out the rest from the saved position.

src/cluster.stet wires them to the network, and src/simulation.stet adds time and faults.

A progress file (src/progress_file.stet) holds the last map's rows and the feed's SHA-256, but no
lines. A later run gets the earlier runs' lines back from the feed, which takes no simulated time.

## What's proved
These hold for any feed and any number of runs and workers, whichever of them crash or stall, and
however messages are lost, repeated, delayed or reordered. src/safety.stet has the argument.

The proofs are about what the program works out in memory. **Reading a hotel's JSON, printing the
results and the map, and what's written to which file are only tested.** So is keeping each catalog
hotel's details, its city included, as the catalog's file has them. Nor do the proofs say that an
import finishes, or rule out a panic or running out of memory.

Reading the feed. A byte is *covered* once this run or an earlier one counts it as read.
- Each line that starts in the covered bytes is imported once and whole, and no other line is. The
  imported lines are in the file's order.
- A worker never gives away a line that it has committed, sent or begun. It gives just the tail that
  it was asked for, or nothing.
- Each byte is in exactly one range of the map, and the map shows just the covered bytes as read.
- A run counts bytes as read only once the store has the lines that start in them. Each such range
  has one reader, who never changes, and no other worker commits lines for it.
- A run that carries on keeps what the last map showed as read, and no worker reads those lines
  again. Each unread row of that map becomes one range to read.
- An undamaged progress file is accepted only for a feed with the same SHA-256, and then gives back
  the rows that were saved.
- Once every byte is covered, the lines and the results are those of one reader of the whole file.

The results, without `--city`:
- The catalog has just the ids that its file lists, and one with a garbled line is never accepted.
- For each id, the last imported line counts. It's an addition if the catalog lacks that id, and a
  change if any field differs. Nothing else is added or changed, and no id comes twice.
- A hotel that any line of the feed lists is never removed. Only white space counts as a blank line.
- No hotel is removed until every byte is covered and every line understood. Then each absent hotel
  is removed, once, unless the feed lists no hotels at all, or more are absent than the limit.
- An import removes all of the absent hotels or none, and never more than the limit, which is the
  one that was given, or else the default above.
- If removals are withheld, the reason is true, and so are its numbers.
- The exit code is 2 if the import failed. Otherwise it's 1 if removals were withheld, and 0 if not.
- These same results are sent to be printed, once, unless `--quiet` is given.
- The new catalog has just the feed's hotels, each as its last line gives it. Comparing the feed
  with it finds no addition, change or removal.

The results, with `--city`:
- The additions and changes are just those of a whole import whose hotel is in that city.
- The other rules hold for the catalog's and the feed's hotels in that city. Removals still need the
  whole feed covered and understood, and a hotel that the feed lists in any city is never removed.
- Without `--max-removals`, nothing is removed if a whole import of the same files would withhold
  removals. That's the only further reason to keep a city's absent hotels.
- A hotel that neither the catalog nor the feed has in that city is never added, changed or removed.
- The new catalog has the feed's hotels in that city, lacks that city's absent ones, and keeps every
  other hotel. Comparing the same feed with it, for that city, finds nothing and withholds nothing.

Saving, with or without `--city`:
- The progress is saved before any result is printed. The catalog is saved only after they're
  printed, and only if removals weren't withheld.
- Unless the feed was seen not to be an ordinary file, results are printed only if, after the
  workers stopped, it was seen to have the size that was read.
- No result is printed and no file is saved if the progress file or a changed feed is refused, or if
  `--save-catalog` is refused as the feed or the progress file. That isn't proved of other refusals,
  such as a garbled catalog.

## What's only tested
- That an import finishes while one worker lives, and that splitting makes it faster.
- Reading a line's JSON, and so which lines count as understood.
- Whole imports. Generated runs with faults are compared with a plain model (src/model.tests),
  including runs that hit a deadline or lose every worker, and those that carry on from them. An
  import of a million hotels is compared with awk, both unbroken and stopped twice. The model also
  checks each generated run for each city.
- The printed map. In generated runs with faults, its picture, its rows' readers, line counts and
  sources, and its totals are compared with what a witness of the messages and the store saw
  (src/report.tests). That also checks that only a deadline leaves saved lines off the map.
- That a run's own progress file is accepted by the next, with its rows in the feed's order, and
  that one that's cut short, damaged or some other file is refused.
- That two commands which share a progress file take turns.
- That `--city` leaves the map and the totals as they were, that one progress file serves any city,
  and that a city's additions and changes come in a whole import's order.
- That no save of a catalog undoes one that was made after its command began, and that a file that's
  created, edited or deleted meanwhile is left alone. A run is paused at each of its file
  operations.
- That a feed from a pipe is imported, and that an option with one value can't be given twice.
- The saved catalog's order, and that its lines read back as the same hotels.
- Telling that `--save-catalog` names the feed or the progress file, through links too.
- That a kill, a power loss or a failing disk leaves each file old or new, and the import can go on.
- That the simulator's faults happen as asked, that it counts lost messages truly, and that each
  option reaches it.
- Reading the number after `--max-removals`, and the wording of each reason for withholding.
- That one very long line doesn't stall an import with many workers.
- That no tail in a whole run is below `--min-tail` when it's given away.
- That the command keeps the details of each catalog hotel as its file has them.
- The printed lines: that they read back as the same hotels, and that no character can forge one.

## What's checked as it runs
Options are checked against their limits, and a progress file's rows must follow each other from the
feed's first byte to its last. An index, a sum or a `require` that the compiler hasn't proved safe
is checked each time, and a failure there stops the program with exit code 101.
