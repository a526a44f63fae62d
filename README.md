# feedsplit

A travel site keeps a **catalog**, which is a file of the hotels that it lists. A supplier sends it
a **feed**, which is a large file of the hotels that it offers today. feedsplit compares the two,
and prints which hotels to add, change and remove. It removes a hotel that's absent from the feed
only once the whole feed has been read and understood.

Several workers share the reading, each with its own range of bytes. When one runs out of work, a
busy one gives it its **tail**, which is the end of its range that it hasn't read yet. **The
workers, their network and their clock are simulated** inside one program, so you can crash a worker
or lose messages on purpose. **The files and the results are real.**

## Importing a feed
These commands build the program, make up a catalog and a feed, and import the feed while worker 2
crashes and a fifth of the messages are lost. The later examples carry on in the same folder.

    stet build -o tmp/feedsplit && cd tmp
    ./feedsplit sample catalog > catalog.jsonl
    ./feedsplit sample feed > feed.jsonl
    ./feedsplit run catalog.jsonl feed.jsonl --crash 2@1s --loss 20 --quiet

```text
worker 1  ################......++.++.....................................
worker 2  ................####+...........................................
worker 3  ....................+#+...+#####................################
worker 4  .......................+#+......################................

   from       to  lines  read by   how it got them
      0   43,398    510  worker 1  first share
 43,398   56,943    156  worker 2  first share, cut mid-line
 56,943   61,666     38  worker 3  rescued from worker 2
 61,666   64,121     20  worker 1  given by worker 3, cut mid-line
 64,121   64,455      2  worker 4  given by worker 1, cut mid-line
 64,455   68,213     31  worker 4  given by worker 3, cut mid-line
 68,213   71,821     40  worker 1  given by worker 4, cut mid-line
 71,821   86,796    175  worker 3  given by worker 2, cut mid-line
 86,796  130,194    504  worker 4  first share, cut mid-line
130,194  173,592    503  worker 3  first share, cut mid-line

173,592 of 173,592 bytes and 1,979 lines imported in 6.4s
5 splits, 1 rescue, 95 of 465 messages lost
20 added, 24 changed, 21 removed
```

The picture and the table are the **map** of who read which bytes. A column of the picture is `#` if
that worker read all of it, and `+` if it read some. Without `--quiet`, the map comes after a line
for each `add`, `change` and `remove`. `./feedsplit run --help` lists all the options, and the same
options always give the same run. No file changes unless you give `--save-catalog` or `--progress`.

Both files have one hotel on each line, and `photos` may be left out:

```json
{"id":"h1","name":"Old Lodge","city":"Oslo","price_cents":9900,"photos":["1.jpg"]}
```

If an id is repeated, its last line counts. A line that's neither blank nor such a hotel is
**garbled**. A price that's negative or over 2^56 cents makes its line garbled too.

| Exit code | What it means |
|-|-|
| 0 | The import is complete. |
| 1 | Removals were withheld. The additions and changes are still printed. |
| 2 | An option was bad, the catalog was garbled, a file was refused, or reading or writing failed. |
| 141 | The output went to a pipe that was closed. |

## When removals are withheld
Nothing is removed if some bytes weren't read, some lines were garbled or the feed lists no hotels.
No option lifts those three.

A feed that was cut between two lines looks like a shorter feed, so there's also a limit. It's a
tenth of the catalog's hotels, rounded down, or 10 if that's larger. If more are absent, none is
removed:

    head -n 500 feed.jsonl > cut.jsonl
    ./feedsplit run catalog.jsonl cut.jsonl | tail -n 1

```text
4 added, 4 changed, removals withheld: 1,484 absent, over the limit of 198
```

If the supplier confirms that those hotels are gone, run it again with `--max-removals 1484`.

A feed may also still be arriving. So if its file is gone or has another size when the workers stop,
it's refused. A refusal prints no results and changes no file.

## Saving the new catalog, and carrying on a stopped import
`--save-catalog FILE` writes the catalog with the results applied, unless removals were withheld. It
may replace the old catalog. `--progress FILE` records what has been read, so that the next run
reads only the rest. Here a deadline stops the first run, and the second finishes and saves the
catalog.

    ./feedsplit run catalog.jsonl feed.jsonl --workers 2 --deadline 1s \
      --progress import.progress --save-catalog catalog.jsonl | tail -n 1
    ./feedsplit run catalog.jsonl feed.jsonl --workers 2 \
      --progress import.progress --save-catalog catalog.jsonl | tail -n 4

```text
12 added, 12 changed, removals withheld: some bytes weren't read
run 2 began with 119,538 bytes and 1,395 lines
173,592 of 173,592 bytes and 1,979 lines imported in 5.9s
3 splits, 0 rescues, 0 of 320 messages lost
20 added, 24 changed, 21 removed
```

## One city at a time
`--city NAME` compares just the hotels in that city, and `--save-catalog` then writes the whole
catalog with just those results applied. The name has to match exactly. The workers still read the
whole feed, so one progress file serves every city. This starts from a fresh catalog:

    ./feedsplit sample catalog > catalog.jsonl
    for city in Oslo Lima; do
      ./feedsplit run catalog.jsonl feed.jsonl --city "$city" \
        --progress cities.progress --save-catalog catalog.jsonl | tail -n 1
    done

```text
6 added, 4 changed, 4 removed
1 added, 3 changed, 1 removed
```

The limit on removals then counts only that city's hotels. Removals are also withheld if the feed
lists no hotel there or, without `--max-removals`, if all the cities' absent hotels are over the
whole catalog's limit. To check a city before it goes live, run it without `--save-catalog` first.

## Warnings
- **A cut that leaves the absences within the limit goes unnoticed.** The hotels after the cut are
  removed, and the exit code is 0.
- **An upload that's stalled for the whole run, or a rewrite of the same size, goes unnoticed.** So
  does whatever arrives after the workers stop, and a pipe isn't checked. Upload the feed under
  another name, and rename it once it's whole.
- **When bytes are unread or lines are garbled, a repeated id may show its earlier line,** though
  the later one would have won.
- **When the next feed comes, delete the progress file, or name a new one.** The program never
  deletes it, and refuses it if any byte of the feed differs, as after a garbled line is mended.
- **Carrying on with the same short deadline may never finish.** If a line can't be imported and
  reported in time, every run begins it again. So if a run ends with just the bytes that it began
  with, give the next a longer `--deadline`, or none.
- **A program that's killed before its workers stop loses that run's work,** since the progress is
  saved only then.
- **Save one command after another.** If the `--save-catalog` file changes after a command begins,
  the command leaves it alone, exits with 2 and has to be run again. It has still printed its
  results, which may repeat the other command's. A change by some other program, in the instant
  before the save, can be missed.
- **Save each city over the catalog that it read.** If Oslo and then Lima each read `catalog` and
  save to `new`, both exit with 0, but `new` has lost Oslo's results. To keep the old catalog, copy
  it to `new` first, and have each city read and save `new`.
- **A hotel that the feed moves to another city isn't removed.** Its old city's run leaves it as it
  is, and its new city's run shows it as a `change`.
- **Both files are held in memory.** Two million hotels (180 MB in each file) take about 4 seconds
  and 1.3 GB, or 1.6 GB when saving over a file. Idle workers take time too: 1,000 of them take
  about 2 seconds for each 100 simulated ones.

## What's proved
A byte is *covered* once this run or an earlier one counts it as read. SPEC.md's three rules hold
for any feed and any number of runs and workers, whichever of them crash or stall, and however
messages are lost, repeated, delayed or reordered. Search src/ for "SPEC.md" to find their claims.

1. Each line that starts in the covered bytes is imported once and whole, and no other line is.
2. A worker never gives away a line that it has committed, sent or begun.
3. No hotel is removed until every byte is covered and every line understood.

So do these:
- Once every byte is covered, the results are those of one reader of the whole file.
- Each byte is in exactly one range of the map, and shows as read only if its lines were stored, by
  that range's one reader. A run that carries on keeps those ranges, and doesn't reread their lines.
- An undamaged progress file is accepted only for a feed with the same SHA-256, and then gives back
  the ranges that were saved.
- The catalog has just the ids that its file lists, and one with a garbled line is never accepted.
- An id's last imported line is an addition if the catalog lacks the id, and a change if any field
  differs. Nothing else is added or changed, and no id comes twice.
- A hotel that any line of the feed lists is never removed. Every absent hotel is removed, unless
  one of the reasons above withholds them all. The reason that's given is true, and so are its
  numbers.
- With `--city`, the additions and changes are those of a whole import in that city, and a hotel
  that neither file has there is left alone. Without `--max-removals`, a city removes nothing if a
  whole import would withhold removals.
- The new catalog has just the feed's hotels, or with `--city` has just that city updated. Comparing
  the same feed with it again finds nothing.
- The exit code is 2 if the import failed, and otherwise 1 just if removals were withheld.
- The progress is saved first, then the results are sent to be printed, and the catalog is saved
  last, only if removals weren't withheld.
- Results are printed only if the feed was seen to have the size that was read after the workers
  stopped, or was seen not to be an ordinary file.
- No result is printed and no file is saved if the progress file, a changed feed or the place for
  the new catalog is refused. That isn't proved of a bad option or a garbled catalog.

The proofs are about what the program works out in memory. They don't rule out running out of
memory, or a panic. An index or a sum that isn't proved safe is checked as the program runs, and a
failure there stops it with exit code 101.

## What's only tested
- An import finishes while one worker lives, splitting makes it faster, and one very long line
  doesn't stall it. Generated runs with faults are compared with a plain model, and an import of a
  million hotels is compared with awk.
- A line's JSON is read rightly, which decides what's garbled, and each catalog hotel keeps the
  details that its file gives it, including its city.
- The printed lines and the saved catalog read back as the same hotels, in the right order, and no
  character in a hotel can forge a line.
- The printed map and its totals agree with a witness of the messages, and `--city` doesn't alter
  them.
- A run's own progress file is accepted by the next, and a damaged one is refused. Commands that
  share one take turns.
- The right bytes go to the right file. No save undoes another, or replaces the feed or the progress
  file, even through a link. A kill, a power loss or a failing disk leaves each file old or new.
- The options are read as `--help` says, the faults happen as asked, and the messages are worded as
  shown. A feed can come from a pipe.

## Finding your way in the code
A line belongs to the range that holds its first byte, so a cut can fall anywhere.

- A **worker** (src/worker.stet) reads its range, and commits its lines to the **store**
  (src/store.stet), which saves them with its position in one step.
- The **coordinator** (src/coordinator.stet) hands out ranges and tails. If a worker goes silent, it
  has the store seal that range, and hands out the rest from the saved position.
- src/cluster.stet wires them to the network, src/simulation.stet adds time and faults, and
  src/safety.stet says why that's safe.
- src/changes.stet works out the results, and src/report.stet words them.
- src/main.stet has the options and the order of the steps. Each file that it names has a module:
  src/catalog_file.stet, src/feed_file.stet and src/progress_file.stet.

The tests in src/scenes/ run whole commands on a simulated machine, and the scripts in test/ run the
built program. `stet prove --thorough` and `stet test --thorough --scripts` check everything.
NOTES.md has the finer rules.
