# Reviews

## 2027-01-07, at 5a2d23a
**No bug found.**

### What was tried, on the built program
- 3,000 random catalogs and feeds, each run five times on one progress file, against a separate
  model. They mixed cities, repeated ids, limits, deadlines, crashes, joins and bad networks. The
  results, the map's ranges and line counts, the exit code and the saved catalog all matched.
- Odd lines: byte-order marks, CRs, bad UTF-8, odd numbers, repeated fields, deep nesting, text
  that could forge output, and the program's own output as a feed.
- Files: hard, symbolic and dangling links, pipes, devices, one file in two roles, a cut progress
  file, and a catalog that's replaced or deleted during a run.
- Seven cities saved at once and retried, some through a link. None undid another. Kills at 11
  moments of a 180 MB save left the catalog old or new, and the next run finished.
- Two million hotels with 1 to 1,000 workers, as one line, and with every line garbled. The worst
  were 14 seconds (1,000 workers, `--delay 10s --loss 90 --repeats 100`) and 2.5 GB (1,000 workers,
  `--delay 10s`). A feed of 50 million blank lines took 4.6 GB.

### For the owner to decide
Each of these follows the written rules, but could hurt a user. The worst is first.

1. **Going city by city gets round the guard against a cut feed.** Each city may lose 10 hotels,
   however small it is. Take 50 cities of 11 hotels, and a feed that's cut after one hotel of each.
   A whole run withholds removals: `500 absent, over the limit of 55`. Saving each city in turn
   exits with 0 every time, and leaves 50 of the 550 hotels. Should a city's run warn, or withhold,
   when the whole feed is over the limit? Until then, a run without `--city` is a good first check.
2. **A cut within the limit removes live hotels, and exits with 0,** as README.md warns. For two
   million hotels, the limit is about 200,000. Can the supplier send a line count or a checksum?
3. **A second city saved to the same new file undoes the first.** `run catalog feed --city Oslo
   --save-catalog new`, and then the same for Lima, both exit with 0. But `new` has lost Oslo's 14
   results, since each run starts from `catalog`. README.md's example avoids this by saving over the
   catalog. Should a city's run refuse to replace another file that differs from its catalog?
4. **Only `--city` runs notice an overlapping save.** A run without it began, a Lima run saved a
   newer feed, and the first run then saved over that. Both exited with 0, and the first run's lines
   didn't mention the Lima hotel that it dropped or the one that it changed back. Should every save
   refuse a file that has changed?
5. **A stopped run can print an out-of-date `change`,** as README.md warns. If an id's first line
   is read and its last isn't, the old details are printed, even when the catalog has the new ones.
   No catalog is saved, but whoever applies the lines would undo an update, and the finished run
   prints nothing to put it right. Should additions and changes wait too?
6. **A hotel that moves to another city shows only as an `add` there** (the open question in
   NOTES.md). The saved catalog has it once. Whoever applies the lines city by city never gets a
   `remove` for the old city, and may list it in both.

## 2027-01-07, at 62c1f2a
A second review of the same code, which looked where the first didn't. **One bug found.**

### Bug: a city's run saves over a file that another city's run created meanwhile
In an empty folder, with `feedsplit` as the built program:

    feedsplit sample catalog > catalog
    feedsplit sample feed > feed
    mkfifo slow  # This only holds Oslo's run until Lima's has saved.
    feedsplit run catalog slow -q --city Oslo --save-catalog new > oslo.txt &
    { feedsplit run catalog feed -q --city Lima --save-catalog new > lima.txt; cat feed; } > slow
    wait $!; echo $?
    feedsplit run new feed -q --city Lima | tail -n 1

- **The right answer:** Oslo's run exits with 2 and leaves `new` alone, so the last command prints
  `0 added, 0 changed, 0 removed`. README.md says: "If the file to be replaced changes during a
  city's run, that run leaves it alone and exits with 2, so that it can't undo another city."
  NOTES.md has the same rule. That's just what happens after `cp catalog new` at the start.
- **What it did:** Oslo's run replaced `new` and exited with 0, with no warning. Lima's saved results
  were lost: the last command printed `1 added, 3 changed, 1 removed`.
- **It needs no pipe.** With samples of 500,000 hotels in plain files, two cities started together
  both exited with 0, and one city's 2,200 or so results were lost, in three tries out of three.

Question 3 above loses the same results, but its runs don't overlap, so no written rule forbids it.

### What else was tried, on the built program
- Up to 1,500 short runs on one progress file. An import that took 824 runs saved the same catalog
  as an unbroken one. Three others hadn't finished after 1,500 (see question 9).
- A feed of 4.4 GB, stopped and carried on past byte 2^32. Prices from 2^31 to 2^63.
- Feeds in the wrong form: gzip, UTF-16, CRs alone, one JSON array, blocks of zeros, two feeds joined
  with no newline, and a field name of 10 MB. Each withheld removals. A feed given twice over had
  the same totals of additions, changes and removals.
- Faults at their limits: a day's isolation, 1,000 workers all isolated, or all crashed with a
  newcomer a day later, 20,000 joins, and a hotel with a million photos. None took over 9 seconds.
- Options that are repeated, lack a value, aren't UTF-8 or are at the ends of their ranges.
- Saving: paths with `.`, `..` or a final slash, names of 255 bytes, missing folders, a limit on file
  size, closed output, and keeping the file's mode.

### For the owner to decide
These carry on from the six above, which still stand. None breaks a written rule.

7. **A feed that's still arriving is imported as if it were whole.** NOTES.md assumes that the feed
   doesn't change. A run read the first 470,000 of 494,951 lines, and the rest arrived before it
   saved. It removed 29,717 hotels instead of 5,049, and exited with 0. Unlike the cut in question 2,
   this one can be seen from the file. Should a run withhold removals if its feed has changed?
8. **A repeated `--city` silently drops all but the last.** `--city Oslo --city Lima` imports only
   Lima and exits with 0, and the totals don't name the city. Since `--crash` and `--join` do add up,
   a user could think that both went live. Should it be refused? The last `--max-removals` wins too.
9. **Carrying on with the same short deadline may never finish.** A line that can't be imported and
   reported within the deadline is begun again by every run. With `--deadline 1s` and one hotel of 60
   photos, run 30 read nothing new, and 6 of the 100 lines were still unread. The exit code is 1 as
   for any stop, so a script that retries would loop for ever. Should a run say that it gained nothing?
10. **Two commands that share a progress file and a catalog both print the same results.** Started
    together, without `--city` and each saving over the catalog, they took turns and both exited
    with 0 and `5,093 added, 4,967 changed, 5,049 removed`. Whoever applies the lines gets each twice.
    Should the second wait for the first's catalog too?
