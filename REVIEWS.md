# Reviews

## 2027-01-07, at 5a2d23a
**No bug found.**

### What was tried, on the built program
- 3,000 random catalogs and feeds, each run five times on one progress file, against a separate
  model. They mixed cities, repeated ids, limits, deadlines, crashes, joins and bad networks. The
  results, the map's ranges and line counts, the exit code and the saved catalog all matched.
- Odd lines: byte-order marks, CRs, bad UTF-8, odd numbers, repeated fields, deep nesting, text
  that could forge output, and the program's own output as a feed.
- Files: hard, symbolic and dangling links, pipes, devices, one file in two roles, a cut progress
  file, and a catalog that's replaced or deleted during a run.
- Seven cities saved at once and retried, some through a link. None undid another. Kills at 11
  moments of a 180 MB save left the catalog old or new, and the next run finished.
- Two million hotels with 1 to 1,000 workers, as one line, and with every line garbled. The worst
  were 14 seconds (1,000 workers, `--delay 10s --loss 90 --repeats 100`) and 2.5 GB (1,000 workers,
  `--delay 10s`). A feed of 50 million blank lines took 4.6 GB.

### For the owner to decide
Each of these follows the written rules, but could hurt a user. The worst is first.

1. **Going city by city gets round the guard against a cut feed.** Each city may lose 10 hotels,
   however small it is. Take 50 cities of 11 hotels, and a feed that's cut after one hotel of each.
   A whole run withholds removals: `500 absent, over the limit of 55`. Saving each city in turn
   exits with 0 every time, and leaves 50 of the 550 hotels. Should a city's run warn, or withhold,
   when the whole feed is over the limit? Until then, a run without `--city` is a good first check.
2. **A cut within the limit removes live hotels, and exits with 0,** as README.md warns. For two
   million hotels, the limit is about 200,000. Can the supplier send a line count or a checksum?
3. **A second city saved to the same new file undoes the first.** `run catalog feed --city Oslo
   --save-catalog new`, and then the same for Lima, both exit with 0. But `new` has lost Oslo's 14
   results, since each run starts from `catalog`. README.md's example avoids this by saving over the
   catalog. Should a city's run refuse to replace another file that differs from its catalog?
4. **Only `--city` runs notice an overlapping save.** A run without it began, a Lima run saved a
   newer feed, and the first run then saved over that. Both exited with 0, and the first run's lines
   didn't mention the Lima hotel that it dropped or the one that it changed back. Should every save
   refuse a file that has changed?
5. **A stopped run can print an out-of-date `change`,** as README.md warns. If an id's first line
   is read and its last isn't, the old details are printed, even when the catalog has the new ones.
   No catalog is saved, but whoever applies the lines would undo an update, and the finished run
   prints nothing to put it right. Should additions and changes wait too?
6. **A hotel that moves to another city shows only as an `add` there** (the open question in
   NOTES.md). The saved catalog has it once. Whoever applies the lines city by city never gets a
   `remove` for the old city, and may list it in both.
