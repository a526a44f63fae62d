// The command line, and the order of an import's steps.
import cli
import io
import system
import ./catalog_file { BadCatalog, Destination }
import ./changes
import ./cluster { Cluster }
import ./coordinator { MinTail }
import ./faults { Crash, Isolation, Offset }
import ./feed_file { FeedFile, is_size_confirmed }
import ./progress_file { carry_on }
import ./refusal { Refusal }
import ./report
import ./sample
import ./simulation { Delay, Loss, Percent, Plan, WorkerCount }

// Simulates workers that share the import of one hotel feed.
type Command =
  | run(Import)     // import a feed, and print the changes and who read which bytes
  | sample(Sample)  // print a made-up catalog, or a later feed for it

Command is cli.Cli

data Sample {
  kind: sample.Kind,    // catalog or feed
  hotels: Size = 2000,  // about how many lines to print
  seed: u64 = 1,        // use the same one for a catalog and its feed
}

Sample is cli.Cli { kind as "KIND" }

data Import {
  catalog: cli.File,
  feed: cli.File,
  quiet: Bool,               // don't list each addition, change and removal
  workers: WorkerCount = 4,  // how many workers there are at the start
  min_tail: MinTail = 256,   // the fewest bytes that a worker is asked to give away
  no_splits: Bool,           // never ask for a tail
  seed: u64 = 1,             // chooses what the network does
  delay: Delay = 40ms,       // the longest that a message takes
  loss: Loss = 0,            // the percentage of messages that are lost
  repeats: Percent = 0,      // the percentage of messages that arrive twice
  crash: List<Crash>,        // stop a worker for good, as in 2@1.5s
  isolate: List<Isolation>,  // cut a worker off for a while, as in 2@1s..3s
  join: List<Offset>,        // add a worker at this time
  deadline: Offset?,         // stop at this time, finished or not
  progress: cli.File?,       // carry on from this file, if it exists, and save the run to it
  save_catalog: cli.File?,   // write the new catalog to this file, unless removals are withheld
  city: Text?,               // compare only the hotels in this city

  // remove none if more than N are absent (by default a tenth of the catalog, but at least 10)
  max_removals: MaxRemovals?,
}

Import is cli.Cli {
  catalog as "CATALOG",
  feed as "FEED",
  quiet as "-q --quiet",
  max_removals as "--max-removals N",
  progress as "--progress FILE",
  save_catalog as "--save-catalog FILE",
  city as "--city NAME",
  crash as "--crash WORKER@TIME",
  isolate as "--isolate WORKER@FROM..UNTIL"
}

data MaxRemovals { count: Size }

MaxRemovals is Shown {
  fn text(self) -> Text { "{@count}" }
}

MaxRemovals is FromText {
  misfit = "must be a whole number, 0 or more"

  // A number too large for a Size acts as the largest Size, since no catalog reaches either.
  fn read(text: Str) -> MaxRemovals? { MaxRemovals { count: try text.bytes.parse_size_clamped() } }
}

fn Import.plan(self) -> Plan {
  Plan {
    workers: @workers,
    min_tail: if @no_splits { none } else { @min_tail },
    seed: @seed,
    max_delay: @delay,
    loss: @loss,
    repeats: @repeats,
    joins: @join,
    crashes: @crash,
    isolations: @isolate,
    deadline: @deadline,
  }
}

// Returns the exit code, which is 1 if removals were withheld.
fn run_import(options: Import) -> u8 {
  // 1. The inputs. The file to be saved over is looked at before the catalog is read.
  claim before Destination.new(_) { catalog_file.read never called }

  // The workers are given the bytes of the feed that was named.
  claim if succeeds {
    last io.read(path, _) returned bytes
      and path == options.feed.path()
      and last simulation.run returned run
      and run.cluster.bytes == bytes
  }

  // Their run is compared with the catalog, the limit and the city that were named.
  claim before Cluster.conclude(imported, known, max_removals, city) {
    last simulation.run returned run
      and identical(imported, run.cluster)
      and last catalog_file.read(options.catalog) returned catalog
      and known == catalog
      and max_removals == options.max_removals?.count
      and city == options.city
  }

  // 2. The progress is saved before anything is printed, and only with --progress. A refusal comes
  // before either.
  claim before io.with_stdout(_) { options.progress is none or carry_on returned _ }
  claim if options.progress is none { carry_on never called }
  claim if fails Refusal(_) { io.with_stdout never called and not io.update returned _ }

  // 3. The results aren't printed if the feed's file had changed size when the workers stopped.
  claim before io.with_stdout(_) {
    is_size_confirmed(options.feed) or any io.stat(path) returned some(stat) {
      path == options.feed.path() and stat.kind != :file
    }
  }

  // They're listed once and as they are, unless the user asked for quiet.
  claim before report.list_changes(listed, _) {
    last Cluster.conclude returned outcome and listed == outcome.changes
  }

  claim if succeeds { report.list_changes.calls.size == Int(not options.quiet) }

  // 4. The new catalog is saved once if it was asked for and removals weren't withheld, and only
  //    after
  // the results are printed.
  claim if succeeds {
    catalog_file.save.calls.size == Int(result == 0 and options.save_catalog is not none)
  }

  claim before catalog_file.save(_, _) {
    io.with_stdout returned _
      and last Cluster.conclude returned outcome
      and outcome.changes.doubt is none
  }

  // It has just the feed's hotels, or with --city just that city is updated.
  claim before catalog_file.save(saved, _) {
    last simulation.run returned run
      and (options.city is not none or run.cluster.is_whole_feed(saved))
      and last catalog_file.read(options.catalog) returned catalog
      and run.cluster.is_city_applied(saved, catalog, options.city)
  }

  // It goes to the file that was named, which has been checked, and is compared with that first
  // look.
  claim before catalog_file.save(_, destination) {
    options.save_catalog == destination.file
      and catalog_file.refuse_overwriting(
        destination.file, options.feed, options.progress,
      ) returned _
      and last Destination.new(destination.file) returned found
      and identical(destination, found)
  }

  // 5. The exit code is 0 just if that run gives no reason to withhold removals.
  claim if succeeds { result <= 1 }
  claim if succeeds {
    last simulation.run returned run
      and last catalog_file.read(options.catalog) returned catalog
      and (result == 0)
        == run.cluster.may_remove(catalog, options.max_removals?.count, options.city)
  }

  plan = options.plan()
  if not plan.is_valid() {
    fail cli.invalid("feedsplit", "--crash and --isolate need a worker that exists")
  }

  destination = options.save_catalog.map(file => Destination(file))
  if destination is some(place) {
    catalog_file.refuse_overwriting(place.file, options.feed, options.progress)
  }

  catalog = catalog_file.read(options.catalog)
  supplied = FeedFile(options.feed)
  bytes = io.read(options.feed.path())
  run = if options.progress is some(file) {
    carry_on(file, supplied, bytes, plan)
  } else {
    supplied.run_workers(bytes, plan)
  }

  outcome = run.cluster.conclude(catalog, options.max_removals?.count, options.city)
  io.with_stdout(add => {
    if not options.quiet { report.list_changes(outcome.changes, add) }
    add(report.summarize(run, outcome))
  })

  if outcome.changes.doubt is not none { return 1 }
  if destination is some(place) {
    catalog_file.save(changes.apply(catalog, outcome.changes), place)
  }

  0
}

fn perform(command: Command) -> u8 {
  match command {
    :run(options) => run_import(options)
    :sample(options) => {
      io.with_stdout(add => sample.write(options.kind, options.hotels, options.seed, add))
      0
    }
  }
}

pub fn main() -> u8 {
  claim never uses files except [files.read, carry_on, catalog_file.save]
  claim after cli.read<Command> returned :run(options) { run_import(options) called }
  claim every run_import returned code { result == code }
  claim if run_import failed { result == 2 }

  perform(cli.read<Command>("feedsplit", reject_repeats: true)) catch e {
    match e {
      cli.Error(problem) => cli.report(problem)
      BadCatalog(bad) =>
        io.report(2, "feedsplit: the catalog's {system.unquoted_line(bad.problem)}")
      Refusal(refusal) => io.report(2, "feedsplit: {refusal.file}: {refusal.reason}")
      io.Error(reason) => io.report(2, "feedsplit: {reason}")
    }
  }
}
