// The command line.
import cli
import io
import system
import ./changes { Catalog }
import ./feed
import ./report

// Imports a feed, and prints how the catalog should change.
data Import {
  catalog: cli.File,
  feed: cli.File,
  quiet: Bool,  // don't list each addition, change and removal
}

Import is cli.Cli { catalog as "CATALOG", feed as "FEED", quiet as "-q --quiet" }

type BadCatalog { problem: Text }

fn read_catalog(file: cli.File) -> Catalog {
  bytes = io.read(file.path())
  lines = feed.read_all(bytes)
  if report.describe_garbled(bytes, lines).first() is some(problem) { fail BadCatalog { problem } }
  changes.catalog_of(lines)
}

// Returns the exit code, which is 1 if removals were withheld.
fn run_import(options: Import) -> u8 {
  catalog = read_catalog(options.catalog)
  bytes = io.read(options.feed.path())
  lines = feed.read_all(bytes)
  found = changes.compare(catalog, lines, true)
  io.with_stdout(add => {
    if not options.quiet { report.list_changes(found, add) }
    for problem in report.describe_garbled(bytes, lines) { add("{problem}\n") }
    add(report.count_changes(found))
  })

  if found.doubt is none { 0 } else { 1 }
}

fn main() -> u8 {
  options = cli.read<Import>("feedsplit") catch e { return cli.report(e) }
  run_import(options) catch e {
    match e {
      BadCatalog(bad) =>
        io.report(2, "feedsplit: the catalog's {system.unquoted_line(bad.problem)}")
      io.Error(reason) => io.report(2, "feedsplit: {reason}")
    }
  }
}
