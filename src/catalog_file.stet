// The catalog's file. A new catalog is never saved over the feed, the progress file, or a file that
// has changed since the command began.
import cli
import file_changes { Snapshot }
import file_details
import io
import ./changes { Catalog }
import ./feed
import ./hotel { printable_json }
import ./refusal { Refusal }
import ./report

pub data BadCatalog { problem: Text }

pub fn read(file: cli.File) -> Catalog {
  // The catalog has just the ids that its file lists, and no line of it was passed over as garbled.
  claim if succeeds {
    any io.read(path, _) returned bytes {
      path == file.path()
        and feed.is_understood(bytes)
        and every id: Text { result.has(id) == feed.lists(bytes, id) }
    }
  }

  bytes = io.read(file.path())
  lines = feed.read_all(bytes)
  proof changes.lines_speak_for_file(lines, bytes)
  if report.describe_garbled(bytes, lines).first() is some(problem) { fail BadCatalog { problem } }
  changes.catalog_of(lines)
}

// Each hotel's line has what an `add` line would show.
fn write_lines(catalog: Catalog, add: fn([u8]) fails io.Error) {
  for _, hotel in catalog { add("{printable_json(hotel)}\n") }
}

// Where a new catalog is to go, and what was there when the command began. The stat tells of a
// later save even if it wrote the same bytes, and the snapshot tells of an edit even if it kept the
// file's size and time.
pub type Destination { pub readonly file: cli.File, stat: io.Stat?, snapshot: Snapshot }

pub fn Destination.new(file: cli.File) -> Destination {
  stat = io.stat(file.path())
  snapshot = if stat?.kind == :file {
    file_changes.snapshot(file.path())
  } else {
    Snapshot { bytes: none }
  }

  Destination { file, stat, snapshot }
}

pub fn refuse_overwriting(file: cli.File, feed: cli.File, progress: cli.File?) {
  if io.is_same_file(file.path(), feed.path()) {
    fail Refusal { file, reason: "is the feed, so the catalog can't be saved there" }
  }

  if progress is some(other) and is_same_place(file.path(), other.path()) {
    fail Refusal { file, reason: "is the progress file, so the catalog can't be saved there" }
  }
}

// Whether two paths lead to one file, or will once it's made. A save follows a link even if there's
// nothing at its end yet, so this does too.
fn is_same_place(first: Path, second: Path) -> Bool {
  if io.is_same_file(first, second) { return true }
  one = file_details.resolve_link(first)
  other = file_details.resolve_link(second)
  io.is_within(one, other) and io.is_within(other, one)
}

pub fn save(catalog: Catalog, destination: Destination) {
  path = destination.file.path()

  // Only an ordinary file can keep a catalog. `save_with` drops one that's sent to /dev/null, and
  // fails for a pipe, a folder or any other device.
  is_special = io.stat(path) is some(stat) and stat.kind != :file
  if is_special { return io.save_with(path, add => write_lines(catalog, add)) }

  var is_same = false
  io.update(path, found => {
    if io.stat(path) != destination.stat or found != destination.snapshot.bytes {
      fail io.error(path, :changed)
    }

    var contents = List<u8>()
    write_lines(catalog, line => contents.extend(line))
    is_same = found == contents
    contents
  })

  // An update doesn't write bytes that are there already, but slower commands must see this save.
  if is_same and destination.snapshot.bytes is some(contents) {
    destination.snapshot.replace_if_unchanged(path, contents)
  }
}
