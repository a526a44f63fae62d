// Saves a catalog, but never over a file that has changed since the command began.
import file_changes { Snapshot }
import io
import ./changes { Catalog }
import ./report

// What was at a path when the command began. The stat tells of a later save even if it wrote the
// same bytes, and the bytes tell of an edit even if it kept the file's size and time.
pub type Baseline { stat: io.Stat?, snapshot: Snapshot }

pub fn baseline(path: Path) -> Baseline {
  stat = io.stat(path)
  snapshot = if stat?.kind == :file {
    file_changes.snapshot(path)
  } else {
    Snapshot { bytes: none }
  }

  Baseline { stat, snapshot }
}

pub fn save(path: Path, catalog: Catalog, since: Baseline) {
  // A device or a pipe holds no catalog to undo.
  if io.stat(path) is some(stat) and stat.kind != :file {
    return io.save_with(path, add => report.list_catalog(catalog, add))
  }

  var is_same = false
  io.update(path, found => {
    if io.stat(path) != since.stat or found != since.snapshot.bytes {
      fail io.error(path, :changed)
    }

    var contents = List<u8>()
    report.list_catalog(catalog, line => contents.extend(line))
    is_same = found == contents
    contents
  })

  // An update doesn't write bytes that are there already, but slower commands must see this save.
  if is_same and since.snapshot.bytes is some(contents) {
    since.snapshot.replace_if_unchanged(path, contents)
  }
}
