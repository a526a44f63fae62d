// The map of who read which bytes, as a picture and as a table.
import unicode
import ./feed { Line }
import ./ledger { Ledger, Origin, Task, WorkerId, holds }

const picture_width = 64

// Bytes that one worker read for one task or, with no reader, that nobody is known to have saved.
data Stretch { start: Size, end: Size, reader: WorkerId?, origin: Origin }

// `lines` are the imported ones, in order.
pub fn draw(ledger: Ledger, worker_count: Size, bytes: [u8], lines: [Line]) -> Text {
  stretches = stretches_of(ledger)
  if stretches.is_empty() { return "" }
  picture(stretches, worker_count, ledger.feed_size)
    + "\n"
    + list(stretches, ledger, bytes, lines)
    + "\n"
}

// A stretch is a task's saved bytes, with its reader, or else its unsaved bytes, with nobody.
spec fn is_part_of(stretch: Stretch, task: Task) -> Bool {
  origin = task.origin
  stretch == Stretch { start: task.start, end: task.saved, reader: task.reader, origin }
    or stretch == Stretch { start: task.saved, end: task.end, reader: none, origin }
}

fn stretches_of(ledger: Ledger) -> List<Stretch> {
  // Each byte is in exactly one stretch.
  claim every byte in 0..ledger.feed_size { result.count(it => it.start <= byte < it.end) == 1 }
  claim every stretch in result {
    any task in ledger.tasks { is_part_of(stretch, task) }
  }

  tasks = ledger.tasks.sorted_by(task => task.start)
  var stretches = List<Stretch>()
  for index, task in tasks {
    invariant every byte in 0..ledger.feed_size {
      stretches.count(it => it.start <= byte < it.end)
        == tasks[..index].count(it => holds(it, byte))
    }

    origin = task.origin
    if task.start < task.saved {
      stretches.push(Stretch { start: task.start, end: task.saved, reader: task.reader, origin })
    }

    if task.saved < task.end {
      stretches.push(Stretch { start: task.saved, end: task.end, reader: none, origin })
    }
  }

  stretches
}

fn name_of(reader: WorkerId?) -> Text {
  if reader is some(worker) { "worker {worker + 1}" } else { "unread" }
}

fn picture(stretches: [Stretch], worker_count: Size, feed_size: Size) -> Text {
  var readers = List.filled_by<WorkerId?>(worker_count, worker => Size(worker))
  if stretches.any(stretch => stretch.reader is none) { readers.push(none) }
  rows: List<List<Text>> = readers.map(reader => {
    [name_of(reader), bar(stretches.filter(stretch => stretch.reader == reader), feed_size)]
  })

  unicode.format_table(rows, [])
}

// Each column stands for an equal part of the feed: # if the stretches hold all of it, + if some.
fn bar(stretches: [Stretch], feed_size: Size) -> Text {
  width = min(picture_width, feed_size)
  var marks = ""
  for column in 0..width {
    start = column * feed_size / width
    end = (column + 1) * feed_size / width
    held = stretches.sum(stretch => max(min(end, stretch.end) - max(start, stretch.start), 0))
    marks.push(if held == end - start { '#' } else if held > 0 { '+' } else { '.' })
  }

  marks
}

fn list(stretches: [Stretch], ledger: Ledger, bytes: [u8], lines: [Line]) -> Text {
  var rows: List<List<Text>> = [["from", "to", "lines", "read by", "how it got them"]]
  for stretch in stretches {
    var row: List<Text> = [stretch.start.with_commas(), stretch.end.with_commas()]
    if stretch.reader is none {
      row.append(["", "nobody"])
    } else {
      line_count = lines.partition_point(line => line.start < stretch.end)
        - lines.partition_point(line => line.start < stretch.start)
      is_mid_line = feed.next_line_start(bytes, stretch.start, stretch.end) != stretch.start
      how = describe(stretch.origin, ledger) + if is_mid_line { ", cut mid-line" } else { "" }
      row.append([line_count.with_commas(), name_of(stretch.reader), how])
    }

    rows.push(row)
  }

  unicode.format_table(rows, [:right, :right, :right])
}

fn describe(origin: Origin, ledger: Ledger) -> Text {
  match origin {
    :share => "first share"
    :tail(id) => "given by {name_of(ledger.tasks[id].reader)}"
    :leftover(id) => "rescued from {name_of(ledger.tasks[id].reader)}"
  }
}
