// The map of who read which bytes, as a picture and as a table.
import unicode
import ./feed { Line }
import ./history { History, Source, Stretch }
import ./ledger { WorkerId }

const picture_width = 64

// `lines` are the imported ones, in order.
pub fn draw(history: History, worker_count: Size, bytes: [u8], lines: [Line]) -> Text {
  if history.stretches.is_empty() { return "" }
  picture(history, worker_count) + "\n" + list(history, bytes, lines) + "\n"
}

fn name_of(worker: WorkerId) -> Text { "worker {worker + 1}" }

fn picture(history: History, worker_count: Size) -> Text {
  var rows = List<List<Text>>()
  earlier = history.read_earlier()
  if not earlier.is_empty() { rows.push(["earlier", bar(earlier, history.feed_size)]) }

  for worker in 0..worker_count {
    read = history.stretches.filter(stretch => {
      stretch.credit is some(credit) and credit.run == history.last_run and credit.worker == worker
    })

    rows.push([name_of(worker), bar(read, history.feed_size)])
  }

  unread = history.stretches.filter(stretch => stretch.credit is none)
  if not unread.is_empty() { rows.push(["unread", bar(unread, history.feed_size)]) }
  unicode.format_table(rows, [])
}

// Each column stands for an equal part of the feed: # if the stretches hold all of it, + if some.
fn bar(stretches: [Stretch], feed_size: Size) -> Text {
  width = min(picture_width, feed_size)
  var marks = ""
  for column in 0..width {
    start = column * feed_size / width
    end = (column + 1) * feed_size / width
    held = stretches.sum(stretch => max(min(end, stretch.end) - max(start, stretch.start), 0))
    marks.push(if held == end - start { '#' } else if held > 0 { '+' } else { '.' })
  }

  marks
}

fn list(history: History, bytes: [u8], lines: [Line]) -> Text {
  var rows: List<List<Text>> = [["from", "to", "lines", "read by", "how it got them"]]
  for stretch in history.stretches {
    var row: List<Text> = [stretch.start.with_commas(), stretch.end.with_commas()]
    if stretch.credit is some(credit) {
      when = if credit.run < history.last_run { " in run {credit.run}" } else { "" }
      is_mid_line = feed.next_line_start(bytes, stretch.start, stretch.end) != stretch.start
      how = describe(credit.source) + if is_mid_line { ", cut mid-line" } else { "" }
      row.append([count_lines(stretch, lines).with_commas(), name_of(credit.worker) + when, how])
    } else {
      row.append(["", "nobody"])
    }

    rows.push(row)
  }

  unicode.format_table(rows, [:right, :right, :right])
}

// How many of these lines, which are in order, belong to the stretch.
pub fn count_lines(stretch: Stretch, lines: [Line]) -> Int {
  lines.partition_point(line => line.start < stretch.end)
    - lines.partition_point(line => line.start < stretch.start)
}

fn describe(source: Source) -> Text {
  match source {
    :share => "first share"
    :carried_over => "carried over"
    :given_by(worker) => "given by {name_of(worker)}"
    :rescued_from(worker) => "rescued from {name_of(worker)}"
  }
}
