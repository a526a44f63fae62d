// Words the outcome of an import. Text from a feed is escaped, so it can't forge a line.
import io
import ./byte_map
import ./changes { Changes, Doubt }
import ./cluster { Outcome }
import ./feed { Line }
import ./hotel { printable_json }
import ./ledger { Ledger }
import ./simulation { Simulation }

// All that's printed after the list of changes.
pub fn summarize(run: Simulation, outcome: Outcome) -> Text {
  cluster = run.cluster
  garbled = describe_garbled(cluster.bytes, outcome.lines).map(problem => "{problem}\n").join("")
  map = byte_map.draw(cluster.history(), cluster.workers.size, cluster.bytes, outcome.lines)
  garbled
    + map
    + count_head_start(cluster.coordinator.ledger, outcome.lines)
    + count_work(run, outcome.lines.size)
    + count_changes(outcome.changes)
}

pub fn list_changes(changes: Changes, add: fn([u8]) fails io.Error) {
  for hotel in changes.added { add("add {printable_json(hotel)}\n") }
  for hotel in changes.changed { add("change {printable_json(hotel)}\n") }
  for id in changes.removed { add("remove {printable_json(id)}\n") }
}

// Describes each line that wasn't understood. `lines` are in order, but some may be missing.
pub fn describe_garbled(bytes: [u8], lines: [Line]) -> List<Text> {
  claim result.size == lines.count(line => line.entry is :garbled(_))

  var descriptions = List<Text>(), number = 1, counted_to: Size = 0
  for line in lines {
    :garbled(reason) = line.entry else continue
    number += bytes[counted_to..line.start].count(byte => byte == '\n')
    counted_to = line.start
    descriptions.push("line {number} wasn't understood: {reason}")
  }

  descriptions
}

fn bytes_read_earlier(ledger: Ledger) -> Int { ledger.earlier.sum(it => it.end - it.start) }

fn count_head_start(ledger: Ledger, lines: [Line]) -> Text {
  if ledger.run == 1 { return "" }
  line_count = ledger.earlier.sum(stretch => byte_map.count_lines(stretch, lines))
  "run {ledger.run} began with {bytes_read_earlier(ledger).with_noun("byte", "bytes")} "
    + "and {line_count.with_noun("line", "lines")}\n"
}

// The bytes and lines are those of all the runs, and the rest is this run's alone.
fn count_work(run: Simulation, line_count: Int) -> Text {
  ledger = run.cluster.coordinator.ledger
  read = bytes_read_earlier(ledger) + ledger.tasks.sum(task => task.saved - task.start)
  splits = ledger.tasks.count(task => task.origin is :tail(_))
  rescues = ledger.tasks.count(task => task.origin is :leftover(_) and task.reader is not none)
  sent = run.cluster.network.sent_count
  "{read.with_commas()} of {ledger.feed_size.with_noun("byte", "bytes")} "
    + "and {line_count.with_noun("line", "lines")} imported in {run.now}\n"
    + "{splits.with_noun("split", "splits")}, {rescues.with_noun("rescue", "rescues")}, "
    + "{run.lost_count.with_commas()} of {sent.with_noun("message", "messages")} lost\n"
}

fn count_changes(changes: Changes) -> Text {
  removals = match changes.doubt {
    none => "{changes.removed.size.with_commas()} removed"
    some(doubt) => "removals withheld: {describe_doubt(doubt)}"
  }

  "{changes.added.size.with_commas()} added, {changes.changed.size.with_commas()} changed, {removals}\n"
}

fn describe_doubt(doubt: Doubt) -> Text {
  match doubt {
    :unread_bytes => "some bytes weren't read"
    :garbled_lines => "some lines weren't understood"
    :no_hotels => "the feed lists no hotels"
    :no_hotels_in_city => "the feed lists no hotels in that city"
    :over_limit(absent_count, limit) =>
      "{absent_count.with_commas()} absent, over the limit of {limit.with_commas()}"
    :over_whole_limit(absent_count, limit) =>
      "{absent_count.with_commas()} absent in all cities, over the limit of {limit.with_commas()}"
  }
}
