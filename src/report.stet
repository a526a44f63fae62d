// Words the outcome of an import. Text from a feed is escaped, so it can't forge a line.
import io
import ./byte_map
import ./changes { Changes, Doubt }
import ./cluster { Outcome }
import ./feed { Line }
import ./history { History }
import ./hotel { printable_json }
import ./simulation { Simulation }

// All that's printed after the list of changes.
pub fn summarize(run: Simulation, outcome: Outcome) -> Text {
  cluster = run.cluster
  garbled = describe_garbled(cluster.bytes, outcome.lines).map(problem => "{problem}\n").join("")
  history = cluster.history()
  garbled
    + byte_map.draw(history, cluster.workers.size, cluster.bytes, outcome.lines)
    + describe_head_start(history, outcome.lines)
    + describe_coverage(history, outcome.lines, run.now)
    + describe_traffic(run)
    + describe_changes(outcome.changes)
}

pub fn list_changes(changes: Changes, add: fn([u8]) fails io.Error) {
  for hotel in changes.added { add("add {printable_json(hotel)}\n") }
  for hotel in changes.changed { add("change {printable_json(hotel)}\n") }
  for id in changes.removed { add("remove {printable_json(id)}\n") }
}

// Describes each line that wasn't understood. `lines` are in order, but some may be missing.
pub fn describe_garbled(bytes: [u8], lines: [Line]) -> List<Text> {
  claim result.size == lines.count(line => line.entry is :garbled(_))

  var descriptions = List<Text>(), number = 1, counted_to: Size = 0
  for line in lines {
    :garbled(reason) = line.entry else continue
    number += bytes[counted_to..line.start].count(byte => byte == '\n')
    counted_to = line.start
    descriptions.push("line {number} wasn't understood: {reason}")
  }

  descriptions
}

fn describe_head_start(history: History, lines: [Line]) -> Text {
  if history.last_run == 1 { return "" }
  earlier = history.read_earlier()
  byte_count = earlier.sum(stretch => stretch.size())
  line_count = earlier.sum(stretch => byte_map.count_lines(stretch, lines))
  "run {history.last_run} began with {byte_count.with_noun("byte", "bytes")} "
    + "and {line_count.with_noun("line", "lines")}\n"
}

// The bytes and lines are those of all the runs, and the time is this run's alone.
fn describe_coverage(history: History, lines: [Line], time: Duration) -> Text {
  read = history.stretches.filter(stretch => stretch.credit is not none)
  byte_count = read.sum(stretch => stretch.size())
  "{byte_count.with_commas()} of {history.feed_size.with_noun("byte", "bytes")} "
    + "and {lines.size.with_noun("line", "lines")} imported in {time}\n"
}

// These are this run's alone. The map can't give them, since a split or a rescue counts even if
// none of its bytes were saved.
fn describe_traffic(run: Simulation) -> Text {
  tasks = run.cluster.coordinator.ledger.tasks
  splits = tasks.count(task => task.origin is :tail(_))
  rescues = tasks.count(task => task.origin is :leftover(_) and task.reader is not none)
  sent = run.cluster.network.sent_count
  "{splits.with_noun("split", "splits")}, {rescues.with_noun("rescue", "rescues")}, "
    + "{run.lost_count.with_commas()} of {sent.with_noun("message", "messages")} lost\n"
}

fn describe_changes(changes: Changes) -> Text {
  removals = match changes.doubt {
    none => "{changes.removed.size.with_commas()} removed"
    some(doubt) => "removals withheld: {describe_doubt(doubt)}"
  }

  "{changes.added.size.with_commas()} added, {changes.changed.size.with_commas()} changed, {removals}\n"
}

fn describe_doubt(doubt: Doubt) -> Text {
  match doubt {
    :unread_bytes => "some bytes weren't read"
    :garbled_lines => "some lines weren't understood"
    :no_hotels => "the feed lists no hotels"
    :no_hotels_in_city => "the feed lists no hotels in that city"
    :over_limit(absent_count, limit) =>
      "{absent_count.with_commas()} absent, over the limit of {limit.with_commas()}"
    :over_whole_limit(absent_count, limit) =>
      "{absent_count.with_commas()} absent in all cities, over the limit of {limit.with_commas()}"
  }
}
