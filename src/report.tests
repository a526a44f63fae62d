// Compares the printed map of a run with what a witness saw happen in it.
import json
import ./generators { Ending, Mishap, Stops, Supply }
import ./hotel { Hotel }
import ./simulation { Plan }
import ./witness { Saving, Witness, run_watched }

// A row for each task's savings, in each run so far, and one for each gap.
fn expected_rows(witnesses: [Witness], bytes: [u8]) -> List<Text> {
  var saved = List<(Size, Size, Text)>()
  for index, witness in witnesses {
    when = if index + 1 < witnesses.size { " in run {index + 1}" } else { "" }
    for savings in witness.heard_savings().chunks_by(saving => saving.task) {
      Saving { task, worker, from, .. } = savings[0]
      expect savings.all(saving => saving.worker == worker)
      line_count = savings.sum(saving => saving.line_count)
      source = witness.source_of(task) else if index == 0 { "first share" } else { "carried over" }
      cut = if from > 0 and bytes[from - 1] != '\n' { " cut mid-line" } else { "" }
      to = savings[savings.size - 1].to
      saved.push((from, to, "{line_count} worker {worker + 1}{when} {source}{cut}"))
    }
  }

  var rows = List<Text>(), at = 0
  for (from, to, details) in saved.sorted() {
    if at < from { rows.push("{at} {from} nobody") }
    rows.push("{from} {to} {details}")
    at = to
  }

  if at < bytes.size { rows.push("{at} {bytes.size} nobody") }
  rows
}

// The table's rows without commas or padding. Gaps that touch are joined.
fn printed_rows(listed: Str) -> List<Text> {
  var rows = List<List<Text>>()
  for line in listed.replace(",", "").lines()[1..] {
    row = line.words().map(word => "{word}")
    if row[2] == "nobody" and edit rows.last() is some(last) and last[1..] == [row[0], row[2]] {
      last[1] = row[1]
    } else {
      rows.push(row)
    }
  }

  rows.map(row => row.join(" "))
}

// Works out the picture a byte at a time.
fn expected_picture(
  earlier: [Saving],
  savings: [Saving],
  worker_count: Size,
  feed_size: Size,
) -> List<Text> {
  var readers = List.filled<Text>(feed_size, "unread")
  for saving in earlier {
    for byte in saving.from..saving.to { readers[byte] = "earlier" }
  }

  for saving in savings {
    for byte in saving.from..saving.to { readers[byte] = "worker {saving.worker + 1}" }
  }

  var names = List.filled_by(worker_count, worker => "worker {worker + 1}")
  if readers.has("earlier") { names.insert(0, "earlier") }
  if readers.has("unread") { names.push("unread") }
  width = min(feed_size, 64)
  names.map(name => {
    marks = List.filled_by(width, column => {
      shown = readers[column * feed_size / width..(column + 1) * feed_size / width]
      if shown.all(reader => reader == name) { "#" } else if shown.has(name) { "+" } else { "." }
    })

    name.pad_end(10) + marks.join("")
  })
}

// `witnesses` has one for each run so far, and this run's comes last.
fn expect_summary(run: Simulation, plan: Plan, witnesses: [Witness], ending: Ending?) {
  bytes = run.cluster.bytes
  outcome = run.cluster.conclude(changes.Catalog())
  summary = summarize(run, outcome)
  sections = summary.split_text("\n\n").list()
  earlier = witnesses[..witnesses.size - 1].flat_map(it => it.heard_savings())
  witness = witnesses[witnesses.size - 1]

  // Only a deadline can leave saved lines off the map.
  savings = witness.heard_savings()
  expect ending == :deadline or savings.size == witness.savings.size

  expect sections.size == if bytes.is_empty() { 1 } else { 3 }
  if sections is [picture, listed, _] {
    garbled_count = outcome.lines.count(line => line.entry is :garbled(_))
    expect picture.lines()[garbled_count..].join("\n")
      == expected_picture(earlier, savings, plan.total_workers(), bytes.size).join("\n")
    expect printed_rows(listed) == expected_rows(witnesses, bytes)
  }

  var expected = List<Int>()
  if witnesses.size > 1 {
    expected = [
      witnesses.size,
      earlier.sum(it => it.to - it.from),
      earlier.sum(it => it.line_count),
    ]
  }

  all = earlier + savings
  expected.append([all.sum(it => it.to - it.from), bytes.size, all.sum(it => it.line_count)])
  totals = sections[sections.size - 1].replace(",", "").words().filter_map(word => word.to_int())
  expect totals[..expected.size] == expected
}

test "the map names the worker whose commits saved each row, and whom it got the bytes from" (
  supply: Supply,
  seed: u64,
  mishaps: List<Mishap>,
  ending: Ending?,
) {
  var plan = generators.plan_of(seed, mishaps), witness = Witness()
  if ending is some(how) { plan = generators.cut_short(plan, supply, how) }
  run = run_watched(supply.to_bytes(), plan, edit witness)
  expect_summary(run, plan, [witness], ending)
}

test "a later run's map keeps the earlier rows, and its totals count them" (
  supply: Supply,
  stops: Stops,
) {
  var history: History? = none, witnesses = List<Witness>()
  for stop in stops {
    plan = stop.plan(supply, history)
    var witness = Witness()
    run = run_watched(supply.to_bytes(), plan, edit witness, history)
    witnesses.push(witness)
    expect_summary(run, plan, witnesses, stop.ending)
    history = run.cluster.history()
  }
}

test "a garbled line's number counts the unread lines before it" {
  text = "\n[]\n\n\n[]\n"
  lines = feed.read_all(text)
  expect describe_garbled(text, [lines[1], lines[4]]) == [
    "line 2 wasn't understood: must be an object",
    "line 5 wasn't understood: must be an object",
  ]
}

// Unicode's controls, line breaks and direction marks.
fn can_forge(char: Char) -> Bool {
  Int(char) is 0..=0x1f | 0x7f..=0x9f | 0x61c | 0x200e | 0x200f | 0x2028..=0x202e | 0x2066..=0x2069
}

test "whatever characters a hotel has, its line is safe to print and reads back the same" {
  plane = each(0..17)
  var text = ""
  for code in plane * 0x10000..(plane + 1) * 0x10000 {
    if Char.of(u32(code)) is some(char) { text.push_char(char) }
  }

  odd = Hotel { id: text, name: text, city: text, price_cents: 1, photos: [text] }
  hotels: List<Frozen<Hotel>> = [Frozen.of(odd)]
  var output = ""
  list_changes(Changes { added: hotels, changed: hotels, removed: [text], doubt: none }, piece => {
    output.add(piece.utf8_lossy())
  })

  [added, changed, removed, ""] = output.split('\n').list() else panic("expected three lines")
  for line in [added, changed, removed] { expect line.char_list().count(can_forge) == 0 }
  expect json.decode_strict<Hotel>(added.trim_prefix("add ")) == odd
  expect json.decode_strict<Hotel>(changed.trim_prefix("change ")) == odd
  expect json.unquote(removed.trim_prefix("remove ")) == text
}
