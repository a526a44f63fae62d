// Finds the lines in a feed's bytes. A line belongs to the byte range that holds its first byte,
// so ranges may be cut anywhere, and each line still has exactly one owner.
import ./hotel { Entry }

// `end` is just past the line's newline, or else the end of the feed.
pub data Line { start: Size, end: Size, entry: Entry }

pub spec fn starts_line(feed: [u8], at: Int) -> Bool {
  0 <= at < feed.size and (at == 0 or feed[at - 1] == '\n')
}

// Returns where the first line in `from..to` starts, or `to` if none does.
pub fn next_line_start(feed: [u8], from: Size, to: Size) -> Size {
  require from <= to <= feed.size
  claim from <= result <= to
  claim result == to or starts_line(feed, result)
  claim every at in from..result { not starts_line(feed, at) }

  if from == 0 { return 0 }
  newline = feed[from - 1..to].find('\n') else return to
  from + newline
}

pub fn read_line(feed: [u8], start: Size) -> Line {
  require start < feed.size

  // The line is whole: it runs up to the next line, and no further.
  claim result.start == start and start < result.end <= feed.size
  claim result.end == feed.size or starts_line(feed, result.end)
  claim every at in start + 1..result.end { not starts_line(feed, at) }
  claim result.entry == hotel.parse(feed[start..result.end])

  end = next_line_start(feed, start + 1, feed.size)
  Line { start, end, entry: hotel.parse(feed[start..end]) }
}

pub fn read_all(feed: [u8]) -> List<Line> {
  claim are_lines_of(result, feed, 0, feed.size) and are_in_order(result)

  read_range(feed, 0, feed.size)
}

// Reads the lines that belong to the bytes `from..to`.
pub fn read_range(feed: [u8], from: Size, to: Size) -> List<Line> {
  require from <= to <= feed.size
  claim are_lines_of(result, feed, from, to) and are_in_order(result)

  var lines = List<Line>(), at = next_line_start(feed, from, to)
  while at < to {
    invariant at >= to or starts_line(feed, at)
    invariant every earlier in lines { earlier.start < at }

    line = read_line(feed, at)
    at = line.end
    lines.push(line)
  }

  lines
}

// `lines` has each line that starts in `from..to` once, as the feed has it, and no others.
pub spec fn are_lines_of(lines: [Line], feed: [u8], from: Int, to: Int) -> Bool {
  are_true_to(lines, feed) and every at: Int {
    copies(lines, at) == Int(from <= at < to and starts_line(feed, at))
  }
}

pub spec fn copies(lines: [Line], at: Int) -> Int { lines.count(line => line.start == at) }

pub spec fn are_true_to(lines: [Line], feed: [u8]) -> Bool {
  every line in lines {
    line.start < feed.size and line == read_line(feed, line.start)
  }
}

pub spec fn are_in_order(lines: [Line]) -> Bool {
  every later in 0..lines.size {
    every earlier in 0..later { lines[earlier].start < lines[later].start }
  }
}

// What the line that starts at this byte says, if one does.
pub spec fn entry_at(feed: [u8], at: Int) -> Entry? {
  if starts_line(feed, at) { read_line(feed, at).entry } else { none }
}

pub spec fn is_understood(feed: [u8]) -> Bool {
  every at in 0..feed.size { entry_at(feed, at) is not some(:garbled(_)) }
}

pub spec fn has_hotels(feed: [u8]) -> Bool {
  any at in 0..feed.size { entry_at(feed, at) is some(:hotel(_)) }
}

pub spec fn lists_at(feed: [u8], at: Int, id: Text) -> Bool {
  entry_at(feed, at) is some(:hotel(listed)) and listed.id == id
}

pub spec fn lists(feed: [u8], id: Text) -> Bool {
  any at in 0..feed.size { lists_at(feed, at, id) }
}

// Returns the lines that belong to the bytes `from..to`.
pub fn within(lines: [Line], from: Size, to: Size) -> List<Line> {
  claim every at: Int {
    copies(result, at) == if from <= at < to { copies(lines, at) } else { 0 }
  }

  claim every line in result { lines.has(line) }

  lines.filter(line => from <= line.start < to)
}

pub proof fn single_copies_differ(lines: [Line], earlier: Int, later: Int) {
  require 0 <= earlier < later < lines.size, copies(lines, lines[later].start) <= 1
  claim lines[earlier].start != lines[later].start
}

pub proof fn has_one_reading(feed: [u8], some_lines: [Line], others: [Line]) {
  require are_lines_of(some_lines, feed, 0, feed.size), are_in_order(some_lines)
  require are_lines_of(others, feed, 0, feed.size), are_in_order(others)
  claim some_lines == others

  prove every line in some_lines { copies(others, line.start) > 0 and others.has(line) }
  prove every line in others { copies(some_lines, line.start) > 0 and some_lines.has(line) }

  same_members_sorted(some_lines, others, (a, b) => a.start < b.start)
}
