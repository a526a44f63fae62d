fn spans(feed: Str) -> List<(Int, Int)> {
  read_all(feed).map(line => (Int(line.start), Int(line.end)))
}

expect spans("") == []
expect spans("\n") == [(0, 1)]
expect spans("ab\n\ncd") == [(0, 3), (3, 4), (4, 6)]

test "a range that begins inside a line skips the rest of it" {
  expect List.filled_by(7, from => Int(next_line_start("ab\ncd\n", from, 6)))
    == [0, 3, 3, 3, 6, 6, 6]
  expect next_line_start("abcd\nef", 1, 3) == 3
}

test "the lines are the parts between newlines" (is_newline: List<Bool>) {
  text = is_newline.map(it => if it { "\n" } else { "x" }).join("")
  expect read_all(text).map(line => text[line.start..line.end].trim()) == text.lines()
}

test "a range has the lines that start in it, whole" {
  text = "ab\n\ncde\nf"
  from = each(0..=text.size)
  to = each(from..=text.size)
  expect read_range(text, from, to) == within(read_all(text), from, to)
}
