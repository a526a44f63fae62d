// Task 7's lines in `from..to`, of a feed whose lines start at 0, 3, 6 and 9.
fn batch(from: Size, to: Size) -> Batch {
  Batch { task: 7, from, to, lines: feed.within(feed.read_all("aa\nbb\ncc\ndd\n"), from, to) }
}

fn Store.starts(self) -> List<Size> { @checkpoints[7].lines.map(line => line.start) }

test "repeated, overlapping and overtaken batches save each line once" {
  var store = Store()
  expect store.commit(1, batch(0, 6)) == :committed(1, 7, 6)
  expect store.commit(1, batch(0, 6)) == :committed(1, 7, 6)
  expect store.commit(1, batch(0, 9)) == :committed(1, 7, 9)
  expect store.commit(1, batch(0, 3)) == :committed(1, 7, 9)
  expect store.starts() == [0, 3, 6]
}

test "a batch that would leave a gap isn't saved" {
  var store = Store()
  _ = store.commit(1, batch(0, 3))
  expect store.commit(1, batch(6, 12)) == :committed(1, 7, 3)
  expect store.starts() == [0]
}

test "a sealed task keeps its position, and takes no more lines" {
  var store = Store()
  _ = store.commit(1, batch(0, 3))
  expect store.seal(7, 0) == :sealed(7, 3)
  expect store.commit(1, batch(3, 12)) == :refused(1, 7)
  expect store.seal(7, 0) == :sealed(7, 3) and store.starts() == [0]
}

test "a seal can overtake a task's first commit" {
  var store = Store()
  expect store.seal(7, 4) == :sealed(7, 4)
  expect store.commit(1, batch(4, 12)) == :refused(1, 7)
}
