const text = "aaaa\nbbbb\ncccc\ndddd"  // Its lines start at 0, 5, 10 and 15.

fn reader_of(start: Size, end: Size) -> Worker {
  var worker = Worker(1)
  worker.accept(Assignment { task: 7, start, end })
  worker
}

fn Worker.read_rest(edit self, bytes: [u8]) -> List<Line> {
  var lines = List<Line>()
  while @read_next(bytes) is some(line) { lines.push(line) }
  lines
}

fn tail(start: Size, end: Size) -> Tail { Tail { start, end } }

fn progress(saved: Size, reached: Size, end: Size) -> Message {
  :report(1, Progress { task: 7, saved, reached, end })
}

test "wherever two cuts fall, three readers get each line once between them" {
  first = Size(each(0..=text.size))
  second = Size(each(first..=text.size))
  var lines = List<Line>()
  for (start, end) in [(Size(0), first), (first, second), (second, Size(text.size))] {
    var worker = reader_of(start, end)
    lines.append(worker.read_rest(text))
  }

  expect lines == feed.read_all(text)
}

test "a split inside an unread line leaves that line with the giver" {
  var worker = reader_of(0, 19)
  expect worker.split(7, tail(7, 19)) == progress(0, 0, 7)
  expect worker.read_rest(text) == feed.read_all(text)[..2]
}

test "a line that's in hand or on its way to the store isn't given away" {
  var worker = reader_of(0, 19)
  _ = worker.read_next(text)
  _ = worker.read_next(text)
  expect worker.commit() is some(:commit(1, batch)) and batch.to == 5 and batch.lines.size == 1
  expect worker.split(7, tail(Size(each(0..10)), 19)) == progress(0, 10, 19)
  expect worker.split(7, tail(10, 19)) == progress(0, 10, 10)
}

test "stale messages don't bring back a tail, or cut another task" {
  var worker = reader_of(0, 19)
  _ = worker.split(7, tail(8, 19))
  worker.accept(Assignment { task: 7, start: 0, end: 19 })
  worker.abandon(6)
  expect worker.confirm(6, 5) is none
  expect worker.split(7, tail(Size(each(7, 12)), 19)) == progress(0, 0, 8)
  expect worker.split(6, tail(2, 8)) == progress(0, 0, 8)
}

test "lines are sent until they're confirmed" {
  var worker = reader_of(0, 19)
  lines = worker.read_rest(text)
  expect worker.confirm(7, 10) is none and worker.confirm(7, 5) is none
  expect worker.commit() == :commit(1, Batch { task: 7, from: 10, to: 19, lines: lines[2..] })
  expect worker.confirm(7, 19) == progress(19, 19, 19) and worker.commit() is none
}

test "a sealed task is dropped for good" {
  var worker = reader_of(0, 19)
  worker.abandon(7)
  worker.accept(Assignment { task: 7, start: 0, end: 19 })
  expect worker.report() == :report(1, none) and worker.read_next(text) is none
}

test "reading pauses until the store catches up" {
  long = "\n".repeat(1500)
  var worker = reader_of(0, 1500)
  expect worker.read_rest(long).size == 1000
  _ = worker.confirm(7, 1000)
  expect worker.read_rest(long).size == 500
}
