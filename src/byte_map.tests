const text = "aaaa\nbbbb\ncccc\ndddd\n"

test "the map shows shares, tails, rescues and gaps" {
  var ledger = Ledger(20, 1)
  _ = ledger.assign(0)
  ledger.record(0, 0, 12, :tail(0))
  ledger.record(0, 5, 5, :leftover(0))
  _ = ledger.assign(1)
  ledger.record(1, 15, 20, :tail(1))
  _ = ledger.assign(1)
  ledger.record(2, 12, 12, :tail(2))
  expect draw(ledger, 3, text, feed.read_all(text)[..3]) == """
    worker 1  #####...............
    worker 2  .....##########.....
    worker 3  ....................
    unread    ...............#####

    from  to  lines  read by   how it got them
       0   5      1  worker 1  first share
       5  12      2  worker 2  rescued from worker 1
      12  15      0  worker 2  given by worker 1, cut mid-line
      15  20         nobody


    """
}

test "a single byte shows in the picture of a large feed" {
  stretch = Stretch { start: 999_999, end: 1_000_000, reader: none, origin: :share }
  expect bar([stretch], 1_000_000) == ".".repeat(63) + "+"
}

test "the stretches follow each other from the first byte to the last" (steps: List<(u8, u8, u8)>) {
  var ledger = Ledger(300, 3)
  for (pick, gain, cut) in steps {
    id = Size(Int(pick) % ledger.tasks.size)
    saved = min(ledger.tasks[id].saved + gain, ledger.tasks[id].end)
    ledger.record(id, saved, max(ledger.tasks[id].end - cut, saved), :tail(id))
  }

  var at = 0
  for stretch in stretches_of(ledger) {
    expect stretch.start == at and stretch.end > at
    at = stretch.end
  }

  expect at == 300
}
