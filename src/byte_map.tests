import ./ledger { Ledger }

const text = "aaaa\nbbbb\ncccc\ndddd\n"

test "the map shows shares, tails, rescues and gaps" {
  var ledger = Ledger(20, 1)
  _ = ledger.assign(0)
  ledger.record(0, 0, 12, :tail(0))
  ledger.record(0, 5, 5, :leftover(0))
  _ = ledger.assign(1)
  ledger.record(1, 15, 20, :tail(1))
  _ = ledger.assign(1)
  ledger.record(2, 12, 12, :tail(2))
  expect draw(History.of(ledger), 3, text, feed.read_all(text)[..3]) == """
    worker 1  #####...............
    worker 2  .....##########.....
    worker 3  ....................
    unread    ...............#####

    from  to  lines  read by   how it got them
       0   5      1  worker 1  first share
       5  12      2  worker 2  rescued from worker 1
      12  15      0  worker 2  given by worker 1, cut mid-line
      15  20         nobody


    """
}

test "a single byte shows in the picture of a large feed" {
  stretch = Stretch { start: 999_999, end: 1_000_000, credit: none }
  expect bar([stretch], 1_000_000) == ".".repeat(63) + "+"
}
