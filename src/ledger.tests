fn spans(ledger: Ledger) -> Text {
  tasks = ledger.tasks.sorted_by(task => task.start)
  tasks.map(task => "{task.start}..{task.saved}..{task.end}").join(" ")
}

expect spans(Ledger(10, 3)) == "0..0..4 4..4..8 8..8..10"
expect spans(Ledger(2, 5)) == "0..0..1 1..1..2"
expect Ledger(0, 3).is_complete()

test "tasks are handed out oldest first, and once" {
  var ledger = Ledger(10, 2)
  ledger.record(0, 0, 3, :tail(0))
  expect List.filled_by(4, worker => ledger.assign(Size(worker))) == [0, 1, 2, none]
}

test "reports add up to the same coverage in any order, however often they come" (order: List<u8>) {
  reports: List<(Size, Size)> = [(10, 100), (20, 60), (30, 60), (35, 40), (40, 40)]
  var ledger = Ledger(100, 1)
  for index in order.map(it => Int(it) % reports.size) + [4, 0] {
    ledger.record(0, reports[index].0, reports[index].1, :tail(0))
  }

  expect spans(ledger) is "0..40..40 40..40..100" | "0..40..40 40..40..60 60..60..100"
}

test "one unsaved byte keeps the ledger incomplete" {
  var ledger = Ledger(10, 1)
  ledger.record(0, 9, 9, :leftover(0))
  expect not ledger.is_complete()
  ledger.record(1, 10, 10, :tail(1))
  expect ledger.is_complete()
}

test "each unread stretch is carried over by itself, and in the feed's order" {
  var first = Ledger(30, 3)
  for worker in 0..3 { _ = first.assign(worker) }
  first.record(0, 4, 7, :tail(0))
  first.record(2, 25, 30, :tail(2))

  var second = Ledger.resume(History.of(first))
  expect second.run == 2 and second.earlier.map(it => (it.start, it.end)) == [(0, 4), (20, 25)]
  handed_out = List.filled_by(5, _ => second.assign(0)).filter_map(id => id)
  expect handed_out.map(id => (second.tasks[id].start, second.tasks[id].end))
    == [(4, 7), (7, 10), (10, 20), (25, 30)]
}
