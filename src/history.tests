test "the stretches follow each other from the first byte to the last" (steps: List<(u8, u8, u8)>) {
  var ledger = Ledger(300, 3)
  for (pick, gain, cut) in steps {
    id = Size(Int(pick) % ledger.tasks.size)
    saved = min(ledger.tasks[id].saved + gain, ledger.tasks[id].end)
    ledger.record(id, saved, max(ledger.tasks[id].end - cut, saved), :tail(id))
  }

  var at = 0
  for stretch in History.of(ledger).stretches {
    expect stretch.start == at and stretch.end > at
    at = stretch.end
  }

  expect at == 300
}
