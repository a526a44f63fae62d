fn assigned(worker: WorkerId, task: TaskId, start: Size, end: Size) -> Message {
  :assign(worker, Assignment { task, start, end })
}

// Workers 0 and 1 have been given 0..500 and 500..1000, and worker 2 has nothing to do.
fn busy(min_tail: MinTail? = 50) -> Coordinator {
  var coordinator = Coordinator(Ledger(1000, 2), min_tail)
  expect coordinator.direct(0, none, 0s) == assigned(0, 0, 0, 500)
  expect coordinator.direct(1, none, 0s) == assigned(1, 1, 500, 1000)
  coordinator
}

test "an assignment is repeated until the worker reports on it" {
  var coordinator = busy()
  expect coordinator.direct(1, none, 100ms) == assigned(1, 1, 500, 1000)
  expect coordinator.direct(1, 1, 200ms) is none
}

test "an idle worker gets half of the longest unread stretch, once it has been given up" {
  var coordinator = busy()
  coordinator.note_progress(0, Progress { task: 0, saved: 100, reached: 300, end: 500 })
  expect coordinator.direct(2, none, 100ms) == :split(1, 1, Tail { start: 750, end: 1000 })
  expect coordinator.direct(2, none, 200ms) == :split(0, 0, Tail { start: 400, end: 500 })
  expect coordinator.direct(2, none, 250ms) is none
  coordinator.note_progress(1, Progress { task: 1, saved: 500, reached: 600, end: 750 })
  expect coordinator.direct(2, none, 300ms) == assigned(2, 2, 750, 1000)
}

test "no tail is asked for if it's too short, or if splits are off" {
  var coordinator = busy(each(251, none))
  expect coordinator.direct(2, none, 100ms) is none
}

test "a silent worker's range moves only once it's sealed, and from the store's position" {
  var coordinator = busy(none)
  coordinator.note_progress(1, Progress { task: 1, saved: 600, reached: 700, end: 1000 })
  _ = coordinator.direct(0, 0, 1s)
  expect coordinator.tick(1s) == []
  expect coordinator.tick(1100ms) == [:seal(1, 500)]
  expect coordinator.direct(2, none, 1100ms) is none

  // It wasn't dead after all, but the seal may be on its way.
  expect coordinator.direct(1, 1, 1150ms) is none
  expect coordinator.tick(1200ms) == [:seal(1, 500)]

  coordinator.note_seal(1, 650)
  expect coordinator.direct(2, none, 1300ms) == assigned(2, 2, 650, 1000)
  expect coordinator.tick(1300ms) == []
}

test "news of a split that comes after the seal frees nothing twice" {
  var coordinator = busy()
  coordinator.note_seal(1, 650)
  coordinator.note_progress(1, Progress { task: 1, saved: 600, reached: 700, end: 750 })
  expect coordinator.ledger.tasks.map(task => (task.start, task.end))
    == [(0, 500), (500, 650), (650, 1000)]
}

test "a worker that was wrongly given up on gets twice as long next time" {
  var coordinator = Coordinator(Ledger(1000, 1), none)
  _ = coordinator.direct(0, none, 0s)
  expect coordinator.tick(2s) == [:seal(0, 0)]
  coordinator.note_seal(0, 0)
  expect not coordinator.is_waiting()
  expect coordinator.direct(0, none, 3s) == assigned(0, 1, 0, 1000) and coordinator.is_waiting()
  expect coordinator.tick(5s) == [] and coordinator.tick(5100ms) == [:seal(1, 0)]
}
