// Who has read which bytes of a feed. These are the rows of the map, and need no ledger to explain
// them, so they can outlive their run.
import ./ledger { Ledger, Task, WorkerId, holds }

// How a worker came by a stretch.
pub type Source = share | carried_over | given_by(WorkerId) | rescued_from(WorkerId)

// Runs count from 1, and each has its own workers.
pub data Credit { run: Size, worker: WorkerId, source: Source }

// Bytes that one worker read for one task or, with no credit, that nobody is known to have saved.
pub data Stretch { start: Size, end: Size, credit: Credit? }

pub fn Stretch.size(self) -> Int { @end - @start }

pub spec fn includes(stretch: Stretch, byte: Int) -> Bool { stretch.start <= byte < stretch.end }

pub type History {
  pub readonly last_run: Size,
  pub readonly feed_size: Size,
  pub readonly stretches: List<Stretch>,
}
  claim every stretch in @stretches { stretch.start < stretch.end <= @feed_size }

  // Each byte is in exactly one stretch.
  claim every byte in 0..@feed_size { @stretches.count(stretch => includes(stretch, byte)) == 1 }

pub spec fn History.shows_as_read(self, byte: Int) -> Bool {
  any stretch in @stretches { includes(stretch, byte) and stretch.credit is not none }
}

// The stretches that the runs before the last one read.
pub fn History.read_earlier(self) -> List<Stretch> {
  @stretches.filter(stretch => stretch.credit is some(credit) and credit.run < @last_run)
}

// Takes rows that come from outside. Returns none unless they follow each other from the first byte
// to the last, and were read in runs up to `last_run`, after which there's a number for the next.
pub fn History.checked(last_run: Size, feed_size: Size, stretches: [Stretch]) -> History? {
  claim if result is some(history) {
    history.last_run == last_run
      and history.feed_size == feed_size
      and history.stretches == stretches
  }

  if last_run < 1 or Size.of(last_run + 1) is none { return none }

  var at: Size = 0
  for index, stretch in stretches {
    invariant every done in stretches[..index] { done.start < done.end <= at }
    invariant every byte in 0..feed_size {
      stretches[..index].count(it => includes(it, byte)) == Int(byte < at)
    }

    if stretch.start != at or stretch.end <= at { return none }
    if stretch.credit is some(credit) and not (1 <= credit.run <= last_run) { return none }
    at = stretch.end
  }

  if at == feed_size { History { last_run, feed_size, stretches } } else { none }
}

spec fn is_credit_for(credit: Credit?, task: Task, ledger: Ledger) -> Bool {
  Credit { run, worker, source } = credit else return task.reader is none
  run == ledger.run and task.reader == worker and match (task.origin, source) {
    (:share, :share) | (:carried_over, :carried_over) => true
    (:tail(id), :given_by(from)) | (:leftover(id), :rescued_from(from)) =>
      ledger.tasks.get(id)?.reader == from
    else => false
  }
}

// A stretch is a task's saved bytes, with its reader, or else its unsaved bytes, with nobody.
spec fn is_part_of(stretch: Stretch, task: Task, ledger: Ledger) -> Bool {
  Stretch { start, end, credit } = stretch
  (start == task.start and end == task.saved and is_credit_for(credit, task, ledger))
    or (start == task.saved and end == task.end and credit is none)
}

// The earlier runs' stretches as they were, and this run's, all in the feed's order.
pub fn History.of(ledger: Ledger) -> History {
  claim result.last_run == ledger.run and result.feed_size == ledger.feed_size
  claim every stretch in result.stretches {
    ledger.earlier.has(stretch) or any task in ledger.tasks { is_part_of(stretch, task, ledger) }
  }

  claim every stretch in ledger.earlier { result.stretches.has(stretch) }

  // It shows as read just what's covered, so long as whatever was saved had a reader.
  claim if ledger.tasks.all(task => task.saved == task.start or task.reader is not none) {
    every byte: Int { result.shows_as_read(byte) == ledger.covers(byte) }
  }

  var stretches = ledger.earlier
  for index, task in ledger.tasks {
    invariant every byte in 0..ledger.feed_size {
      stretches.count(it => includes(it, byte))
        == ledger.earlier.count(it => includes(it, byte))
          + ledger.tasks[..index].count(it => holds(it, byte))
    }

    if task.start < task.saved {
      credit = credit_for(task, ledger)
      stretches.push(Stretch { start: task.start, end: task.saved, credit })
    }

    if task.saved < task.end {
      stretches.push(Stretch { start: task.saved, end: task.end, credit: none })
    }
  }

  stretches.sort_by_int(stretch => stretch.start)
  History { last_run: ledger.run, feed_size: ledger.feed_size, stretches }
}

fn credit_for(task: Task, ledger: Ledger) -> Credit? {
  worker = try task.reader
  source: Source = match task.origin {
    :share => :share
    :carried_over => :carried_over
    :tail(id) => :given_by(giver(ledger.tasks[id]))
    :leftover(id) => :rescued_from(giver(ledger.tasks[id]))
  }

  Credit { run: ledger.run, worker, source }
}

fn giver(task: Task) -> WorkerId {
  task.reader else panic("a task is only split or sealed once it has a reader")
}
