// The coordinator's account of who reads which bytes, and how far each has been saved.
//
// A task's saved position only rises, and its end only falls. So reports can be merged in any
// order, any number of times, and a later one makes up for any that was lost.
import ./history { History, Stretch, includes }

pub type WorkerId = Size
pub type TaskId = Size

// How a task came to be: as a first share, as bytes that the last run left unread, as a tail that
// another task's reader gave away, or as what was left of a task whose reader went silent.
pub type Origin = share | carried_over | tail(TaskId) | leftover(TaskId)

// The lines that start in `start..end`. Those that start before `saved` are in the store.
pub data Task { start: Size, saved: Size, end: Size, origin: Origin, reader: WorkerId? = none }

pub fn Task.is_finished(self) -> Bool { @saved == @end }
pub spec fn holds(task: Task, byte: Int) -> Bool { task.start <= byte < task.end }
pub spec fn has_saved(task: Task, byte: Int) -> Bool { task.start <= byte < task.saved }

// No earlier run read any of the bytes `from..to`.
pub spec fn is_new(earlier: [Stretch], from: Int, to: Int) -> Bool {
  every stretch in earlier { to <= from or stretch.end <= from or to <= stretch.start }
}

pub type Ledger {
  pub readonly feed_size: Size,
  pub readonly run: Size = 1,
  pub readonly earlier: List<Stretch> = [],  // What earlier runs read.
  pub readonly tasks: List<Task>,            // This run's work, which is all the rest.
  assigned_count: Size = 0,
}
  claim every task in @tasks { task.start <= task.saved <= task.end <= @feed_size }

  claim every stretch in @earlier {
    stretch.start < stretch.end <= @feed_size and stretch.credit is not none
  }

  // Each byte is in exactly one task, unless an earlier run read it, and then it's in none.
  claim every byte in 0..@feed_size {
    @earlier.count(stretch => includes(stretch, byte)) + @tasks.count(task => holds(task, byte))
      == 1
  }

  claim every task in @tasks { is_new(@earlier, task.start, task.end) }

  // Tasks are handed out in the order of their ids.
  claim @assigned_count <= @tasks.size
  claim every id in @assigned_count..@tasks.size { @tasks[id].reader is none }

  claim every method { @run == old @run and @earlier == old @earlier }

  // A task keeps its start, its origin and its reader, so the map's credit for it can't move.
  claim every method {
    @tasks.size >= (old @tasks).size and every id, was in old @tasks {
      @tasks[id].start == was.start
        and @tasks[id].origin == was.origin
        and (was.reader is none or @tasks[id].reader == was.reader)
    }
  }

// Cuts the feed into equal shares, with no regard for its lines.
pub fn Ledger.new(feed_size: Size, share_count: Size) -> Ledger {
  require share_count >= 1
  claim result.feed_size == feed_size and result.earlier.is_empty()
  claim every task in result.tasks { task.saved == task.start and task.reader is none }

  share_size = feed_size.ceil_div(share_count)
  var tasks = List<Task>(), start: Size = 0
  while start < feed_size {
    invariant every byte in 0..feed_size {
      tasks.count(task => holds(task, byte)) == Int(byte < start)
    }

    end = min(start + share_size, feed_size)
    tasks.push(Task { start, saved: start, end, origin: :share })
    start = end
  }

  Ledger { feed_size, tasks }
}

// Begins the next run, with a task for each stretch that the last one left unread.
pub fn Ledger.resume(history: History) -> Ledger {
  claim result.feed_size == history.feed_size and result.run == history.last_run + 1
  claim result.earlier == history.stretches.filter(stretch => stretch.credit is not none)
  claim every byte: Int { result.was_read_earlier(byte) == history.shows_as_read(byte) }

  // The tasks are the unread stretches, in their order, and none has been begun.
  claim result.tasks.map(task => Stretch { start: task.start, end: task.end, credit: none })
    == history.stretches.filter(stretch => stretch.credit is none)
  claim every task in result.tasks { task.saved == task.start and task.reader is none }

  var earlier = List<Stretch>(), tasks = List<Task>()
  for index, stretch in history.stretches {
    invariant every byte in 0..history.feed_size {
      earlier.count(it => includes(it, byte)) + tasks.count(it => holds(it, byte))
        == history.stretches[..index].count(it => includes(it, byte))
    }

    Stretch { start, end, credit } = stretch
    if credit is none {
      tasks.push(Task { start, saved: start, end, origin: :carried_over })
    } else {
      earlier.push(stretch)
    }
  }

  // If a task overlapped an earlier run's stretch, the first byte of both would be counted twice.
  prove every task in tasks {
    every stretch in earlier {
      byte = max(task.start, stretch.start)
      not (holds(task, byte) and includes(stretch, byte))
    }
  } by {
    spec first = max(task.start, stretch.start)
    prove earlier.count(it => includes(it, first)) + tasks.count(it => holds(it, first)) <= 1
  }

  Ledger { feed_size: history.feed_size, run: history.last_run + 1, earlier, tasks }
}

// Gives the oldest waiting task, if there's one, to this worker.
pub fn Ledger.assign(edit self, worker: WorkerId) -> TaskId? {
  id = @assigned_count
  if id == @tasks.size { return none }
  @tasks[id].reader = worker
  @assigned_count += 1
  id
}

// Notes that a task is saved at least up to `saved`, and that its reader will save nothing from
// `end` on. The bytes that this frees become a new task, with this origin.
pub fn Ledger.record(edit self, id: TaskId, saved: Size, end: Size, origin: Origin) {
  require id < @tasks.size
  proved require max(saved, @tasks[id].saved) <= min(end, @tasks[id].end)

  known_end = @tasks[id].end
  @tasks[id].saved = max(saved, @tasks[id].saved)
  if end < known_end {
    @tasks[id].end = end
    @tasks.push(Task { start: end, saved: end, end: known_end, origin })
  }
}

pub spec fn Ledger.was_read_earlier(self, byte: Int) -> Bool {
  any stretch in @earlier { includes(stretch, byte) }
}

pub spec fn Ledger.covers(self, byte: Int) -> Bool {
  @was_read_earlier(byte) or any task in @tasks { has_saved(task, byte) }
}

pub fn Ledger.is_complete(self) -> Bool {
  claim if result {
    every byte in 0..@feed_size {
      @earlier.count(stretch => includes(stretch, byte))
          + @tasks.count(task => has_saved(task, byte))
        == 1
    }
  }

  // It says no only if there's a byte that nobody has saved.
  claim result == every byte in 0..@feed_size { @covers(byte) }

  prove every task in @tasks {
    if task.saved < task.end { not @covers(task.saved) }
  } by {
    held_once(@tasks, task.saved)
  }

  @tasks.all(task => task.is_finished())
}

proof fn held_once(tasks: [Task], byte: Int) {
  claim if tasks.count(task => holds(task, byte)) <= 1 {
    every id, task in tasks {
      every earlier in 0..id { not (holds(task, byte) and holds(tasks[earlier], byte)) }
    }
  }
}
