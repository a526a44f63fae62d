// Why the protocol is safe: what's true of every task, worker and message in flight, between any
// two steps of a cluster. Nothing here runs.
//
// A worker's end only falls, and a sealed position never moves. So any end that's reported, however
// late, is one that the store will never pass, and the bytes beyond it are free to give away.
import ./feed { are_lines_of }
import ./history { Stretch }
import ./ledger { Task, TaskId, WorkerId, is_new }
import ./messages { Message }
import ./store { Checkpoint }
import ./worker { Worker }

// The latest positions of a task's reader, which may since have crashed or moved on. It has sent
// nothing from `imported` on, and never will from `end` on.
pub data Promise { imported: Size, end: Size }

// What an observer of all the nodes would know. A task has a promise once its reader accepts it.
pub spec data Facts {
  bytes: List<u8>,
  earlier: List<Stretch>,
  tasks: List<Task>,
  checkpoints: Map<TaskId, Checkpoint>,
  promises: SpecMap<TaskId, Promise>,
}

// The store's position for a task.
pub spec fn stored(facts: Facts, id: TaskId) -> Int {
  if facts.checkpoints.get(id) is some(checkpoint) { return checkpoint.saved }
  if id < facts.tasks.size { facts.tasks[id].start } else { 0 }
}

pub spec fn is_sealed(facts: Facts, id: TaskId) -> Bool {
  facts.checkpoints.get(id) is some(checkpoint) and checkpoint.is_sealed
}

// The store's position for this task will never pass `end`.
pub spec fn stops_by(facts: Facts, id: TaskId, end: Int) -> Bool {
  (is_sealed(facts, id) and stored(facts, id) <= end)
    or (facts.promises.get(id) is some(promise) and promise.end <= end)
}

pub spec fn is_task_sound(facts: Facts, id: TaskId) -> Bool {
  if id >= facts.tasks.size {
    return not facts.checkpoints.has(id) and not facts.promises.has(id)
  }

  task = facts.tasks[id]
  saved = stored(facts, id)
  task.start <= task.saved <= saved <= task.end
    and match facts.promises.get(id) {
      none => saved == task.start
      some(promise) => saved <= promise.imported <= promise.end
        and stops_by(facts, id, task.end)
        and task.reader is not none
    }
    and if facts.checkpoints.get(id) is some(checkpoint) {
      are_lines_of(checkpoint.lines, facts.bytes, task.start, saved)
    } else {
      true
    }
}

pub spec fn is_read_by(facts: Facts, id: TaskId, worker: WorkerId) -> Bool {
  id < facts.tasks.size and facts.tasks[id].reader == worker
}

pub spec fn is_worker_sound(facts: Facts, worker: Worker) -> Bool {
  // It can't accept a task twice.
  (every id: TaskId {
    if is_read_by(facts, id, worker.id) and facts.promises.has(id) { id < worker.first_new_task }
  })
    and if worker.job is some(job) {
      is_read_by(facts, job.task, worker.id)
        and facts.promises.get(job.task) == Promise { imported: job.imported, end: job.end }
        and facts.tasks[job.task].start <= job.saved <= stored(facts, job.task)
        and are_lines_of(job.unsaved, facts.bytes, job.saved, job.reached)
        and is_new(facts.earlier, job.reached, job.end)
    } else {
      true
    }
}

pub spec fn is_news_sound(facts: Facts, id: TaskId, saved: Size, end: Size) -> Bool {
  id < facts.tasks.size and saved <= stored(facts, id) and stops_by(facts, id, end)
}

// Each of these stays true once it is, so a message is harmless whenever it arrives.
pub spec fn is_message_sound(facts: Facts, message: Message) -> Bool {
  match message {
    :report(_, some(progress)) => is_news_sound(facts, progress.task, progress.saved, progress.end)
    :sealed(id, saved) => is_news_sound(facts, id, saved, saved)
    :assign(worker, order) => is_read_by(facts, order.task, worker)
      and order.start == facts.tasks[order.task].start
      and is_new(facts.earlier, order.start, order.end)
      and (facts.promises.has(order.task)
        or is_sealed(facts, order.task)
        or order.end <= facts.tasks[order.task].end)
    :commit(worker, batch) => is_read_by(facts, batch.task, worker)
      and facts.promises.get(batch.task) is some(promise)
      and batch.to <= promise.imported
      and facts.tasks[batch.task].start <= batch.from <= stored(facts, batch.task)
      and are_lines_of(batch.lines, facts.bytes, batch.from, batch.to)
    :committed(_, id, saved) => id < facts.tasks.size and saved <= stored(facts, id)
    :seal(id, start) => id < facts.tasks.size and start == facts.tasks[id].start
    :report(_, none) | :split(_, _, _) | :refused(_, _) => true
  }
}
