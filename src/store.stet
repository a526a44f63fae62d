// The node that keeps imported lines, and outlives the workers. It saves a task's lines and its
// position in one step, so the position of a worker that has crashed says just what it imported.
import ./feed { Line }
import ./ledger { TaskId, WorkerId }
import ./messages { Batch, Message }

pub data Checkpoint { saved: Size, lines: List<Line> = [], is_sealed: Bool = false }

pub type Store { pub readonly checkpoints: Map<TaskId, Checkpoint> = Map() }

pub fn Store.new() -> Store { Store {} }

// A worker sends its lines until it hears that they're saved, so batches overlap. Only the part
// that carries on from the saved position is kept.
pub fn Store.commit(edit self, worker: WorkerId, batch: Batch) -> Message {
  edit checkpoint = @checkpoints.get_or_insert(batch.task, Checkpoint { saved: batch.from })
  if checkpoint.is_sealed { return :refused(worker, batch.task) }

  if batch.from <= checkpoint.saved < batch.to {
    checkpoint.lines.append(feed.within(batch.lines, checkpoint.saved, batch.to))
    checkpoint.saved = batch.to
  }

  :committed(worker, batch.task, checkpoint.saved)
}

// Makes a task's position final. A worker that only seemed dead can then add nothing to it, so the
// rest is safe to give to another.
pub fn Store.seal(edit self, task: TaskId, start: Size) -> Message {
  edit checkpoint = @checkpoints.get_or_insert(task, Checkpoint { saved: start })
  checkpoint.is_sealed = true
  :sealed(task, checkpoint.saved)
}
