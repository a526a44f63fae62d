// All that the nodes say to each other. Any message may be lost, repeated, delayed or overtaken.
import ./feed { Line }
import ./ledger { TaskId, WorkerId }

pub type Message =
  | commit(from: WorkerId, Batch)                       // to the store
  | committed(to: WorkerId, task: TaskId, saved: Size)  // from the store
  | refused(to: WorkerId, task: TaskId)                 // from the store: the task is sealed
  | seal(task: TaskId, start: Size)                     // from the coordinator to the store
  | sealed(task: TaskId, saved: Size)                   // from the store to the coordinator

// The lines that start in `from..to`.
pub data Batch { task: TaskId, from: Size, to: Size, lines: List<Line> }
