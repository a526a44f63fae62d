// All that the nodes say to each other. Any message may be lost, repeated, delayed or overtaken.
import ./feed { Line }
import ./ledger { TaskId, WorkerId }

pub type Message =
  | report(from: WorkerId, Progress?)                   // to the coordinator, as a heartbeat too
  | assign(to: WorkerId, Assignment)                    // from the coordinator
  | split(to: WorkerId, task: TaskId, Tail)             // from the coordinator: give this up
  | commit(from: WorkerId, Batch)                       // to the store
  | committed(to: WorkerId, task: TaskId, saved: Size)  // from the store
  | refused(to: WorkerId, task: TaskId)                 // from the store: the task is sealed
  | seal(task: TaskId, start: Size)                     // from the coordinator to the store
  | sealed(task: TaskId, saved: Size)                   // from the store to the coordinator

pub data Assignment { task: TaskId, start: Size, end: Size }

// `end` is the task's end, as the coordinator last heard it.
pub data Tail { start: Size, end: Size }

// A report tells the whole state of a task, so there's no separate answer to a split that could be
// lost: `end` is just lower from then on.
pub data Progress { task: TaskId, saved: Size, reached: Size, end: Size }

// The lines that start in `from..to`.
pub data Batch { task: TaskId, from: Size, to: Size, lines: List<Line> }

pub type Node = coordinator | store | worker(WorkerId)

// Returns the sender and the recipient.
pub fn Message.route(self) -> (Node, Node) {
  match self {
    :report(from, _) => (:worker(from), :coordinator)
    :assign(to, _) | :split(to, _, _) => (:coordinator, :worker(to))
    :commit(from, _) => (:worker(from), :store)
    :committed(to, _, _) | :refused(to, _) => (:store, :worker(to))
    :seal(_, _) => (:coordinator, :store)
    :sealed(_, _) => (:store, :coordinator)
  }
}
