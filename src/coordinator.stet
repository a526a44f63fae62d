// The node that hands out byte ranges, asks busy workers for their tails on behalf of idle ones,
// and rescues the ranges of those that go silent.
//
// It only answers heartbeats and its own clock. Whatever it said that was lost, it says again.
import ./ledger { Ledger, TaskId, WorkerId }
import ./messages { Assignment, Message, Progress, Tail }

pub const heartbeat = 100ms
const first_patience = 1s
const split_pause = 200ms  // Time for a worker's answer to come, before it's asked again.

// The smallest tail that's worth asking for, in bytes.
pub type MinTail = Int where it >= 1

// What's known of a worker. Times are counted from the start of the import.
data Peer {
  task: TaskId? = none,  // The latest that it was given.
  reached: Size = 0,
  is_sealing: Bool = false,
  heard_at: Duration = 0s,
  next_split_at: Duration = 0s,
  patience: Duration = first_patience,
}

pub type Coordinator {
  pub readonly ledger: Ledger,
  peers: Map<WorkerId, Peer> = Map(),
  min_tail: MinTail?,
}
  claim every worker, peer in @peers {
    if peer.task is some(id) {
      id < @ledger.tasks.size and @ledger.tasks[id].reader == worker
    }
  }

// With no `min_tail`, it never asks for a split.
pub fn Coordinator.new(take ledger: Ledger, min_tail: MinTail?) -> Coordinator {
  Coordinator { ledger, min_tail }
}

// Whether the ledger can take this news of a task without losing a saved line.
pub spec fn is_consistent(ledger: Ledger, id: TaskId, saved: Size, end: Size) -> Bool {
  id < ledger.tasks.size and max(saved, ledger.tasks[id].saved) <= min(end, ledger.tasks[id].end)
}

// Takes in the progress in a worker's report, which may be old.
pub fn Coordinator.note_progress(edit self, worker: WorkerId, progress: Progress) {
  proved require is_consistent(@ledger, progress.task, progress.saved, progress.end)

  @ledger.record(progress.task, progress.saved, progress.end, :tail(progress.task))
  if edit @peers.get(worker) is some(peer) and peer.task == progress.task {
    peer.reached = max(peer.reached, progress.reached)
  }
}

// Takes in a sealed task's final position. The rest of its range waits for another reader.
pub fn Coordinator.note_seal(edit self, id: TaskId, saved: Size) {
  proved require is_consistent(@ledger, id, saved, saved)

  @ledger.record(id, saved, saved, :leftover(id))
}

pub spec fn is_assignment(ledger: Ledger, message: Message) -> Bool {
  :assign(worker, order) = message else return false
  task = ledger.tasks.get(order.task) else return false
  task.reader == worker and order.start == task.start and order.end == task.end
}

// Answers a report from a worker, which said that it's on the task `reported`.
pub fn Coordinator.direct(
  edit self,
  worker: WorkerId,
  reported: TaskId?,
  now: Duration,
) -> Message? {
  // It only assigns a task to that task's one reader, and with the range that the ledger has.
  claim if result is some(order) { order is :split(_, _, _) or is_assignment(@ledger, order) }

  edit peer = @peers.get_or_insert(worker, Peer {})
  peer.heard_at = now
  if open_task(@ledger, peer) is some(id) {
    return if reported == id or peer.is_sealing { none } else { assignment(@ledger, worker, id) }
  }

  if @ledger.assign(worker) is some(id) {
    peer = Peer {
      task: id,
      reached: @ledger.tasks[id].start,
      heard_at: now,
      patience: peer.patience,
    }

    return assignment(@ledger, worker, id)
  }

  ask_for_tail(@ledger, edit @peers, try @min_tail, now)
}

// Runs once in each heartbeat, and asks the store to seal the tasks of silent workers.
pub fn Coordinator.tick(edit self, now: Duration) -> List<Message> {
  claim identical(@ledger, old @ledger)
  claim every message in result {
    message is :seal(id, start) and id < @ledger.tasks.size and start == @ledger.tasks[id].start
  }

  var seals = List<Message>()
  for _, edit peer in @peers {
    id = open_task(@ledger, peer) else continue
    if not peer.is_sealing and now - peer.heard_at > peer.patience {
      // There's no going back, even if it speaks again, since the seal may have landed.
      peer.is_sealing = true

      // If it's alive on a bad link, it will in the end be left alone for long enough to finish.
      peer.patience = peer.patience * 2
    }

    if peer.is_sealing { seals.push(:seal(id, @ledger.tasks[id].start)) }
  }

  seals
}

// Whether some worker has a task that's neither finished nor sealed, as far as is known.
pub fn Coordinator.is_waiting(self) -> Bool {
  @peers.any((_, peer) => open_task(@ledger, peer) is not none)
}

fn open_task(ledger: Ledger, peer: Peer) -> TaskId? {
  id = try peer.task
  if ledger.tasks[id].is_finished() { none } else { id }
}

fn assignment(ledger: Ledger, worker: WorkerId, id: TaskId) -> Message {
  :assign(worker, Assignment { task: id, start: ledger.tasks[id].start, end: ledger.tasks[id].end })
}

// Asks the worker with the most unread bytes for half of them. The cut takes no notice of lines.
fn ask_for_tail(
  ledger: Ledger,
  edit peers: Map<WorkerId, Peer>,
  min_tail: MinTail,
  now: Duration,
) -> Message? {
  claim if result is some(order) {
    order is :split(_, _, tail) and tail.end - tail.start >= min_tail
  }

  var request: Message? = none, longest = min_tail - 1
  for worker, peer in peers {
    id = open_task(ledger, peer) else continue
    end = ledger.tasks[id].end
    half = (end - peer.reached) / 2
    if half > longest and not peer.is_sealing and now >= peer.next_split_at {
      longest = half
      request = :split(worker, id, Tail { start: end - half, end })
    }
  }

  if request is some(:split(worker, _, _)) { peers[worker].next_split_at = now + split_pause }
  request
}
